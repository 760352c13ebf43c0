// The page that a letter's link opens. Anyone who has the link may use it, and it makes no
// difference who is signed in.
import calls { Seen }
import time
import server/backend { Now, Tx, User }
import ./access
import ./club_time { day_of }
import ./peg { Choice }
import ./renewals { Answer, Place }
import ./seasons { Notice }
import ./state { State, letter_key }

pub data LinkPage { name: Text, place: Place, notice: Notice, today: time.Date }

// Returns none for a link that's dead or made up.
export query page(_user: User?, now: Now, db: State, code: Text) -> LinkPage? by anyone {
  claim if succeeds and result is some(shown) {
    db.letters.row(letter_key(code)) is some(letter)
      and db.is_working(letter)
      and db.cards.row(letter.card_id)?.name == shown.name
  }

  id = try access.card_of_link(db, code)
  place = try renewals.place_of(db, id)
  LinkPage {
    name: db.name_on(id),
    place: Place { ..place, borrower: place.borrower.map(_ => "Someone") },
    notice: seasons.notice_of(try db.season),
    today: day_of(now),
  }
}

export mutation choose(
  _user: User?,
  edit db: State,
  edit tx: Tx,
  code: Text,
  seen: Seen<Answer>,
  choice: Choice,
) by anyone {
  id = access.card_of_link(db, code)
    else fail calls.not_found("This link doesn't work. Please ask the secretary.")
  renewals.save_answer(edit db, edit tx, id, seen, choice)
  db.use_link(code)
}
