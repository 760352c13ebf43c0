// The renewal letters: who gets one, and how each member's is getting on.
import time
import server/backend { After, Now, Staff, Tx, User }
import ./access
import ./account_mail
import ./club_time { day_of }
import ./post
import ./state { Delivery, Letter, State }

// What sending would do just now. `no_address` has the names of those who'll have to be rung.
pub data Plan { year: Int, letters: Int, no_address: List<Text> }

export query plan(_staff: Staff, now: Now, db: State) -> Plan {
  claim never uses access.contact

  no_address = db.silent_members().filter(((id, _)) => not access.has_address(db, id))
  Plan {
    year: db.open_season().year,
    letters: due_a_letter(db, now).size,
    no_address: no_address.map(((id, _)) => db.name_on(id)),
  }
}

// Returns how many letters were written. Checking the mail settings needs a port, so Mailing's
// `save` is the transaction.
export mutation send(_: Staff, year: Int) -> After<Mailing, Int> {
  account_mail.check_can_send()
  After(Mailing { year })
}

data Mailing { year: Int }

Mailing is backend.Change {
  fn save(self, _: Staff, edit db: State, edit tx: Tx) -> Int {
    claim never uses access.contact

    db.check_is_current(@year)
    members = due_a_letter(db, tx.now)
    for id in members {
      // For the proof of the rule about who gets a letter.
      invariant every key: Text {
        if db.letters.row(key) is some(letter) and (old db).letters.row(key) is none {
          db.is_working(letter) and members.has(letter.card_id)
        }
      }

      post.add_letter(edit db, edit tx, id)
    }

    members.size
  }
}

fn due_a_letter(db: State, now: Moment) -> List<Text> {
  claim every id in result { db.is_silent(id) }

  today = day_of(now)
  db.silent_members().map(((id, _)) => id).filter(id => {
    access.has_address(db, id)
      and not db.working_letters(id).any(it => it.day == today and it.delivery is :waiting | :sent)
  })
}

export mutation cancel_links(staff: Staff, edit db: State, id: Text) {
  _ = access.card(db, User.of_staff(staff), id)
  db.end_links(id)
}

pub type LetterStatus = no_address | no_letter | waiting | sent(time.Date) | failed

// This goes by the newest letter whose link works.
pub fn status_of(db: State, id: Str, now: Moment) -> LetterStatus {
  if not access.has_address(db, id) { return :no_address }
  letter = db.working_letters(id)
      .filter(it => it.delivery is not :dropped)
      .max_by(it => it.serial[..])
    else return :no_letter
  match letter.delivery {
    :sent => :sent(letter.day)
    :waiting if not post.is_overdue(letter.written_at, now) => :waiting
    else => :failed
  }
}
