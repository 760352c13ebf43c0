// What the book's mails to members say, and where each goes. post.stet sends them.
import email { Email }
import ../share/winters { winter_name }
import ./access
import ./club_time { day_of }
import ./peg { Choice }
import ./state { Receipt, State }

pub data Mail { to: Email, subject: Text, text: Text }

// Returns none if the card has no address.
pub fn receipt(db: State, card_id: Str, saved: Receipt) -> Mail? {
  to = try access.mailing_address(db, card_id)
  (year, peg) = saved.peg
  winter = winter_name(year)
  (subject, news): (Text, Text) = match saved.news {
    :answered(choice) => (
      "Your answer for {winter}: {answer_words(choice)}",
      "On {day_of(saved.written_at)}, your answer for peg {peg} in {winter} was saved as: {answer_words(choice)}.",
    )
    :lent => (
      "Peg {peg} is lent for {winter}",
      "Your peg {peg} has been lent for {winter}, and can't be taken back until the next season.",
    )
  }

  Mail {
    to,
    subject,
    text: "Hei, {db.name_on(card_id)}.\n\n{news}\n\nIf that isn't right, ask the secretary.\n",
  }
}

table answer_words(choice: Choice) -> Str {
  :undecided => "No answer yet"
  :renew     => "Renew"
  :rest      => "Rest for a winter"
  :leave     => "Leave the club"
}
