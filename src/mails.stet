// What the book's mails to members say, and where each goes. post.stet sends them.
import email { Email }
import time
import ../share/winters { winter_name }
import ./access
import ./club_time { day_of }
import ./peg { Choice }
import ./state { Receipt, State }

pub data Mail { to: Email, subject: Text, text: Text }

// Returns the letter whose link has this code, or none if that has died or its member has answered.
// A browser doesn't send what follows the # to any server, so the code stays out of access logs.
pub fn letter(db: State, site_url: Href, code: Str, today: time.Date) -> Mail? {
  card_id = try access.card_of_link(db, code)
  (key, peg) = try db.held_peg(card_id)
  if peg.choice is not :undecided { return none }
  season = try db.season
  (winter, link): (Text, Href) = (winter_name(season.year), "{site_url}/letter#{code}")
  reply_by = date_words(season.reply_by)
  request: Text = if today <= season.reply_by {
    "Please renew, rest for a winter or leave by {reply_by}, at this link:"
  } else {
    "The reply date was {reply_by}, but a late answer counts. Please renew, rest for a winter or leave, at this link:"
  }

  paragraphs: List<Text> = [
    "Hei, {db.name_on(card_id)}.",
    "Will you swim in the winter of {winter}? Yours is peg {key.1}. {request}",
    "{link}",
    "It needs no account. Anyone who has it can answer for you, so don't pass it on.",
    if season.message.is_blank() { "" } else { "From the secretary:\n{season.message}" },
  ]

  Mail {
    to: try access.mailing_address(db, card_id),
    subject: "Will you swim in {winter}?",
    text: paragraphs.filter(it => not it.is_empty()).join("\n\n") + "\n",
  }
}

// Returns none if the card has no address.
pub fn receipt(db: State, card_id: Str, saved: Receipt) -> Mail? {
  to = try access.mailing_address(db, card_id)
  year = saved.peg.0

  // They may have been moved while this was waiting, or have lost the peg. The first number is only
  // used if they lost it before the book kept the last.
  peg = saved.last_number else db.pegs.find(it => it.holder, (year, card_id))?.0.1 else saved.peg.1
  winter = winter_name(year)
  (subject, news): (Text, Text) = match saved.news {
    :answered(choice) => (
      "Your answer for {winter}: {answer_words(choice)}",
      "On {date_words(day_of(saved.written_at))}, your answer for peg {peg} in {winter} was saved as: {answer_words(choice)}.",
    )
    :lent => (
      "Peg {peg} is lent for {winter}",
      "Your peg {peg} has been lent for {winter}, and can't be taken back until the next season.",
    )
  }

  Mail {
    to,
    subject,
    text: "Hei, {db.name_on(card_id)}.\n\n{news}\n\nIf that isn't right, ask the secretary.\n",
  }
}

table answer_words(choice: Choice) -> Str {
  :undecided => "No answer yet"
  :renew     => "Renew"
  :rest      => "Rest for a winter"
  :leave     => "Leave the club"
}

const months: List<Text> = [
  "January", "February", "March", "April", "May", "June", "July", "August", "September", "October",
  "November", "December",
]

fn date_words(day: time.Date) -> Text { "{day.day} {months[day.month - 1]} {day.year}" }
