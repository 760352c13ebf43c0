// Who may see and do what. An export that isn't only for the secretary gets its card from here, and
// doesn't test the user itself.
import calls
import email { Email }
import server/backend { User }
import server/private_rows { Private }
import ./roles { Role }
import ./state { Card, Contact, Phone, State, letter_key }
import ./turns { Kind }

pub fn is_secretary(user: User) -> Bool { user.role >= Role.secretary.rank() }

pub fn own_card_id(db: State, user: User) -> Text? {
  (id, _) = try db.cards.find(it => it.account, user.id)
  id
}

// A card can be read and acted on by the person whose it is, and by the secretary.
pub fn card(db: State, user: User, id: Str) -> Card {
  claim succeeds
    == (db.cards.row(id) is some(saved) and (user.role >= 1 or saved.account_id == user.id))

  if db.cards.get(id) is some(found) and (is_secretary(user) or found.account_id == user.id) {
    return found
  }

  fail calls.not_found("There's no such card.")
}

// A link stands for one member, whoever is signed in. A dead one gives none, as a made-up one does.
pub fn card_of_link(db: State, code: Str) -> Text? {
  letter = try db.letters.get(letter_key(code))
  if db.is_working(letter) { letter.card_id } else { none }
}

// Those who share the hut can see each other's names on its pegs.
pub fn may_see_names(db: State, user: User) -> Bool {
  if is_secretary(user) { return true }
  id = own_card_id(db, user) else return false
  db.held_peg(id) is not none or db.borrowed_peg(id) is not none
}

// The seasons that a user may look at, from the newest. Only the secretary can look back.
pub fn visible_years(db: State, user: User) -> List<Int> {
  claim user.role >= 1 or every year in result { year == db.year() }

  var years = List<Int>(), year = db.year()
  while db.pegs.count_under(year) > 0 and (years.is_empty() or is_secretary(user)) {
    years.push(year)
    year -= 1
  }

  years
}

// An offer only reaches someone once the secretary has rung. Otherwise they could take a peg that's
// empty because the book is still being copied in.
pub fn knows_of_offer(db: State, user: User, id: Str, kind: Kind) -> Bool {
  is_secretary(user) or db.last_call(id, kind) is not none
}

pub fn check_may_answer(db: State, user: User, id: Str, kind: Kind) {
  _ = card(db, user, id)
  if not knows_of_offer(db, user, id, kind) {
    fail calls.forbidden("There's no offer waiting for your answer.")
  }
}

// A yes to a permanent place has to wait for this. Only the secretary is told whom to ring.
pub fn check_those_ahead_were_rung(db: State, user: User, id: Str) {
  ahead = db.first_to_ring_before(id) else return
  if is_secretary(user) {
    fail calls.invalid(
      "Ring {db.name_on(ahead)} first. They're ahead, and are due a permanent place too."
    )
  }

  fail calls.invalid("Please wait for the secretary, who has to ring someone ahead of you first.")
}

// The note in it is blank for everyone but the secretary.
pub fn contact(db: State, user: User, id: Str) -> Contact {
  claim if succeeds and user.role < 1 {
    db.cards.row(id) is some(own) and own.account_id == user.id and result.note == ""
  }

  _ = card(db, user, id)
  found = unlocked(db, id)
  Contact { ..found, note: if is_secretary(user) { found.note } else { "" } }
}

// This gives away nothing but the id of a card whose address the caller already has.
pub fn card_with_email(db: State, address: Email) -> Text? {
  db.contacts.all().keys().first_where(id => unlocked(db, id).email == address)
}

// This is all that mailing may know of a contact.
pub fn mailing_address(db: State, id: Str) -> Email? { unlocked(db, id).email }

pub fn address_is(db: State, id: Str, address: Email?) -> Bool {
  mailing_address(db, id) == address
}

pub fn has_address(db: State, id: Str) -> Bool { not address_is(db, id, none) }

// Whether a change has left a card's address alone, which is all that the rules may know of it.
pub fn keeps_address(before: State, after: State, id: Str) -> Bool {
  mailing_address(before, id) == mailing_address(after, id)
}

// Whether a card's phone number has a digit, which is all that the rules may know of it.
pub fn has_number(db: State, id: Str) -> Bool {
  stored = db.contacts.get(id) else return false
  found = stored.read(private_rows.read_as(id)) else return false
  found.phone.bytes.any(c => c.is_digit())
}

// This is here since it has to keep a note that the user may not read.
pub fn set_phone(edit db: State, user: User, id: Str, phone: Phone) {
  _ = card(db, user, id)
  if db.tickets.has(id) and not is_secretary(user) { check_can_be_rung(phone) }
  db.contacts.put(id, Private(id, Contact { ..unlocked(db, id), phone }))
}

// Someone who is waiting has to give a number, though the secretary may leave theirs out.
pub fn check_can_be_rung(phone: Phone) {
  if not phone.bytes.any(c => c.is_digit()) {
    fail calls.invalid("The secretary needs a number to ring.", field: "phone")
  }
}

fn unlocked(db: State, id: Str) -> Contact {
  stored = db.contacts.get(id) else panic("a card is saved with its contact")
  stored.read(private_rows.read_as(id)) else panic("a contact belongs to its card")
}
