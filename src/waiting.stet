// The waiting list: joining it, leaving it, and where each person stands.
import calls { Seen }
import email { Email }
import fields
import time
import server/backend { Staff, Tx, User }
import ./access
import ./club_time { day_of }
import ./contacts { Details, add_card }
import ./offers { Offer }
import ./state { Phone, State, Ticket }
import ./turns { Kind }

// `lender` is a name.
pub data BorrowedPeg { year: Int, peg: Int, lender: Text }

// Where one person stands. The first on the list has position 1.
pub data Wait {
  position: Int,
  out_of: Int,
  applied_on: time.Date,
  winters_borrowed: Int,
  borrowed: BorrowedPeg?,
  offer: Offer?,
  is_held: Bool,  // whether a leaver can no longer take the offer away
}

// Returns none for someone who isn't waiting.
pub fn wait_of(db: State, user: User, id: Str) -> Wait? {
  line = db.waiting_line()
  index = try line.find_where(((other, _)) => other == id)
  offer = offer_to(db, user, id)
  Wait {
    position: index + 1,
    out_of: line.size,
    applied_on: line[index].1.applied_on,
    winters_borrowed: db.winters_borrowed(id),
    borrowed: borrowed_by(db, id),
    offer,
    is_held: offer?.kind == :permanent and db.is_awaited(id),
  }
}

fn borrowed_by(db: State, id: Str) -> BorrowedPeg? {
  (key, peg) = try db.borrowed_peg(id)
  BorrowedPeg { year: key.0, peg: key.1, lender: db.name_on(try peg.holder) }
}

fn offer_to(db: State, user: User, id: Str) -> Offer? {
  offered = db.offers()
  kind = try offered.get(id)
  if not access.knows_of_offer(db, user, id, kind) { return none }
  Offer { year: db.year(), id, kind }
}

pub data WaitingRow {
  key id: Text,
  position: Int,
  name: Text,
  phone: Text,
  applied_on: time.Date,
  winters_borrowed: Int,
  borrowed_before: Bool,
  borrowed_peg: Int?,
}

pub WaitingRow is fields.Fields

export query list(staff: Staff, db: State) -> List<WaitingRow> {
  var rows = List<WaitingRow>()
  for index, (id, ticket) in db.waiting_line() {
    rows.push(WaitingRow {
      id,
      position: index + 1,
      name: db.name_on(id),
      phone: access.contact(db, User.of_staff(staff), id).phone,
      applied_on: ticket.applied_on,
      winters_borrowed: db.winters_borrowed(id),
      borrowed_before: db.borrowed_before(id),
      borrowed_peg: borrowed_by(db, id)?.peg,
    })
  }

  rows
}

// Puts the user at the end of the list, and makes them a card if they have none.
export mutation apply(user: User, edit db: State, edit tx: Tx, phone: Phone) {
  access.check_can_be_rung(phone)
  id = access.own_card_id(db, user) else add_own_card(edit db, edit tx)
  access.set_phone(edit db, user, id, phone)
  add_ticket(edit db, edit tx, id, day_at_the_end(db, tx.now))
}

// This is today, unless the server's clock has been set back since someone else applied.
fn day_at_the_end(db: State, now: Moment) -> time.Date {
  today = day_of(now)
  latest = db.tickets.all().to_list().max_by(((_, ticket)) => ticket.applied_on) else return today
  if latest.1.applied_on > today { latest.1.applied_on } else { today }
}

fn add_own_card(edit db: State, edit tx: Tx) -> Text {
  name = db.names.get(tx.user_id) else panic("an account is saved with its name")
  account = tx.members.get(tx.user_id) else panic("the caller is signed in")
  address = Email.read(account.name)
    else fail calls.invalid("A card can't hold your address. Ask the secretary to add you.")
  add_card(edit db, edit tx, Details { name, email: address })
}

// Makes a card for someone who applied by phone or on paper, and returns its id.
export mutation add_applicant(
  _staff: Staff,
  edit db: State,
  edit tx: Tx,
  details: Details,
  applied_on: time.Date,
) -> Text {
  today = day_of(tx.now)
  if applied_on > today {
    fail calls.invalid("That day hasn't come yet.", field: "applied_on")
  }

  id = add_card(edit db, edit tx, details)
  day = if applied_on == today { day_at_the_end(db, tx.now) } else { applied_on }
  add_ticket(edit db, edit tx, id, day)
  id
}

// Someone who comes back keeps their card, but starts at the end of the list.
export mutation add_again(staff: Staff, edit db: State, edit tx: Tx, id: Text) {
  _ = access.card(db, User.of_staff(staff), id)
  add_ticket(edit db, edit tx, id, day_at_the_end(db, tx.now))
}

fn add_ticket(edit db: State, edit tx: Tx, id: Str, applied_on: time.Date) {
  _ = db.open_season()
  if db.held_peg(id) is not none { fail calls.invalid("A member can't join the waiting list.") }
  if db.tickets.has(id) {
    fail calls.invalid("This card is already on the waiting list.")
  }

  // A hold ends with a withdrawal, so someone who comes back has to be rung again.
  if db.is_awaited(id) { db.phone_calls.remove((db.year(), id, Kind.permanent.name)) }
  db.tickets.insert(id, Ticket { applied_on, serial: tx.new_id() })
}

// What someone stands to lose by leaving the list.
pub data Stake { applied_on: time.Date, is_borrowing: Bool = false }

export mutation withdraw(user: User, edit db: State, id: Text, seen: Seen<Stake>) {
  _ = access.card(db, user, id)
  ticket = db.tickets.get(id) else fail calls.invalid("This card isn't on the waiting list.")
  is_borrowing = db.borrowed_peg(id) is not none
  seen.check_unchanged(Stake { applied_on: ticket.applied_on, is_borrowing })
  offers.end_loan(edit db, id)
  db.tickets.remove(id)
}
