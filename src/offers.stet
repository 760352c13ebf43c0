// Answering an offer of a place. The secretary records what people say on the phone, and someone
// who has been rung can also answer on their own page.
import calls
import server/backend { Staff, Tx, User }
import ./access
import ./peg { Peg }
import ./post
import ./state { EarlierCall, Loan, Outcome, PhoneCall, State }
import ./turns { Kind }

// An offer as it was shown. Each mutation checks that it still stands.
pub data Offer { year: Int, id: Text, kind: Kind }

export mutation accept(user: User, edit db: State, edit tx: Tx, offer: Offer) {
  access.check_may_answer(db, user, offer.id, offer.kind)
  check_stands(db, offer)
  match offer.kind {
    :permanent => {
      access.check_those_ahead_were_rung(db, user, offer.id)
      give_peg(edit db, tx, offer.id)
    }
    :winter => lend_peg(edit db, edit tx, offer.id)
  }

  db.phone_calls.remove((db.year(), offer.id, offer.kind.name))
}

fn give_peg(edit db: State, tx: Tx, id: Str) {
  (key, peg) = db.peg_to_give() else panic("an offer has a place")
  end_loan(edit db, id)
  if peg.holder is some(leaver) { db.part_with_peg(leaver, key) }
  db.pegs.put(key, Peg { ..peg.given_to(id), choice: :renew, chosen_at: tx.now })
  db.tickets.remove(id)
}

fn lend_peg(edit db: State, edit tx: Tx, id: Str) {
  (key, peg) = db.peg_to_lend() else panic("an offer has a place")
  db.pegs.put(key, peg.lent_to(id))
  db.loans.insert((id, key.0), Loan { peg: key.1 })
  if not peg.was_lent and peg.holder is some(member) {
    post.add_receipt(edit db, edit tx, member, key, :lent)
  }
}

export mutation decline(user: User, edit db: State, edit tx: Tx, offer: Offer) {
  access.check_may_answer(db, user, offer.id, offer.kind)
  note_call(edit db, tx, offer, :declined)
}

export mutation record_call(
  staff: Staff,
  edit db: State,
  edit tx: Tx,
  offer: Offer,
  outcome: Outcome,
) {
  _ = access.card(db, User.of_staff(staff), offer.id)
  note_call(edit db, tx, offer, outcome)
}

fn note_call(edit db: State, tx: Tx, offer: Offer, outcome: Outcome) {
  check_stands(db, offer)
  last = db.last_call(offer.id, offer.kind)
  var call = PhoneCall { outcome, tries: (last?.tries else 0) + 1, at: tx.now, before_no: none }
  if outcome is :declined | :passed_over and last is some(was) {
    ticket = db.tickets.get(offer.id)?.serial else panic("only those on the list have offers")
    call.before_no = EarlierCall { outcome: was.outcome, tries: was.tries, at: was.at, ticket }
  }

  db.phone_calls.put((db.year(), offer.id, offer.kind.name), call)
}

// Undoes a no, so that the person is in line again for any place that's still free, and their last
// call is the one before it.
export mutation undo_no(staff: Staff, edit db: State, offer: Offer) {
  // It reverses nobody else's answer.
  claim identical(db.pegs, old db.pegs) and identical(db.tickets, old db.tickets)
  claim db.phone_calls.differs_only_at(old db.phone_calls, (offer.year, offer.id, offer.kind.name))

  _ = access.card(db, User.of_staff(staff), offer.id)
  db.check_is_current(offer.year)
  if not db.has_said_no(offer.id, offer.kind) {
    fail calls.invalid("That has already been undone.")
  }

  key = (db.year(), offer.id, offer.kind.name)
  match call_before_no(db, offer) {
    some(call) => db.phone_calls.put(key, call)
    none => db.phone_calls.remove(key)
  }
}

// Someone who has withdrawn since has to be rung again about a permanent place.
fn call_before_no(db: State, offer: Offer) -> PhoneCall? {
  was = try db.last_call(offer.id, offer.kind)?.before_no
  if offer.kind is :permanent and db.tickets.get(offer.id)?.serial != was.ticket { return none }
  PhoneCall { outcome: was.outcome, tries: was.tries, at: was.at }
}

export mutation hand_back(user: User, edit db: State, id: Text, year: Int) {
  claim identical(db.tickets, old db.tickets)

  _ = access.card(db, user, id)
  db.check_is_current(year)
  if db.borrowed_peg(id) is none { fail calls.invalid("That loan has already ended.") }
  end_loan(edit db, id)
}

// Frees the peg that this card is borrowing, if there is one, for another borrower.
pub fn end_loan(edit db: State, id: Str) {
  (key, peg) = db.borrowed_peg(id) else return
  db.pegs.put(key, Peg { ..peg, borrower: none })
}

fn check_stands(db: State, offer: Offer) {
  db.check_is_current(offer.year)
  if db.offers().get(offer.id) != offer.kind { fail calls.invalid(why_it_has_gone(db, offer)) }
}

fn why_it_has_gone(db: State, offer: Offer) -> Str {
  is_answered = db.has_said_no(offer.id, offer.kind)
    or db.held_peg(offer.id) is not none
    or (offer.kind is :winter and db.loans.has((offer.id, offer.year)))
  if is_answered { return "That offer has already been answered." }
  if not db.tickets.has(offer.id) { return "This card is no longer on the waiting list." }
  if db.offers().has(offer.id) { return "The offer is now for a different kind of place." }
  "That place has just gone. Its member took it back, or it's now someone else's turn."
}
