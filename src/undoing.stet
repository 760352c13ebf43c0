// Proves that a mistaken no does no harm if it's undone at once. Nothing calls this, and
// `stet prove` proves it.
import server/backend { Staff, Tx, User }
import ./offers { Offer }
import ./state { State }

// A no is given on the person's own page, or recorded by the secretary, or is a passing over.
pub type No = on_own_page | recorded | passed_over

// The undo is never refused, and every offer and call is then as it was. Holds, and the right to
// answer, go by those.
pub fn undo_restores_offers_and_calls(
  edit db: State,
  edit tx: Tx,
  user: User,
  staff: Staff,
  offer: Offer,
  no: No,
) -> ProofOnly<Bool> fails nothing {
  claim result
  claim every key: (Int, Text, Text) { db.phone_calls.row(key) == (old db).phone_calls.row(key) }
  claim identical(db.offers(), old db.offers())

  if staff.role < 1 { return proof_only(true) }
  say_no(edit db, edit tx, user, staff, offer, no) catch _ { return proof_only(true) }
  offers.undo_no(staff, edit db, offer) catch _ { return proof_only(false) }
  proof_only(true)
}

fn say_no(edit db: State, edit tx: Tx, user: User, staff: Staff, offer: Offer, no: No) {
  match no {
    :on_own_page => offers.decline(user, edit db, edit tx, offer)
    :recorded => offers.record_call(staff, edit db, edit tx, offer, :declined)
    :passed_over => offers.record_call(staff, edit db, edit tx, offer, :passed_over)
  }
}
