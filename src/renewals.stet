// The members, and what each of them does with their peg this season.
import calls { Seen }
import fields
import server/backend { Staff, Tx, User }
import ./access
import ./contacts { Details, add_card }
import ./peg { Choice, Peg }
import ./post
import ./state { State }

// A member's peg in one season. `borrower` is a name. A leaver can't change their answer while it
// `is_held` for someone who has been rung.
pub data Place {
  year: Int,
  peg: Int,
  choice: Choice,
  borrower: Text?,
  was_lent: Bool,
  is_held: Bool,
}

// Returns none for someone who isn't a member.
pub fn place_of(db: State, id: Str) -> Place? {
  (key, peg) = try db.held_peg(id)
  borrower = peg.borrower.map(it => db.name_on(it))

  // Every other answer takes the same permanent place away, and resting is open to any leaver.
  is_held = peg.choice is :leave and db.breaks_a_hold(key, Peg { ..peg, choice: :rest })
  Place { year: key.0, peg: key.1, choice: peg.choice, borrower, was_lent: peg.was_lent, is_held }
}

pub data MemberRow {
  key id: Text,
  peg: Int,
  name: Text,
  phone: Text,
  choice: Choice,
  borrower: Text?,
}

pub MemberRow is fields.Fields

export query list(staff: Staff, db: State) -> List<MemberRow> {
  db.current_pegs().filter_map(((key, peg)) => {
    id = try peg.holder
    some(MemberRow {
      id,
      peg: key.1,
      name: db.name_on(id),
      phone: access.contact(db, User.of_staff(staff), id).phone,
      choice: peg.choice,
      borrower: peg.borrower.map(it => db.name_on(it)),
    })
  })
}

// Copies in someone who was a member before the book was started, and returns their card's id.
export mutation add_member(_staff: Staff, edit db: State, edit tx: Tx, details: Details) -> Text {
  if not db.open_season().is_first {
    fail calls.invalid("After the book's first season, new members come from the waiting list.")
  }

  (key, peg) = db.current_pegs().first_where(((_, it)) => it.holder is none)
    else fail calls.invalid("Every peg is taken. Add one to the hut first.")
  id = add_card(edit db, edit tx, details)
  db.pegs.put(key, peg.given_to(id))
  id
}

// The answer that someone was looking at when they chose another.
pub data Answer { year: Int, choice: Choice }

export mutation choose(
  user: User,
  edit db: State,
  edit tx: Tx,
  id: Text,
  seen: Seen<Answer>,
  choice: Choice,
) {
  _ = access.card(db, user, id)
  save_answer(edit db, edit tx, id, seen, choice)
}

// Every answer goes through here, once the caller has been let in.
pub fn save_answer(edit db: State, edit tx: Tx, id: Str, seen: Seen<Answer>, choice: Choice) {
  // The proof of that rule in rules.stet needs this stated here.
  claim if succeeds { state.held_offers_stay(old db, db) }

  // Unless it's refused, the book had the answer that they saw, and has the one that they pressed.
  claim if succeeds {
    has_answered(old db, id, seen.value.choice) and has_answered(db, id, choice)
  }

  claim if choice == seen.value.choice { identical(db, old db) }

  (key, saved) = db.held_peg(id) else fail calls.invalid("This card doesn't have a peg any more.")
  standing = Answer { year: key.0, choice: saved.choice }

  // Pressing the answer that's showing only asks whether it still stands.
  if choice == seen.value.choice { return seen.check_unchanged(standing) }
  var peg = saved
  if not peg.choose(choice, moment_after_all_answers(db, tx.now)) {
    fail calls.invalid("A borrower has already accepted this peg. It comes back next season.")
  }

  seen.check_unchanged(standing)
  if saved.choice is :leave and db.breaks_a_hold(key, peg) {
    fail calls.invalid(
      "This peg is held for someone who has been rung about it, so the answer can't change."
    )
  }

  db.pegs.put(key, peg)
  post.add_receipt(edit db, edit tx, id, key, :answered(choice))
}

spec fn has_answered(db: State, id: Str, choice: Choice) -> Bool {
  any number: Int {
    db.pegs.row((db.year(), number)) is some(peg) and peg.holder == id and peg.choice == choice
  }
}

// Pegs go in the order of their members' answers. This is now, unless the server's clock has stood
// still or been set back since the last one.
fn moment_after_all_answers(db: State, now: Moment) -> Moment {
  latest = db.current_pegs().map(((_, peg)) => peg.chosen_at).max() else return now
  if latest < now { now } else { latest + 1ms }
}
