// Moving a member to another peg. The two pegs trade numbers, so each member takes their answer,
// its moment and any borrower along, and an empty peg is no special case.
import calls
import server/backend { Staff }
import ./peg { Choice, Peg }
import ./state { State }

// A card's id, and the name on it.
pub data Person { id: Text, name: Text }

// Who is on one of the two pegs.
pub data Side { number: Int, member: Person?, borrower: Person? }

// A move as it was shown. `confirm` checks that it still stands.
pub data Move { year: Int, from: Side, to: Side }

// What moving this card's member to that peg would do just now.
export query plan(_staff: Staff, db: State, id: Text, number: Int) -> Move {
  (key, own) = db.held_peg(id) else fail calls.invalid("This card doesn't have a peg any more.")
  if number == key.1 {
    fail calls.invalid("They already have peg {number}.", field: "number")
  }

  other = db.pegs.get((key.0, number))
    else fail calls.invalid("The hut has no peg {number}.", field: "number")
  Move { year: key.0, from: side_of(db, key.1, own), to: side_of(db, number, other) }
}

fn side_of(db: State, number: Int, peg: Peg) -> Side {
  Side {
    number,
    member: peg.holder.map(id => Person { id, name: db.name_on(id) }),
    borrower: peg.borrower.map(id => Person { id, name: db.name_on(id) }),
  }
}

export mutation confirm(_staff: Staff, edit db: State, move: Move) {
  // Each ends up on the peg that the secretary was shown.
  claim if succeeds {
    db.pegs.row((move.year, move.to.number))?.holder == move.from.member?.id
      and db.pegs.row((move.year, move.from.number))?.holder == move.to.member?.id
  }

  // Every member still has exactly one peg, and the answer that they had before.
  claim every id: Text {
    every choice: Choice {
      has_one_peg(db, id, choice) == has_one_peg(old db, id, choice)
    }
  }

  db.check_is_current(move.year)
  (own, other) = (peg_as_shown(db, move.year, move.from), peg_as_shown(db, move.year, move.to))
  if own.holder is none or own.holder == other.holder {
    fail calls.invalid("Pick a member, and a peg that isn't theirs.")
  }

  // Emptying one first keeps anyone from being on both, which the pegs' index would refuse.
  db.pegs.put((move.year, move.from.number), Peg {})
  db.pegs.put((move.year, move.to.number), own)
  db.pegs.put((move.year, move.from.number), other)
}

fn peg_as_shown(db: State, year: Int, side: Side) -> Peg {
  peg = db.pegs.get((year, side.number))
    else fail calls.invalid("Peg {side.number} has been taken down, so nobody was moved.")
  if peg.holder != side.member?.id or peg.borrower != side.borrower?.id {
    fail calls.invalid("Peg {side.number} has changed hands, so nobody was moved.")
  }

  peg
}

// This season, this card has one peg and no other, and has given this answer.
spec fn has_one_peg(db: State, id: Text, choice: Choice) -> Bool {
  any number: Int {
    db.pegs.row((db.year(), number))?.choice == choice and every other: Int {
      (db.pegs.row((db.year(), other))?.holder == id) == (other == number)
    }
  }
}
