// The hut's pegs, and who is on each.
import calls
import server/backend { Staff, User }
import ./access
import ./peg { Peg }
import ./seasons { PegCount }
import ./state { State }

pub type PegUse = renewed | lent | resting | free | undecided

// `holder` and `borrower` are names, which are left out for someone who may not see them. Only
// someone who may take the peg down is given `holder_id`.
pub data ShownPeg { key number: Int, use: PegUse, holder: Text?, borrower: Text?, holder_id: Text? }

// `years` are the seasons that the user may look at, from the newest.
pub data Hut { year: Int, years: List<Int>, pegs: List<ShownPeg>, waiting: Int, may_change: Bool }

// With no year, this gives the current season.
export query in_season(user: User, db: State, year: Int?) -> Hut {
  (shown_year, years) = (year else db.year(), access.visible_years(db, user))
  if year is not none and not years.has(shown_year) {
    fail calls.not_found("There's no page for that winter.")
  }

  has_names = access.may_see_names(db, user)
  may_change = access.is_secretary(user) and shown_year == db.year()
  pegs = db.pegs.all().under(shown_year).to_list().map(((key, peg)) => ShownPeg {
    number: key.1,
    use: use_of(peg),
    holder: if has_names { peg.holder.map(id => db.name_on(id)) } else { none },
    borrower: if has_names { peg.borrower.map(id => db.name_on(id)) } else { none },
    holder_id: if may_change { peg.holder } else { none },
  })

  Hut { year: shown_year, years, pegs, waiting: db.tickets.size(), may_change }
}

fn use_of(peg: Peg) -> PegUse {
  if peg.borrower is not none { return :lent }
  if peg.can_be_given() { return :free }
  if peg.can_be_lent() { return :resting }
  if peg.choice is :renew { :renewed } else { :undecided }
}

// The new peg gets the lowest number that isn't in use.
export mutation add_peg(_staff: Staff, edit db: State, year: Int) {
  db.check_is_current(year)
  check_size(db.pegs.count_under(year) + 1)
  var number = 1
  while db.pegs.has((year, number)) { number += 1 }
  db.pegs.insert((year, number), Peg {})
}

// `holder_id` is the card of the leaver whom the secretary saw on it, or none if it was empty.
export mutation take_down(_staff: Staff, edit db: State, year: Int, number: Int, holder_id: Text?) {
  claim if succeeds {
    (old db).pegs.row((year, number)) is some(was)
      and was.holder == holder_id
      and was.borrower is none
  }

  // No other peg is touched, so nobody else can lose theirs.
  claim db.pegs.differs_only_at(old db.pegs, (year, number))

  db.check_is_current(year)
  peg = db.pegs.get((year, number)) else fail calls.invalid("That peg is already down.")
  if peg.holder != holder_id {
    fail calls.invalid("Peg {number} has changed hands, so nothing was taken down.")
  }

  if not peg.can_be_given() {
    fail calls.invalid("Someone has that peg, so it has to stay.")
  }

  check_size(db.pegs.count_under(year) - 1)
  if peg.holder is some(leaver) { db.part_with_peg(leaver, (year, number)) }
  db.pegs.remove((year, number))
}

fn check_size(peg_count: Int) {
  if PegCount.of(peg_count) is none { fail calls.invalid("A hut has from 1 to 500 pegs.") }
}
