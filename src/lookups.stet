// Finding things in the book. None of these changes it.
part of state

pub fn State.open_season(self) -> Season {
  @season else fail calls.invalid("The secretary hasn't started the book yet.")
}

// This is 0 until the book is started.
pub fn State.year(self) -> Int { @season?.year else 0 }

pub fn State.check_is_current(self, year: Int) {
  if year != @open_season().year {
    fail calls.invalid("A new season has been opened since then.")
  }
}

pub fn State.name_on(self, card_id: Str) -> Text {
  @cards.get(card_id)?.name else panic("cards are never removed")
}

pub fn State.current_pegs(self) -> List<(PegKey, Peg)> {
  claim every (key, peg) in result { @is_current_peg(key, peg) }
  claim every j in 0..result.size {
    every i in 0..j { result[i].0 != result[j].0 }
  }

  claim every number: Int {
    if @pegs.row((@this_year(), number)) is some(peg) { result.has(((@this_year(), number), peg)) }
  }

  @pegs.all().under(@year()).to_list()
}

spec fn State.is_current_peg(self, key: PegKey, peg: Peg) -> Bool {
  key.0 == @this_year() and @pegs.row(key) == peg
}

pub fn State.held_peg(self, card_id: Str) -> (PegKey, Peg)? {
  claim if result is some((key, peg)) { @is_current_peg(key, peg) and peg.holder == card_id }

  @pegs.find(it => it.holder, (@year(), card_id))
}

// An empty peg goes before a leaver's, so that they can change their mind for as long as possible.
pub fn State.peg_to_give(self) -> (PegKey, Peg)? {
  claim if result is some((key, peg)) { @is_current_peg(key, peg) and @is_next(peg, :permanent) }
  claim (result is none) == (@places(:permanent) == 0)

  @current_pegs().filter(((_, peg)) => peg.can_be_given()).min_by(((_, peg)) => peg.chosen_at)
}

// The cards on the waiting list, from the one that has waited longest.
pub fn State.waiting_line(self) -> List<(Text, Ticket)> {
  claim is_permutation(result, @tickets.entries())
  claim every j in 0..result.size {
    every i in 0..j { not is_ahead(result[j].1, result[i].1) }
  }

  claim every j in 0..result.size {
    every i in 0..j { result[i].0 != result[j].0 }
  }

  claim every (id, ticket) in result { @tickets.row(id) == ticket }
  claim every id: Text {
    if @tickets.row(id) is not none {
      any i in 0..result.size { result[i].0 == id }
    }
  }

  @tickets.all().to_list().sorted_by(((_, ticket)) => (ticket.applied_on, ticket.serial[..]))
}

pub fn State.borrowed_peg(self, card_id: Str) -> (PegKey, Peg)? {
  claim if result is some((key, peg)) { @is_current_peg(key, peg) and peg.borrower == card_id }

  @pegs.find(it => it.borrower, (@year(), card_id))
}

// This counts the current winter too.
pub fn State.winters_borrowed(self, card_id: Str) -> Int { @loans.count_under(card_id) }

pub fn State.borrowed_before(self, card_id: Str) -> Bool {
  @cards.get(card_id)?.borrowed_before == true
}

// ## Offers

// The peg that has been resting longest.
pub fn State.peg_to_lend(self) -> (PegKey, Peg)? {
  claim if result is some((key, peg)) { @is_current_peg(key, peg) and @is_next(peg, :winter) }
  claim (result is none) == (@places(:winter) == 0)

  @current_pegs().filter(((_, peg)) => peg.can_be_lent()).min_by(((_, peg)) => peg.chosen_at)
}

pub fn State.free_places(self) -> FreePlaces {
  claim result.permanent == @places(:permanent) and result.winter == @places(:winter)

  pegs = @current_pegs()
  FreePlaces {
    permanent: pegs.count(((_, peg)) => peg.can_be_given()),
    winter: pegs.count(((_, peg)) => peg.can_be_lent()),
  }
}

pub fn State.last_call(self, card_id: Str, kind: Kind) -> PhoneCall? {
  @phone_calls.get((@year(), card_id, kind.name))
}

pub fn State.has_said_no(self, card_id: Str, kind: Kind) -> Bool {
  @last_call(card_id, kind)?.outcome is some(:declined | :passed_over)
}

pub fn State.candidate(self, card_id: Str) -> Candidate {
  claim result.wants_permanent == @wants(card_id, :permanent)
  claim result.wants_winter == @wants(card_id, :winter)
  claim result.has_borrowed == @has_ever_borrowed(card_id)

  Candidate {
    wants_permanent: not @has_said_no(card_id, :permanent),
    wants_winter: not @has_said_no(card_id, :winter) and not @loans.has((card_id, @year())),
    has_borrowed: @winters_borrowed(card_id) > 0 or @borrowed_before(card_id),
  }
}

// The cards whose turn it is, in the order of the list. Offers are never saved, so they can't fall
// out of step with the pegs.
pub fn State.offers(self) -> Map<Text, Kind> {
  // An offer only goes to someone who is waiting and wants it, and no place is promised twice.
  claim every id, kind in result { @tickets.row(id) is not none and @wants(id, kind) }
  claim every kind: Kind { result.values().count(it => it == kind) <= @places(kind) }

  // Nobody misses out to someone whom they go before.
  claim every lucky, kind in result {
    every missed: Text {
      if @misses_out(result, missed, kind) { not @goes_before(missed, lucky, kind) }
    }
  }

  // No place is left over while anyone misses out.
  claim every kind: Kind {
    every missed: Text {
      if @misses_out(result, missed, kind) {
        result.values().count(it => it == kind) == @places(kind)
      }
    }
  }

  line = @waiting_line()
  shares = turns.share_out(line.map(((id, _)) => @candidate(id)), @free_places())
  offers = by_card(line, shares)
  prove every i in 0..line.size {
    every kind: Kind {
      if @misses_out(offers, line[i].0, kind) {
        offers.values().count(it => it == kind) == @places(kind)
      }
    }
  }

  prove every i in 0..line.size {
    every j in 0..line.size {
      if shares[j] is some(kind) and @misses_out(offers, line[i].0, kind) {
        not @goes_before(line[i].0, line[j].0, kind)
      }
    }
  }

  offers
}

// `shares` has what each person in `line` is offered.
fn by_card(line: [(Text, Ticket)], shares: [Kind?]) -> Map<Text, Kind> {
  proved require shares.size == line.size and every j in 0..line.size {
    every i in 0..j { line[i].0 != line[j].0 }
  }

  claim every j in 0..line.size { result.get(line[j].0) == shares[j] }
  claim every id, _ in result {
    any j in 0..line.size { line[j].0 == id }
  }

  claim result.values().count(it => it == :permanent) == shares.count(it => it == some(:permanent))
  claim result.values().count(it => it == :winter) == shares.count(it => it == some(:winter))

  var offers = Map<Text, Kind>()
  for i, offer in shares {
    invariant every j in 0..line.size {
      offers.get(line[j].0) == if j < i { shares[j] } else { none }
    }

    invariant every id, _ in offers {
      any j in 0..i { line[j].0 == id }
    }

    invariant offers.values().count(it => it == :permanent)
      == shares[..i].count(it => it == some(:permanent))
    invariant offers.values().count(it => it == :winter)
      == shares[..i].count(it => it == some(:winter))

    if offer is some(kind) { offers[line[i].0] = kind }
  }

  offers
}

// ## Held offers

// Whether the secretary has rung them about a permanent place, and is waiting for the answer. If
// they're due one, it's then held.
pub fn State.is_awaited(self, card_id: Str) -> Bool {
  @last_call(card_id, :permanent)?.outcome is some(:no_answer | :thinking)
}

// Whether someone would lose a held offer if this leaver's peg were replaced with `kept`.
pub fn State.breaks_a_hold(self, key: PegKey, kept: Peg) -> Bool {
  still_offered = @with_peg(key, kept).offers()
  @offers().any((id, kind) => {
    kind is :permanent and @is_awaited(id) and still_offered.get(id) != :permanent
  })
}

// A copy of the book for a dry run, which is never saved.
pub fn State.with_peg(self, key: PegKey, peg: Peg) -> State {
  var book = copy self
  book.pegs.put(key, peg)
  book
}

// The first of those ahead of this card who is due a permanent place and hasn't been rung about it.
pub fn State.first_to_ring_before(self, card_id: Str) -> Text? {
  claim if result is none {
    every id, kind in @offers() {
      if kind is :permanent and @goes_before(id, card_id, :permanent) { @is_awaited(id) }
    }
  }

  (offered, line) = (@offers(), @waiting_line())
  for at, (id, _) in line {
    invariant every i in 0..at {
      offered.get(line[i].0) != :permanent or @is_awaited(line[i].0)
    }

    if id == card_id { break }
    if offered.get(id) == :permanent and not @is_awaited(id) { return id }
  }

  none
}

// ## Letters

pub fn State.link_round(self, card_id: Str) -> Int { @link_rounds.get(card_id) else 0 }

// Whether this letter's link works.
pub fn State.is_working(self, letter: Letter) -> Bool {
  letter.year == @year() and letter.round == @link_round(letter.card_id)
}

pub fn State.working_letters(self, card_id: Str) -> List<Letter> {
  @letters.all_with_key(it => it.member, (@year(), card_id)).values().filter(it => @is_working(it))
}

// The members who haven't answered, and their pegs' numbers.
pub fn State.silent_members(self) -> List<(Text, Int)> {
  claim every (id, _) in result { @is_silent(id) }

  @current_pegs().filter_map(((key, peg)) => {
    if peg.choice is :undecided { some((try peg.holder, key.1)) } else { none }
  })
}
