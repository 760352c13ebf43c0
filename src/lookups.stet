// Finding things in the book. None of these changes it.
part of state

pub fn State.open_season(self) -> Season {
  @season else fail calls.invalid("The secretary hasn't started the book yet.")
}

// This is 0 until the book is started.
pub fn State.year(self) -> Int { @season?.year else 0 }

pub fn State.check_is_current(self, year: Int) {
  if year != @open_season().year {
    fail calls.invalid("A new season has been opened since then.")
  }
}

pub fn State.name_on(self, card_id: Str) -> Text {
  @cards.get(card_id)?.name else panic("cards are never removed")
}

pub fn State.current_pegs(self) -> List<(PegKey, Peg)> {
  claim every (key, peg) in result { @is_current_peg(key, peg) }

  @pegs.all().under(@year()).to_list()
}

spec fn State.is_current_peg(self, key: PegKey, peg: Peg) -> Bool {
  key.0 == @year() and @pegs.row(key) == peg
}

pub fn State.held_peg(self, card_id: Str) -> (PegKey, Peg)? {
  claim if result is some((key, peg)) { @is_current_peg(key, peg) }

  @pegs.find(it => it.holder, (@year(), card_id))
}

// An empty peg goes before a leaver's, so that they can change their mind for as long as possible.
pub fn State.peg_to_give(self) -> (PegKey, Peg)? {
  claim if result is some((key, peg)) { @is_current_peg(key, peg) }

  @current_pegs().filter(((_, peg)) => peg.can_be_given()).min_by(((_, peg)) => peg.chosen_at)
}

// The cards on the waiting list, from the one that has waited longest.
pub fn State.waiting_line(self) -> List<(Text, Ticket)> {
  claim is_permutation(result, @tickets.entries())
  claim every i in 1..result.size { result[i - 1].1.applied_on <= result[i].1.applied_on }

  @tickets.all().to_list().sorted_by(((_, ticket)) => (ticket.applied_on, ticket.serial[..]))
}

pub fn State.borrowed_peg(self, card_id: Str) -> (PegKey, Peg)? {
  claim if result is some((key, peg)) { @is_current_peg(key, peg) }

  @pegs.find(it => it.borrower, (@year(), card_id))
}

// This counts the current winter too.
pub fn State.winters_borrowed(self, card_id: Str) -> Int { @loans.count_under(card_id) }

// ## Offers

// The peg that has been resting longest.
pub fn State.peg_to_lend(self) -> (PegKey, Peg)? {
  claim if result is some((key, peg)) { @is_current_peg(key, peg) }

  @current_pegs().filter(((_, peg)) => peg.can_be_lent()).min_by(((_, peg)) => peg.chosen_at)
}

pub fn State.free_places(self) -> FreePlaces {
  pegs = @current_pegs()
  FreePlaces {
    permanent: pegs.count(((_, peg)) => peg.can_be_given()),
    winter: pegs.count(((_, peg)) => peg.can_be_lent()),
  }
}

pub fn State.last_call(self, card_id: Str, kind: Kind) -> PhoneCall? {
  @phone_calls.get((@year(), card_id, kind.name))
}

pub fn State.has_said_no(self, card_id: Str, kind: Kind) -> Bool {
  @last_call(card_id, kind)?.outcome is some(:declined | :passed_over)
}

pub fn State.candidate(self, card_id: Str) -> Candidate {
  Candidate {
    wants_permanent: not @has_said_no(card_id, :permanent),
    wants_winter: not @has_said_no(card_id, :winter) and not @loans.has((card_id, @year())),
    has_borrowed: @winters_borrowed(card_id) > 0,
  }
}

// The cards whose turn it is, in the order of the list. Offers are never saved, so they can't fall
// out of step with the pegs.
pub fn State.offers(self) -> Map<Text, Kind> {
  line = @waiting_line()
  var offers = Map<Text, Kind>()
  for i, offer in turns.share_out(line.map(((id, _)) => @candidate(id)), @free_places()) {
    if offer is some(kind) { offers[line[i].0] = kind }
  }

  offers
}
