// Finding things in the book. None of these changes it.
part of state

pub fn State.open_season(self) -> Season {
  @season else fail calls.invalid("The secretary hasn't started the book yet.")
}

// This is 0 until the book is started.
pub fn State.year(self) -> Int { @season?.year else 0 }

pub fn State.name_on(self, card_id: Str) -> Text {
  @cards.get(card_id)?.name else panic("cards are never removed")
}

pub fn State.current_pegs(self) -> List<(PegKey, Peg)> { @pegs.all().under(@year()).to_list() }

pub fn State.held_peg(self, card_id: Str) -> (PegKey, Peg)? {
  @pegs.find(it => it.holder, (@year(), card_id))
}

// An empty peg goes before a leaver's, so that they can change their mind for as long as possible.
pub fn State.peg_to_give(self) -> (PegKey, Peg)? {
  @current_pegs().filter(((_, peg)) => peg.can_be_given()).min_by(((_, peg)) => peg.chosen_at)
}

// The cards on the waiting list, from the one that has waited longest.
pub fn State.waiting_line(self) -> List<(Text, Ticket)> {
  claim is_permutation(result, @tickets.entries())
  claim every i in 1..result.size { result[i - 1].1.applied_on <= result[i].1.applied_on }

  @tickets.all().to_list().sorted_by(((_, ticket)) => (ticket.applied_on, ticket.serial[..]))
}
