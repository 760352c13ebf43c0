// What NOTES.md means by fair offers, in terms of the saved rows. `State.offers` is proved to meet
// it. Don't call the code's own helpers from here, or a slip in one would change the rule too.
part of state

spec fn is_ahead(ticket: Ticket, other: Ticket) -> Bool {
  ticket.applied_on < other.applied_on
    or (ticket.applied_on == other.applied_on and ticket.serial < other.serial)
}

spec fn State.this_year(self) -> Int { @season?.year else 0 }

// That's in this book, or before it by the secretary's tick.
spec fn State.has_ever_borrowed(self, id: Str) -> Bool {
  @cards.row(id)?.borrowed_before == true or any year: Int { @loans.row((id, year)) is not none }
}

// They haven't turned that kind of place down this season, and nobody borrows twice in one.
spec fn State.wants(self, id: Str, kind: Kind) -> Bool {
  outcome = @phone_calls.row((@this_year(), id, kind.name))?.outcome
  outcome != :declined
    and outcome != :passed_over
    and (kind is :permanent or @loans.row((id, @this_year())) is none)
}

spec fn is_place(peg: Peg, kind: Kind) -> Bool {
  peg.borrower is none and match kind {
    :permanent => peg.holder is none or peg.choice is :leave
    :winter => peg.holder is not none and peg.choice is :rest
  }
}

// `current_pegs` is safe to call, since it's proved to list each of this season's pegs once.
spec fn State.places(self, kind: Kind) -> Int {
  @current_pegs().count(((_, peg)) => is_place(peg, kind))
}

// No other place of its kind has been on offer for longer.
spec fn State.is_next(self, peg: Peg, kind: Kind) -> Bool {
  is_place(peg, kind) and every (_, other) in @current_pegs() {
    if is_place(other, kind) { peg.chosen_at <= other.chosen_at }
  }
}

// They're waiting and want that kind of place, but have no offer that's as good.
spec fn State.misses_out(self, offers: Map<Text, Kind>, id: Str, kind: Kind) -> Bool {
  @tickets.row(id) is not none
    and @wants(id, kind)
    and offers.get(id) != kind
    and offers.get(id) != :permanent
}

// Having borrowed counts against someone for a winter, and never for a permanent place.
spec fn State.goes_before(self, id: Str, other: Str, kind: Kind) -> Bool {
  if kind is :winter and @has_ever_borrowed(id) != @has_ever_borrowed(other) {
    @has_ever_borrowed(other)
  } else {
    @tickets.row(id) is some(ticket)
      and @tickets.row(other) is some(others)
      and is_ahead(ticket, others)
  }
}
