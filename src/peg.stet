// A place in the club is a numbered peg in the changing hut. This is one peg in one season.

// What a member has said about a season.
pub type Choice = undecided | renew | rest | leave

// People are known by the ids of their cards. `was_lent` stays true after the borrower has gone.
pub data Peg {
  holder: Text? = none,
  choice: Choice = :undecided,
  chosen_at: Moment = Moment.epoch(),
  borrower: Text? = none,
  was_lent: Bool = false,
} where if was_lent { holder is not none and choice is :rest | :leave } else { borrower is none }

// Whether it's a permanent place for someone new. A leaver's borrower keeps their winter.
pub fn Peg.can_be_given(self) -> Bool {
  (@holder is none or @choice is :leave) and @borrower is none
}

// Returns false, and changes nothing, if that would take back a peg that has been lent.
pub fn Peg.choose(edit self, choice: Choice, now: Moment) -> Bool {
  claim result == (not old @was_lent or choice is :rest | :leave)
  claim if result { self == Peg { ..old self, choice, chosen_at: now } } else { self == old self }

  if @was_lent and choice is :renew | :undecided { return false }
  self = Peg { ..self, choice, chosen_at: now }
  true
}

pub fn Peg.can_be_lent(self) -> Bool {
  @holder is not none and @choice is :rest and @borrower is none
}

pub fn Peg.given_to(self, id: Str) -> Peg {
  require @can_be_given() and @holder != id

  Peg { holder: id }
}

pub fn Peg.lent_to(self, id: Str) -> Peg {
  require @can_be_lent()

  Peg { ..self, borrower: id, was_lent: true }
}

// Everyone but a leaver starts the next season with their own peg, and no loan carries over.
pub fn Peg.next_season(self) -> Peg {
  claim result.holder == (if @choice is :leave { none } else { @holder })
  claim result.borrower is none and not result.was_lent and result.choice is :undecided

  if @choice is :leave { Peg {} } else { Peg { holder: @holder } }
}
