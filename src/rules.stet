// The rules that every change has to follow, whichever mutation, job or sign-up makes it. If one is
// broken, nothing is saved. Those with a `proved require` are also proved for every mutation.
part of state

pub State is saved_state.Stored {
  keeps_members = true
  keeps_jobs = true
  staff_role = Role.secretary.rank()  // The lowest rank for an export that takes `Staff`.

  fn rules(before: State, after: State, edit tx: Tx) {
    // A new table won't compile until it's listed here, as a reminder to give it a rule.
    State {
      names: _,
      season: _,
      cards: _,
      contacts: _,
      pegs: _,
      tickets: _,
      loans: _,
      phone_calls: _,
      letters: _,
      link_rounds: _,
      last_link_use: _,
      receipts: _,
    } = after

    keep_the_moves(before, after, edit tx)
    keep_to_own_business(before, after, edit tx)
    keep_the_seasons(before, after, edit tx)
    if not is_a_move(before, after) {
      keep_the_pegs(before, after, edit tx)
      keep_the_holds(before, after, edit tx)
    }

    keep_the_list(before, after, edit tx)
    keep_cards_with_their_owners(before, after, edit tx)
    keep_the_links(before, after, edit tx)
    keep_the_receipts(before, after, edit tx)

    // Keep a `proved require` in this function. With none, the prover asks that those in the
    // helpers hold of any two States, and not just of what the mutations do.
    cards_stay = after.cards.all_changes(before.cards, (_, _, card) => card is not none)
    kept_cards = tx.keeps_rule("cards are never removed", cards_stay)
    proved require kept_cards
  }
}

// ## Seasons

fn keep_the_seasons(before: State, after: State, edit tx: Tx) {
  kept_past = tx.keeps_rule("the past is never rewritten", past_is_fixed(before, after))
  proved require kept_past

  kept_seasons =
    tx.keeps_rule("seasons open one after another", seasons_go_in_order(before, after, tx.now))
  proved require kept_seasons

  kept_members =
    tx.keeps_rule("a new season keeps every member's peg", members_carry_over(before, after))
  proved require kept_members

  kept_fresh = tx.keeps_rule(
    "a new season starts with no leavers, answers or loans",
    seasons_start_afresh(before, after),
  )
  proved require kept_fresh

  kept_until_may = tx.keeps_rule(
    "no new season ends a loan before 1 May",
    loans_last_until_may(before, after, tx.now),
  )
  proved require kept_until_may
}

fn past_is_fixed(before: State, after: State) -> Bool {
  // The change that opens a season may only add pegs, and only to the new one.
  after.pegs.all_changes(before.pegs, (key, _, _) => key.0 == after.year())
    and after.pegs.all_changes(before.pegs, (key, was, _) => was is none or key.0 == before.year())
    and after.phone_calls.all_changes(before.phone_calls, (key, _, _) => key.0 == after.year())
    and after.loans.all_changes(before.loans, (key, _, _) => key.1 == after.year())
    and after.loans.all_old_rows(before.loans, _ => false)
}

// `is_first` lets members be copied in, so it's never set again.
fn seasons_go_in_order(before: State, after: State, now: Moment) -> Bool {
  season = after.season else return before.season is none
  was = before.season else return season.is_first and season.year <= day_of(now).year
  if season.year == was.year { return season.is_first == was.is_first }
  season.year - 1 == was.year and not season.is_first and season.year <= day_of(now).year
}

fn members_carry_over(before: State, after: State) -> Bool {
  if before.season is none { return true }
  after.year() == before.year() or before.current_pegs().all(((key, was)) => {
    was.choice is :leave or after.pegs.get((after.year(), key.1))?.holder == was.holder
  })
}

fn seasons_start_afresh(before: State, after: State) -> Bool {
  after.year() == before.year() or after.pegs.all_changes(before.pegs, (key, _, peg) => {
    last_winter = before.pegs.get((before.year(), key.1))
    is_vacant = before.season is none or last_winter?.choice == :leave
    peg == Peg { holder: if is_vacant { none } else { last_winter?.holder } }
  })
}

fn loans_last_until_may(before: State, after: State, now: Moment) -> Bool {
  if before.season is none or after.year() == before.year() { return true }
  today = day_of(now)
  is_winter_over = today.year > after.year() or (today.year == after.year() and today.month >= 5)
  is_winter_over or before.current_pegs().all(((_, peg)) => peg.borrower is none)
}

// ## Pegs and loans

fn keep_the_pegs(before: State, after: State, edit tx: Tx) {
  kept_holders =
    tx.keeps_rule("a member only loses their peg by choosing to leave", holders_stay(before, after))
  proved require kept_holders

  kept_lent =
    tx.keeps_rule("a lent peg can't be taken back that season", lent_pegs_stay_lent(before, after))
  proved require kept_lent

  kept_resting = tx.keeps_rule(
    "only a resting member's free peg is lent",
    only_resting_pegs_are_lent(before, after),
  )
  proved require kept_resting

  kept_turns =
    tx.keeps_rule("a place only goes to someone whose turn it is", places_go_in_turn(before, after))
  proved require kept_turns

  kept_counted =
    tx.keeps_rule("each borrowed winter is counted once", loans_are_counted(before, after))
  proved require kept_counted

  kept_real = tx.keeps_rule("only a real loan is recorded", loans_are_real(before, after))
  proved require kept_real

  kept_winters =
    tx.keeps_rule("a borrower keeps their winter", borrowers_keep_their_winters(before, after))
  proved require kept_winters
}

fn holders_stay(before: State, after: State) -> Bool {
  after.pegs.all_changes(before.pegs, (_, old_peg, new_peg) => {
    was = old_peg else return true
    was.holder is none or was.choice is :leave or new_peg?.holder == was.holder
  })
}

fn lent_pegs_stay_lent(before: State, after: State) -> Bool {
  after.pegs.all_changes(before.pegs, (_, old_peg, new_peg) => {
    (some(was), some(peg)) = (old_peg, new_peg) else return true
    not was.was_lent or peg.holder != was.holder or (peg.was_lent and peg.choice is :rest | :leave)
  })
}

// Returns the card that this change lends a peg to, if it does.
fn new_borrower(was: Peg?, peg: Peg?) -> Text? {
  if peg?.borrower == was?.borrower { none } else { peg?.borrower }
}

fn only_resting_pegs_are_lent(before: State, after: State) -> Bool {
  after.pegs.all_changes(before.pegs, (_, was, peg) => {
    new_borrower(was, peg) is none or (was?.choice == :rest and was?.borrower is none)
  })
}

// The mutations ask `offers` too, so this rests on its claims.
fn places_go_in_turn(before: State, after: State) -> Bool {
  after.pegs.all_changes(before.pegs, (key, was, peg) => {
    if new_borrower(was, peg) is some(borrower) and before.offers().get(borrower) != :winter {
      return false
    }

    holder = peg?.holder else return true
    had_it_already = before.pegs.get((before.year(), key.1))?.holder == holder

    // A peg that someone is leaving can't have been another member's in the old book.
    is_copied_in = before.season?.is_first == true
      and not before.cards.has(holder)
      and was is some(empty)
      and empty.holder is none
    had_it_already or is_copied_in or before.offers().get(holder) == :permanent
  })
}

fn loans_are_counted(before: State, after: State) -> Bool {
  after.pegs.all_changes(before.pegs, (key, was, peg) => {
    borrower = new_borrower(was, peg) else return true
    loan_key = (borrower, key.0)
    after.loans.get(loan_key)?.peg == key.1 and not before.loans.has(loan_key)
  })
}

// A false record would cost a first-timer their turn, or stop a member from taking their peg back.
fn loans_are_real(before: State, after: State) -> Bool {
  on_cards = after.loans.all_changes(before.loans, (key, _, loan) => {
    peg_key = (key.1, loan?.peg else return false)
    new_borrower(before.pegs.get(peg_key), after.pegs.get(peg_key)) == key.0
  })

  on_cards and after.pegs.all_changes(before.pegs, (_, was, peg) => {
    peg?.was_lent != true or was?.was_lent == true or new_borrower(was, peg) is not none
  })
}

// A peg with a borrower on it isn't taken down or given away, and no answer of its member's ends
// the loan.
fn borrowers_keep_their_winters(before: State, after: State) -> Bool {
  after.pegs.all_changes(before.pegs, (_, old_peg, new_peg) => {
    was = old_peg else return true
    if was.borrower is none { return true }
    peg = new_peg else return false
    peg.holder == was.holder and (peg.borrower == was.borrower or peg.choice == was.choice)
  })
}

// ## Held offers

fn keep_the_holds(before: State, after: State, edit tx: Tx) {
  kept_held =
    tx.keeps_rule("a leaver can't take away a held offer", held_offers_stay(before, after))
  proved require kept_held

  kept_ahead = tx.keeps_rule(
    "nobody takes a permanent place past someone who hasn't been rung",
    those_ahead_were_rung(before, after),
  )
  proved require kept_ahead

  kept_unheld =
    tx.keeps_rule("nobody joins the list with a hold", newcomers_hold_nothing(before, after))
  proved require kept_unheld
}

pub fn held_offers_stay(before: State, after: State) -> Bool {
  no_leaver_stays = after.pegs.all_changes(before.pegs, (_, old_peg, new_peg) => {
    (some(was), some(peg)) = (old_peg, new_peg) else return true
    was.choice is not :leave or peg.holder != was.holder or peg.choice is :leave
  })

  if before.season is none or no_leaver_stays { return true }
  still_offered = after.offers()
  before.offers().all((id, kind) => {
    kind is :winter
      or not before.is_open_call((before.year(), id, Kind.permanent.name))
      or still_offered.get(id) == :permanent
  })
}

fn those_ahead_were_rung(before: State, after: State) -> Bool {
  after.pegs.all_changes(before.pegs, (key, _, peg) => {
    holder = peg?.holder else return true
    had_it_already = before.pegs.get((before.year(), key.1))?.holder == holder
    if had_it_already or not before.cards.has(holder) { return true }
    own = before.tickets.get(holder) else return true
    before.offers().all((id, kind) => {
      other = before.tickets.get(id) else return true
      kind is :winter
        or (own.applied_on, own.serial[..]) <= (other.applied_on, other.serial[..])
        or before.is_open_call((before.year(), id, Kind.permanent.name))
    })
  })
}

// A hold ends with a withdrawal, so coming back mustn't revive it.
fn newcomers_hold_nothing(before: State, after: State) -> Bool {
  after.tickets.all_changes(before.tickets, (id, was, _) => {
    was is not none or not after.is_open_call((after.year(), id, Kind.permanent.name))
  })
}

// ## The waiting list

fn keep_the_list(before: State, after: State, edit tx: Tx) {
  kept_order = tx.keeps_rule("people on the list never change places", order_stays(before, after))
  proved require kept_order

  kept_positions =
    tx.keeps_rule("borrowing changes nobody's position", borrowing_leaves_the_list(before, after))
  proved require kept_positions

  kept_dates = tx.keeps_rule(
    "only the secretary can date someone ahead of the list's end",
    tickets_are_dated_fairly(before, after, tx),
  )
  proved require kept_dates

  kept_standing = tx.keeps_rule(
    "someone only comes off the list by withdrawing or by taking a peg",
    nobody_is_dropped(before, after),
  )
  proved require kept_standing

  kept_ticks =
    tx.keeps_rule("a tick changes nothing else in the book", ticks_come_alone(before, after))
  proved require kept_ticks

  tx.guard_rule("a day's applicants are in the order of entry", serials_go_up(before, after))
  tx.guard_rule("borrowers are on the list, and members aren't", list_fits_the_hut(before, after))
}

fn order_stays(before: State, after: State) -> Bool {
  after.tickets.all_changes(before.tickets, (_, was, ticket) => was is none or ticket is none)
}

fn borrowing_leaves_the_list(before: State, after: State) -> Bool {
  after.pegs.all_changes(before.pegs, (_, was, peg) => new_borrower(was, peg) is none)
    or after.tickets.all_changes(before.tickets, (_, _, _) => false)
}

// Even the secretary needs an earlier day to put someone ahead, since the clock may have gone back.
fn tickets_are_dated_fairly(before: State, after: State, tx: Tx) -> Bool {
  after.tickets.all_new_values(
    before.tickets,
    ticket => ticket.applied_on,
    day => {
      others = before.tickets.all().to_list()
      is_at_the_end = day >= day_of(tx.now) and others.all(((_, other)) => other.applied_on <= day)
      has_come = day <= day_of(tx.now) or others.any(((_, other)) => other.applied_on == day)
      is_backdated = day < day_of(tx.now) and tx.role >= Role.secretary.rank()
      has_come and (is_at_the_end or is_backdated)
    },
  )
}

// A change that takes someone off the list is about them alone. So it isn't one that opens a
// season, records a no or a member's answer, or moves anyone else.
fn nobody_is_dropped(before: State, after: State) -> Bool {
  after.tickets.all_changes(before.tickets, (id, _, ticket) => {
    if ticket is not none { return true }
    after.season == before.season
      and after.tickets.all_changes(before.tickets, (other, _, _) => other == id)
      and after.phone_calls.all_changes(before.phone_calls, (_, _, call) => call is none)
      and after.pegs.all_changes(before.pegs, (_, was, peg) => {
        peg?.holder == id or (was?.borrower == id and peg?.borrower is none)
      })
  })
}

// So it also stays on a card when a season opens, or when that person leaves or comes back.
fn ticks_come_alone(before: State, after: State) -> Bool {
  none_changed = after.cards.all_changes(before.cards, (_, old_card, new_card) => {
    (some(was), some(card)) = (old_card, new_card) else return true
    card.borrowed_before == was.borrowed_before
  })

  if none_changed { return true }
  after.season == before.season
    and after.tickets.all_changes(before.tickets, (_, _, _) => false)
    and after.pegs.all_changes(before.pegs, (_, _, _) => false)
    and after.loans.all_changes(before.loans, (_, _, _) => false)
    and after.phone_calls.all_changes(before.phone_calls, (_, _, _) => false)
}

fn serials_go_up(before: State, after: State) -> Bool {
  after.tickets.all_new_values(
    before.tickets,
    ticket => ticket.serial,
    serial => before.tickets.all().values().all(other => other.serial < serial),
  )
}

fn list_fits_the_hut(before: State, after: State) -> Bool {
  by_peg = after.pegs.all_changes(before.pegs, (_, _, peg) => {
    (if peg?.holder is some(member) { not after.tickets.has(member) } else { true })
      and (if peg?.borrower is some(borrower) { after.tickets.has(borrower) } else { true })
  })

  by_peg and after.tickets.all_changes(before.tickets, (id, _, ticket) => {
    if ticket is none { after.borrowed_peg(id) is none } else { after.held_peg(id) is none }
  })
}

// ## Cards and accounts

fn keep_cards_with_their_owners(before: State, after: State, edit tx: Tx) {
  is_rightful = after.cards.all_changes(before.cards, (id, was, card) => {
    account_id = card?.account_id else return true
    was?.account_id == account_id or card_meant_for(after, tx, account_id) == id
  })

  tx.guard_rule("a card only goes to the account with its address", is_rightful)

  // Every account is saved with its name.
  is_handed_over = after.names.all_changes(before.names, (account_id, _, _) => {
    id = card_meant_for(after, tx, account_id) else return true
    after.cards.get(id)?.account_id == account_id
  })

  tx.guard_rule("a new account gets the card with its address", is_handed_over)
}

fn card_meant_for(book: State, tx: Tx, account_id: Str) -> Text? {
  account = try tx.members.get(account_id)
  access.card_with_email(book, try Email.read(account.name))
}
