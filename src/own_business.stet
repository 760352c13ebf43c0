// The rules for a change by anyone below the secretary, who may only act for themselves. rules.stet
// applies them.
part of state

fn keep_to_own_business(before: State, after: State, edit tx: Tx) {
  is_secretary = tx.role >= Role.secretary.rank()

  kept_season = tx.keeps_rule(
    "only the secretary can change the season",
    is_secretary or after.season == before.season,
  )
  proved require kept_season

  kept_name = tx.keeps_rule(
    "only the secretary can set someone else's name",
    is_secretary or after.names.all_changes(before.names, (id, _, _) => id == tx.user_id),
  )
  proved require kept_name

  kept_card = tx.keeps_rule(
    "only the secretary can change someone else's card",
    is_secretary or is_own_card(before, after, tx),
  )
  proved require kept_card

  kept_tick = tx.keeps_rule(
    "only the secretary can tick or untick a card",
    is_secretary or ticks_stay(before, after),
  )
  proved require kept_tick

  kept_choice = tx.keeps_rule(
    "only the member or the secretary can make a member's choice",
    is_secretary or is_own_choice(before, after, tx),
  )
  proved require kept_choice

  kept_ticket = tx.keeps_rule(
    "only the secretary can put someone else on the list or take them off",
    is_secretary
      or after.tickets.all_changes(before.tickets, (id, _, _) => after.is_callers(id, tx)),
  )
  proved require kept_ticket

  kept_answer = tx.keeps_rule(
    "only the secretary can answer an offer or end a loan for someone else",
    is_secretary or is_own_answer(before, after, tx),
  )
  proved require kept_answer

  kept_rung = tx.keeps_rule(
    "a swimmer only answers once they've been rung, and can't undo a no",
    is_secretary or answers_an_open_call(before, after),
  )
  proved require kept_rung

  kept_number = tx.keeps_rule(
    "only the secretary can leave someone on the list with no number",
    is_secretary or those_waiting_can_be_rung(before, after),
  )
  proved require kept_number
}

fn is_own_card(before: State, after: State, tx: Tx) -> Bool {
  after.cards.all_changes(before.cards, (id, _, _) => after.is_callers(id, tx))
    and after.contacts.all_changes(before.contacts, (id, _, _) => after.is_callers(id, tx))
    and after.cards.all_old_rows(
      before.cards,
      card => card.account_id is none or card.account_id == tx.user_id,
    )
}

fn ticks_stay(before: State, after: State) -> Bool {
  after.cards.all_changes(before.cards, (_, was, card) => {
    (was?.borrowed_before == true) == (card?.borrowed_before == true)
  })
}

fn is_own_choice(before: State, after: State, tx: Tx) -> Bool {
  after.pegs.all_changes(before.pegs, (_, old_peg, new_peg) => {
    (some(was), some(peg)) = (old_peg, new_peg) else return false
    (peg.holder == was.holder and peg.choice == was.choice)
      or (peg.holder is some(id)
        and (after.is_callers(id, tx) or link_used(before, after)?.card_id == id))
  })
}

fn is_own_answer(before: State, after: State, tx: Tx) -> Bool {
  own_call =
    after.phone_calls.all_changes(before.phone_calls, (key, _, _) => after.is_callers(key.1, tx))
  own_call and after.pegs.all_changes(before.pegs, (_, was, peg) => {
    was?.borrower == peg?.borrower or after.is_callers(was?.borrower else peg?.borrower else "", tx)
  })
}

fn answers_an_open_call(before: State, after: State) -> Bool {
  on_calls = after.phone_calls.all_changes(before.phone_calls, (key, _, call) => {
    before.is_open_call(key) and (call is none or call?.outcome == :declined)
  })

  on_calls and after.pegs.all_changes(before.pegs, (key, was, peg) => {
    if new_borrower(was, peg) is some(id) {
      return before.is_open_call((key.0, id, Kind.winter.name))
    }

    holder = peg?.holder else return true
    was?.holder == holder or before.is_open_call((key.0, holder, Kind.permanent.name))
  })
}

fn those_waiting_can_be_rung(before: State, after: State) -> Bool {
  after.contacts.all_changes(before.contacts, (id, _, _) => after.is_reachable_if_waiting(id))
    and after.tickets.all_changes(before.tickets, (id, _, _) => after.is_reachable_if_waiting(id))
}

fn State.is_reachable_if_waiting(self, card_id: Str) -> Bool {
  not @tickets.has(card_id) or access.has_number(self, card_id)
}

fn State.is_open_call(self, key: (Int, Text, Text)) -> Bool {
  @phone_calls.get(key)?.outcome is some(:no_answer | :thinking)
}

fn State.is_callers(self, card_id: Str, tx: Tx) -> Bool {
  @cards.get(card_id)?.account_id == tx.user_id
}
