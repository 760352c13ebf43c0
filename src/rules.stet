// The rules that every change has to follow, whichever mutation, job or sign-up makes it. If one is
// broken, nothing is saved. Those with a `proved require` are also proved for every mutation.
part of state

pub State is saved_state.Stored {
  keeps_members = true
  keeps_jobs = true
  staff_role = Role.secretary.rank()  // The lowest rank for an export that takes `Staff`.

  fn rules(before: State, after: State, edit tx: Tx) {
    // A new table won't compile until it's listed here, as a reminder to give it a rule.
    State {
      names: _,
      season: _,
      cards: _,
      contacts: _,
      pegs: _,
      tickets: _,
      loans: _,
      phone_calls: _,
    } = after

    if tx.role < Role.secretary.rank() { guard_own_business(before, after, edit tx) }

    kept_holders = tx.keeps_rule(
      "a member only loses their peg by choosing to leave",
      holders_stay(before, after),
    )
    proved require kept_holders

    kept_order = tx.keeps_rule("people on the list never change places", order_stays(before, after))
    proved require kept_order
  }
}

fn holders_stay(before: State, after: State) -> Bool {
  after.pegs.all_changes(before.pegs, (_, old_peg, new_peg) => {
    was = old_peg else return true
    was.holder is none or was.choice is :leave or new_peg?.holder == was.holder
  })
}

fn order_stays(before: State, after: State) -> Bool {
  after.tickets.all_changes(before.tickets, (_, was, ticket) => was is none or ticket is none)
}

// ## What only the secretary may do for someone else

fn guard_own_business(before: State, after: State, edit tx: Tx) {
  own_name = after.names.all_changes(before.names, (account_id, _, _) => account_id == tx.user_id)
  tx.guard_rule("only the secretary can set someone else's name", own_name)

  own_card = after.cards.all_changes(before.cards, (id, _, _) => after.is_callers(id, tx))
    and after.contacts.all_changes(before.contacts, (id, _, _) => after.is_callers(id, tx))
    and after.cards.all_old_rows(
      before.cards,
      card => card.account_id is none or card.account_id == tx.user_id,
    )
  tx.guard_rule("only the secretary can change someone else's card", own_card)

  own_choice = after.pegs.all_changes(before.pegs, (_, old_peg, new_peg) => {
    (some(was), some(peg)) = (old_peg, new_peg) else return false
    (peg.holder == was.holder and peg.choice == was.choice)
      or (peg.holder is some(id) and after.is_callers(id, tx))
  })

  tx.guard_rule("only the member or the secretary can make a member's choice", own_choice)

  own_ticket = after.tickets.all_changes(before.tickets, (id, _, _) => after.is_callers(id, tx))
  tx.guard_rule("only the secretary can put someone else on the list or take them off", own_ticket)
}

fn State.is_callers(self, card_id: Str, tx: Tx) -> Bool {
  @cards.get(card_id)?.account_id == tx.user_id
}
