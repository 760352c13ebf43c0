// The rules for moving a member to another peg. rules.stet applies them.
part of state

fn keep_the_moves(before: State, after: State, edit tx: Tx) {
  kept_secretarys = tx.keeps_rule(
    "only the secretary moves a member",
    tx.role >= Role.secretary.rank() or not is_a_move(before, after),
  )
  proved require kept_secretarys
}

// Whether this season's pegs trade numbers, each with all that's on it, and nothing else changes.
// Nobody then gains or loses a place or a loan, so the rules about those have nothing to judge. A
// change that does any more or any less isn't a move, and has to pass them.
fn is_a_move(before: State, after: State) -> Bool {
  // A new table won't compile until it's listed here too.
  State {
    names,
    season,
    cards,
    contacts,
    pegs,
    tickets,
    loans,
    phone_calls,
    letters,
    link_rounds,
    last_link_use,
    receipts,
  } = after

  season == before.season
    and last_link_use == before.last_link_use
    and names.all_changes(before.names, (_, _, _) => false)
    and cards.all_changes(before.cards, (_, _, _) => false)
    and contacts.all_changes(before.contacts, (_, _, _) => false)
    and tickets.all_changes(before.tickets, (_, _, _) => false)
    and loans.all_changes(before.loans, (_, _, _) => false)
    and phone_calls.all_changes(before.phone_calls, (_, _, _) => false)
    and letters.all_changes(before.letters, (_, _, _) => false)
    and link_rounds.all_changes(before.link_rounds, (_, _, _) => false)
    and receipts.all_changes(before.receipts, (_, _, _) => false)
    and not pegs.all_changes(before.pegs, (_, was, peg) => peg?.holder == was?.holder)
    and pegs.all_changes(before.pegs, (key, was, peg) => {
      key.0 == before.year()
        and was is not none
        and before.current_pegs()
          .any(((other, others)) => { peg == others and pegs.get(other) == was })
    })
}
