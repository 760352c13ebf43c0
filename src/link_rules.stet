// The rules for letters, their links, and receipts. rules.stet applies them.
part of state

// ## Letters and links

fn keep_the_links(before: State, after: State, edit tx: Tx) {
  is_secretary = tx.role >= Role.secretary.rank()

  kept_written = tx.keeps_rule(
    "only the secretary writes a letter, and only to a member who hasn't answered",
    letters_go_to_silent_members(before, after, is_secretary),
  )
  proved require kept_written

  kept_dead =
    tx.keeps_rule("a link never changes hands or comes back", links_are_fixed(before, after))
  proved require kept_dead

  kept_ended =
    tx.keeps_rule("links die with the peg or the address", links_end_in_time(before, after))
  proved require kept_ended

  kept_alive = tx.keeps_rule(
    "only the secretary can cancel the links of someone who keeps their peg",
    is_secretary or only_leavers_lose_links(before, after),
  )
  proved require kept_alive

  kept_narrow = tx.keeps_rule(
    "a link only changes its member's answer, and only while it works",
    links_only_answer(before, after),
  )
  proved require kept_narrow

  // This is the harm that those rules are there to stop.
  if not tx.skips_proof {
    proved require every key: Text {
      if before.has_died(key) {
        after.has_died(key)
          and after.letters.row(key) is some(letter)
          and not after.is_working(letter)
      }
    }
  }
}

// Returns the letter by whose link this change is made, if there is one.
fn link_used(before: State, after: State) -> Letter? {
  if after.last_link_use == before.last_link_use { return none }
  before.letters.get(after.last_link_use.key)
}

// This holds whoever is signed in, even the secretary.
fn links_only_answer(before: State, after: State) -> Bool {
  if after.last_link_use == before.last_link_use { return true }
  letter = link_used(before, after) else return false

  // A new table won't compile until it's listed here too.
  State {
    names,
    season,
    cards,
    contacts,
    pegs,
    tickets,
    loans,
    phone_calls,
    letters,
    link_rounds,
    last_link_use: _,
    receipts,
  } = after

  is_their_answer = pegs.all_changes(before.pegs, (key, old_peg, new_peg) => {
    (some(was), some(peg)) = (old_peg, new_peg) else return false
    key.0 == letter.year
      and was.holder == letter.card_id
      and peg.holder == was.holder
      and peg.borrower == was.borrower
      and peg.was_lent == was.was_lent
  })

  before.is_working(letter)
    and is_their_answer
    and receipts.all_changes(
      before.receipts,
      (key, was, _) => was is none and key.0 == letter.card_id,
    )
    and season == before.season
    and names.all_changes(before.names, (_, _, _) => false)
    and cards.all_changes(before.cards, (_, _, _) => false)
    and contacts.all_changes(before.contacts, (_, _, _) => false)
    and tickets.all_changes(before.tickets, (_, _, _) => false)
    and loans.all_changes(before.loans, (_, _, _) => false)
    and phone_calls.all_changes(before.phone_calls, (_, _, _) => false)
    and letters.all_changes(before.letters, (_, _, _) => false)
    and link_rounds.all_changes(before.link_rounds, (_, _, _) => false)
}

fn letters_go_to_silent_members(before: State, after: State, is_secretary: Bool) -> Bool {
  after.letters.all_changes(before.letters, (_, was, new_letter) => {
    (none, some(letter)) = (was, new_letter) else return true
    is_secretary and after.is_working(letter) and before.is_silent(letter.card_id)
  })
}

pub fn State.is_silent(self, card_id: Str) -> Bool {
  @current_pegs().any(((_, peg)) => peg.holder == card_id and peg.choice is :undecided)
}

fn links_are_fixed(before: State, after: State) -> Bool {
  rounds_go_up = after.link_rounds.all_changes(before.link_rounds, (id, _, _) => {
    after.link_round(id) >= before.link_round(id)
  })

  rounds_go_up and after.letters.all_changes(before.letters, (_, old_letter, new_letter) => {
    was = old_letter else return true
    letter = new_letter else return false
    letter.card_id == was.card_id and letter.year == was.year and letter.round == was.round
  })
}

// A new season needs no rule here, since a letter has its year.
fn links_end_in_time(before: State, after: State) -> Bool {
  with_peg = is_a_move(before, after) or after.pegs.all_changes(before.pegs, (_, was, peg) => {
    id = was?.holder else return true
    peg?.holder == id or after.link_round(id) > before.link_round(id)
  })

  with_peg and after.contacts.all_changes(before.contacts, (id, was, contact) => {
    was is none
      or after.link_round(id) > before.link_round(id)
      or (contact is not none and access.keeps_address(before, after, id))
  })
}

fn only_leavers_lose_links(before: State, after: State) -> Bool {
  after.link_rounds.all_changes(before.link_rounds, (id, _, _) => {
    before.current_pegs()
      .any(((key, was)) => was.holder == id and after.pegs.get(key)?.holder != id)
  })
}

// A letter is written in the current season and round, so this is the only way for it to stop.
spec fn State.has_died(self, key: Text) -> Bool {
  @season is some(season)
    and @letters.row(key) is some(letter)
    and (letter.year < season.year or letter.round < (@link_rounds.row(letter.card_id) else 0))
}

// ## Receipts

fn keep_the_receipts(before: State, after: State, edit tx: Tx) {
  kept_told =
    tx.keeps_rule("a changed answer or a first loan gets a receipt", news_is_told(before, after))
  proved require kept_told

  kept_true = tx.keeps_rule(
    "a receipt has the news of its member's own peg",
    receipts_are_true(before, after),
  )
  proved require kept_true

  kept_number = tx.keeps_rule(
    "a waiting receipt keeps the last number of a peg that's lost",
    lost_pegs_leave_their_numbers(before, after),
  )
  proved require kept_number

  kept_unedited = tx.keeps_rule(
    "a receipt is only edited to give it that last number, once",
    receipts_only_gain_a_number(before, after),
  )
  proved require kept_unedited
}

// Returns what a change to a peg has to tell a member who keeps it.
fn news_of(old_peg: Peg?, new_peg: Peg?) -> News? {
  (some(was), some(peg)) = (old_peg, new_peg) else return none
  if peg.holder != was.holder { return none }
  if peg.choice != was.choice { return :answered(peg.choice) }
  if peg.was_lent and not was.was_lent { :lent } else { none }
}

fn news_is_told(before: State, after: State) -> Bool {
  after.pegs.all_changes(before.pegs, (_, was, peg) => {
    if was is none or news_of(was, peg) is none { return true }
    id = peg?.holder else return true
    after.receipts.count_under(id) > before.receipts.count_under(id)
  })
}

fn receipts_are_true(before: State, after: State) -> Bool {
  after.receipts.all_changes(before.receipts, (key, was, new_receipt) => {
    (none, some(receipt)) = (was, new_receipt) else return true
    peg = after.pegs.get(receipt.peg)
    peg?.holder == key.0
      and news_of(before.pegs.get(receipt.peg), peg) == receipt.news
      and receipt.last_number is none
  })
}

fn lost_pegs_leave_their_numbers(before: State, after: State) -> Bool {
  is_a_move(before, after) or after.pegs.all_changes(before.pegs, (key, was, peg) => {
    id = was?.holder else return true
    peg?.holder == id or after.receipts_have_last_numbers(id, key.0)
  })
}

fn State.receipts_have_last_numbers(self, card_id: Str, year: Int) -> Bool {
  claim result == every key: (Text, Text) {
    if key.0 == card_id and @receipts.row(key) is some(receipt) and receipt.peg.0 == year {
      receipt.last_number is not none
    }
  }

  waiting = @receipts.all().under(card_id).to_list()
  waiting.all(((_, receipt)) => receipt.peg.0 != year or receipt.last_number is not none)
}

fn receipts_only_gain_a_number(before: State, after: State) -> Bool {
  after.receipts.all_changes(before.receipts, (key, old_receipt, new_receipt) => {
    (some(was), some(receipt)) = (old_receipt, new_receipt) else return true
    lost = (was.peg.0, receipt.last_number else return false)
    was == Receipt { ..receipt, last_number: none }
      and before.pegs.get(lost)?.holder == key.0
      and after.pegs.get(lost)?.holder != key.0
  })
}
