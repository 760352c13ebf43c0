// These tests break each rule in rules.stet on purpose. The mutations never do, so nothing else
// would notice if a rule were weakened or removed.

// Aino is resting on peg 1, Eero is leaving peg 2, and Ilta has lent peg 3 to Timo. Pia is due the
// permanent place, and Olli has been rung about the winter. Each account's id is the same as its
// card's.
fn sample_book() -> State {
  reply_by = time.date(Moment.epoch())
  var book = State { season: Season { year: 2026, is_first: false, reply_by, message: "" } }
  for id in ["aino", "eero", "ilta", "pia", "olli", "timo"] {
    book.cards.insert(id, Card { name: "Someone", account_id: id })
    book.contacts.insert(id, Private(id, Contact { phone: "040 1", email: none, note: "" }))
  }

  book.pegs.insert((2025, 1), Peg {})
  book.pegs.insert((2026, 1), Peg { holder: "aino", choice: :rest })
  book.pegs.insert((2026, 2), Peg { holder: "eero", choice: :leave })
  book.tickets.insert("pia", Ticket { applied_on: reply_by, serial: "1" })
  book.tickets.insert("olli", Ticket { applied_on: reply_by, serial: "2" })
  book.tickets.insert("timo", Ticket { applied_on: reply_by, serial: "3" })
  book.pegs.insert((2026, 3), Peg { holder: "ilta", choice: :rest })
  force_loan(edit book, 3, "timo")
  book.phone_calls.insert((2026, "olli", "winter"), call_ending(:thinking))
  book
}

fn call_ending(outcome: Outcome) -> PhoneCall {
  PhoneCall { outcome, tries: 1, at: Moment.epoch() }
}

// Lends a peg without any of the mutations' checks.
fn force_loan(edit book: State, number: Int, borrower: Str) {
  peg = book.pegs.get((2026, number)) else never
  book.pegs.put((2026, number), Peg { ..peg, borrower, was_lent: true })
  book.loans.put((borrower, 2026), Loan { peg: number })
  if not peg.was_lent and peg.holder is some(member) {
    force_receipt(edit book, member, number, :lent)
  }
}

fn force_answer(edit book: State, number: Int, peg: Peg) {
  book.pegs.put((book.year(), number), peg)
  force_receipt(edit book, peg.holder else never, number, :answered(peg.choice))
}

fn force_receipt(edit book: State, card_id: Str, number: Int, news: News) {
  receipt = Receipt { peg: (book.year(), number), news, written_at: now }
  book.receipts.insert((card_id, "{book.receipts.size()}"), receipt)
}

fn force_gift(edit book: State, number: Int, holder: Str) {
  if book.pegs.get((2026, number))?.holder is some(leaver) { book.end_links(leaver) }
  book.pegs.put((2026, number), Peg { holder })
  book.tickets.remove(holder)
}

// Returns the name of the first rule that this edit breaks, or "".
fn broken_by(user_id: Str, make_edit: fn(edit State)) -> Text {
  broken_in(sample_book(), user_id, make_edit)
}

// The day in Finland is then 2028-03-01.
const now = time.parse("2028-03-01T09:00:00Z") else never

fn broken_in(before: State, user_id: Str, make_edit: fn(edit State), at: Moment = now) -> Text {
  role = if user_id == "secretary" { Role.secretary.rank() } else { 0 }
  var after = copy before, tx = saved_state.fake_tx(user_id, at, role)
  make_edit(edit after)
  saved_state.run_rules(before, after, edit tx)
  if tx.broken_rule is some(rule) { "{rule.text()}" } else { "" }
}

test "only the secretary can set someone else's name" {
  expect broken_by(each("aino", "secretary"), book => book.names.put("aino", "Aino")) == ""
  expect broken_by("eero", book => book.names.put("aino", "Aino")).contains("else's name")
}

test "only the secretary can change someone else's card" {
  contact = Private("aino", Contact { phone: "1", email: none, note: "" })
  expect broken_by(each("aino", "secretary"), book => book.contacts.put("aino", contact)) == ""
  expect broken_by("eero", book => book.contacts.put("aino", contact)).contains("else's card")
  stolen = Card { name: "Mal", account_id: "mal" }
  expect broken_by("mal", book => book.cards.put("aino", stolen)).contains("else's card")
}

test "only the secretary can tick or untick a card" {
  var book = sample_book()
  (id, is_ticked) = each(("pia", true), ("pia", false), ("sanna", true))
  card = Card { name: "Someone", account_id: id, borrowed_before: is_ticked }
  if not is_ticked { book.cards.put(id, Card { ..card, borrowed_before: true }) }
  expect broken_in(book, id, after => after.cards.put(id, card)).contains("tick or untick")
}

test "a tick changes nothing else in the book" {
  other_change = each("none", "season", "withdrawal", "loan", "no")
  broken = broken_by("secretary", book => {
    _ = book.cards.update("olli", card => { card.borrowed_before = true })
    match other_change {
      "season" => open_season(edit book, 2027)
      "withdrawal" => book.tickets.remove("olli")
      "loan" => force_loan(edit book, 1, "olli")
      "no" => book.phone_calls.put((2026, "olli", "winter"), call_ending(:declined))
      else => {}
    }
  })

  expect broken
    == if other_change == "none" { "" } else { "a tick changes nothing else in the book" }
}

test "a card that has no account can't go to one without its address" {
  var book = sample_book()
  book.cards.put("aino", Card { name: "Aino" })
  book.contacts.put("aino", Private("aino", Contact {
    phone: "1",
    email: Email.read("aino@example.com"),
    note: "",
  }))

  taken = Card { name: "Aino", account_id: "mal" }
  expect broken_in(book, each("mal", "secretary"), after => after.cards.put("aino", taken))
    .contains("only goes to the account")
}

test "only the member or the secretary can make a member's choice" {
  leaving = Peg { holder: "aino", choice: :leave }
  expect broken_by(each("aino", "secretary"), book => force_answer(edit book, 1, leaving)) == ""
  expect broken_by("eero", book => book.pegs.put((2026, 1), leaving)).contains("member's choice")
}

test "only the secretary can add a peg or take one down" {
  expect broken_by("secretary", book => book.pegs.put((2026, 4), Peg {})) == ""
  expect broken_by("pia", book => book.pegs.put((2026, 4), Peg {})).contains("member's choice")
  expect broken_by("eero", book => book.pegs.remove((2026, 2))).contains("member's choice")
}

test "a member only loses their peg by choosing to leave" {
  taken_down = broken_by("secretary", book => {
    book.pegs.remove((2026, 2))
    book.end_links("eero")
  })

  expect taken_down == ""
  expect broken_by("secretary", book => book.pegs.remove((2026, 1))).contains("only loses")
  expect broken_by("secretary", book => book.pegs.put((2026, 1), Peg {})).contains("only loses")
}

// Swaps two pegs without any of the mutation's checks.
fn force_move(edit book: State, from: PegKey, to: PegKey) {
  (own, other) = (book.pegs.get(from) else never, book.pegs.get(to) else never)
  book.pegs.put(from, Peg {})
  book.pegs.put(to, own)
  book.pegs.put(from, other)
}

test "only the secretary moves a member" {
  var book = sample_book()
  book.pegs.insert((2026, 4), Peg {})
  from = (2026, each(1, 2))
  to = (2026, each(3, 4))
  expect broken_in(book, "secretary", after => force_move(edit after, from, to)) == ""
  expect broken_in(
    book,
    each("aino", "eero", "ilta", ""),
    after => force_move(edit after, from, to),
  ) == "only the secretary moves a member"
}

test "a move takes along all that's on both pegs, and changes nothing else" {
  slip = each("answer", "order", "borrower", "lent", "member", "no peg", "links", "mail", "list")
  broken = broken_by("secretary", book => {
    force_move(edit book, (2026, 1), (2026, 3))
    ilta = book.pegs.get((2026, 1)) else never
    match slip {
      "answer" => force_answer(edit book, 1, Peg { ..ilta, choice: :leave })
      "order" => book.pegs.put((2026, 1), Peg { ..ilta, chosen_at: now })
      "borrower" => book.pegs.put((2026, 1), Peg { ..ilta, borrower: none })
      "lent" => book.pegs.put((2026, 1), Peg { holder: "ilta", choice: :rest })
      "member" => book.pegs.put((2026, 1), Peg {})
      "no peg" => book.pegs.remove((2026, 1))
      "links" => book.end_links("ilta")
      "mail" => force_receipt(edit book, "ilta", 1, :lent)
      else => book.tickets.remove("pia")
    }
  })

  expect broken == "a member only loses their peg by choosing to leave"
}

test "a move stays among this season's pegs" {
  expect broken_by("secretary", book => force_move(edit book, (2026, 1), (2025, 1)))
    .contains("rewritten")
  broken = broken_by("secretary", book => {
    book.pegs.insert((2026, 4), Peg {})
    force_move(edit book, (2026, 1), (2026, 4))
  })

  expect broken.contains("only loses")
}

test "people on the list never change places" {
  first = Ticket { applied_on: time.date(Moment.epoch()), serial: "0" }
  expect broken_by(each("olli", "secretary"), book => book.tickets.put("olli", first))
    .contains("change places")
}

test "only the secretary can take someone else off the list" {
  expect broken_by(each("pia", "secretary"), book => book.tickets.remove("pia")) == ""
  expect broken_by("olli", book => book.tickets.remove("pia")).contains("take them off")
}

test "a lent peg can't be taken back that season" {
  taken_back = Peg { holder: "ilta", choice: each(:renew, :rest) }
  expect broken_by("secretary", book => book.pegs.put((2026, 3), taken_back)).contains("taken back")
}

test "only a resting member's free peg is lent" {
  expect broken_by("secretary", book => force_loan(edit book, each(2, 3), "olli"))
    .contains("free peg")
}

test "borrowing changes nobody's position" {
  broken = broken_by("secretary", book => {
    force_loan(edit book, 1, "olli")
    book.tickets.remove(each("olli", "pia"))
  })

  expect broken.contains("nobody's position")
}

test "the past is never rewritten" {
  expect broken_by("secretary", book => book.loans.remove(("timo", 2026))).contains("rewritten")
  expect broken_by("secretary", book => book.pegs.remove((2025, 1))).contains("rewritten")
  year = each(2025, 2027)
  expect broken_by("secretary", book => book.pegs.put((year, 9), Peg {})).contains("rewritten")
  expect broken_by("secretary", book => book.loans.put(("pia", year), Loan { peg: 1 }))
    .contains("rewritten")
  no = call_ending(:declined)
  expect broken_by("secretary", book => book.phone_calls.put((year, "pia", "winter"), no))
    .contains("rewritten")
}

test "a place only goes to someone whose turn it is" {
  expect broken_by("secretary", book => force_loan(edit book, 1, "pia")).contains("whose turn")
  expect broken_by("secretary", book => force_gift(edit book, 2, "pia")) == ""
  key = (2026, each(2, 4))
  expect broken_by("secretary", book => book.pegs.put(key, Peg { holder: "olli" }))
    .contains("whose turn")
}

test "a leaver can't take away a held offer" {
  var book = sample_book()
  staying = Peg { holder: "eero", choice: each(:renew, :rest, :undecided) }
  anyone = each("eero", "secretary")
  expect broken_in(book, anyone, after => force_answer(edit after, 2, staying)) == ""
  book.phone_calls.put((2026, "pia", "permanent"), call_ending(each(:no_answer, :thinking)))
  expect broken_in(book, anyone, after => after.pegs.put((2026, 2), staying)).contains("held offer")
  book.pegs.insert((2026, 4), Peg {})
  expect broken_in(book, anyone, after => force_answer(edit after, 2, staying)) == ""
}

test "nobody takes a permanent place past someone who hasn't been rung" {
  var book = sample_book()
  book.pegs.insert((2026, 4), Peg {})
  expect broken_in(book, "secretary", after => force_gift(edit after, 4, "olli"))
    .contains("hasn't been rung")
  book.phone_calls.put((2026, "pia", "permanent"), call_ending(each(:no_answer, :declined)))
  expect broken_in(book, "secretary", after => force_gift(edit after, 4, "olli")) == ""
}

test "a member is only copied in onto an empty peg, in the book's first season" {
  (is_first, number) = (each(true, false), each(2, 4, 5))
  var book = sample_book()
  book.season = Season { ..book.open_season(), is_first }
  book.pegs.insert((2026, 4), Peg {})
  broken = broken_in(book, "secretary", after => {
    after.cards.insert("jussi", Card { name: "Someone" })
    after.pegs.put((2026, number), Peg { holder: "jussi" })
  })

  expect if is_first and number == 4 { broken == "" } else { broken.contains("whose turn") }
}

test "each borrowed winter is counted" {
  broken = broken_by("secretary", book => {
    force_loan(edit book, 1, "olli")
    book.loans.remove(("olli", 2026))
  })

  expect broken.contains("is counted")
}

test "only a real loan is recorded" {
  loan = Loan { peg: each(1, 3, 9) }
  expect broken_by(each("olli", "secretary"), book => book.loans.put(("pia", 2026), loan))
    .contains("real loan")
  broken = broken_by("secretary", book => {
    force_loan(edit book, 1, "olli")
    book.loans.put(("pia", 2026), loan)
  })

  expect broken.contains("real loan")
  locked = Peg { holder: "aino", choice: :rest, was_lent: true }
  expect broken_by("secretary", book => book.pegs.put((2026, 1), locked)).contains("real loan")
}

test "a borrower keeps their winter when the member leaves" {
  leaving = Peg { holder: "ilta", choice: :leave, borrower: "timo", was_lent: true }
  ended = Peg { ..leaving, borrower: none }
  expect broken_by("ilta", book => force_answer(edit book, 3, leaving)) == ""
  expect broken_by("secretary", book => book.pegs.put((2026, 3), ended)).contains("their winter")

  var left = sample_book()
  left.pegs.put((2026, 3), leaving)
  expect broken_in(left, "timo", book => book.pegs.put((2026, 3), ended)) == ""
  expect broken_in(left, "secretary", book => book.pegs.remove((2026, 3))).contains("their winter")
  given = Peg { holder: each(none, some("pia")) }
  expect broken_in(left, "secretary", book => book.pegs.put((2026, 3), given))
    .contains("their winter")
}

test "only the secretary can answer an offer or end a loan for someone else" {
  expect broken_by(each("olli", "secretary"), book => force_loan(edit book, 1, "olli")) == ""
  expect broken_by("aino", book => force_loan(edit book, 1, "olli")).contains("answer an offer")
  ended = Peg { holder: "ilta", choice: :rest, was_lent: true }
  expect broken_by("timo", book => book.pegs.put((2026, 3), ended)) == ""
  expect broken_by("ilta", book => book.pegs.put((2026, 3), ended)).contains("end a loan")
  no = call_ending(:declined)
  expect broken_by("olli", book => book.phone_calls.put((2026, "pia", "permanent"), no))
    .contains("answer an offer")
}

test "a swimmer only answers once they've been rung" {
  var book = sample_book()
  book.phone_calls.remove((2026, "olli", "winter"))
  expect broken_in(book, "olli", after => force_loan(edit after, 1, "olli")).contains("been rung")
  expect broken_in(book, "pia", after => force_gift(edit after, 2, "pia")).contains("been rung")
  key = (2026, "pia", "permanent")
  call = call_ending(:thinking)
  expect broken_in(book, "pia", after => after.phone_calls.put(key, call)).contains("been rung")
  book.phone_calls.put(key, call)
  expect broken_in(book, "pia", after => force_gift(edit after, 2, "pia")) == ""
}

test "only the secretary can leave someone on the list with no number" (phone: Phone) {
  (id, user_id) = each(("pia", "pia"), ("pia", "secretary"), ("aino", "aino"))
  contact = Private(id, Contact { phone, email: none, note: "" })
  broken = broken_by(user_id, book => book.contacts.put(id, contact))
  is_refused = user_id == "pia" and not phone.bytes.any(c => c is '0'..='9')
  expect if is_refused { broken.contains("no number") } else { broken == "" }
}

test "only the secretary can undo a no" {
  key = (2026, "olli", "winter")
  expect broken_by("olli", book => book.phone_calls.put(key, call_ending(:declined))) == ""
  var book = sample_book()
  book.phone_calls.put(key, call_ending(each(:declined, :passed_over)))
  expect broken_in(book, "secretary", after => after.phone_calls.remove(key)) == ""
  expect broken_in(book, "olli", after => after.phone_calls.remove(key)).contains("undo a no")
}

test "a new season keeps every member's peg" {
  keeps_the_lender = each(false, true)
  broken = broken_by("secretary", book => {
    if edit book.season is some(season) { season.year = 2027 }
    book.pegs.put((2027, 1), Peg { holder: "aino" })
    book.pegs.put((2027, 3), Peg { holder: if keeps_the_lender { "ilta" } else { "timo" } })
  })

  expect broken == if keeps_the_lender { "" } else { "a new season keeps every member's peg" }
}

// Opens a season as it should be opened, if the year is right.
fn open_season(edit book: State, year: Int) {
  if edit book.season is some(season) { season.year = year }
  book.pegs.put((year, 1), Peg { holder: "aino" })
  book.pegs.put((year, 2), Peg {})
  book.pegs.put((year, 3), Peg { holder: "ilta" })
}

test "the change that opens a season can't rewrite the one that it ends" {
  broken = broken_by("secretary", book => {
    open_season(edit book, 2027)
    book.pegs.put((2026, 1), Peg { holder: "aino", choice: :renew })
  })

  expect broken.contains("rewritten")
}

test "a new season starts with no leavers, answers or loans" {
  (number, peg) = each(
    (2, Peg { holder: "eero" }),
    (2, Peg { holder: "pia" }),
    (1, Peg { holder: "aino", choice: :rest }),
    (3, Peg { holder: "ilta", choice: :rest, was_lent: true }),
  )

  broken = broken_by("secretary", book => {
    open_season(edit book, 2027)
    book.pegs.put((2027, number), peg)
  })

  expect broken.contains("no leavers")
}

test "seasons open one after another" {
  expect broken_by("secretary", book => open_season(edit book, 2027)) == ""
  expect broken_by("secretary", book => open_season(edit book, each(2024, 2028)))
    .contains("one after another")
  expect broken_by("secretary", book => { book.season = none }).contains("one after another")
  reopened = Season { ..sample_book().open_season(), is_first: true, year: each(2026, 2027) }
  expect broken_by("secretary", book => { book.season = reopened }).contains("one after another")
}

test "no season opens before the year that it starts in" {
  (year, is_first) = (each(2028, 2029), each(true, false))
  season = Season { ..sample_book().open_season(), year, is_first }
  before = State { season: if is_first { none } else { Season { ..season, year: year - 1 } } }
  expect broken_in(before, "secretary", book => { book.season = season })
    == if year == 2028 { "" } else { "seasons open one after another" }
}

test "no new season ends a loan before 1 May" {
  (moment, is_early) = each(
    ("2027-01-01T00:00:00+02:00", true),
    ("2027-04-30T23:59:59+03:00", true),
    ("2027-05-01T00:00:00+03:00", false),
    ("2028-01-09T00:00:00+02:00", false),
  )

  var book = sample_book()
  is_handed_back = each(false, true)
  if is_handed_back {
    book.pegs.put((2026, 3), Peg { holder: "ilta", choice: :rest, was_lent: true })
  }

  at = time.parse(moment) else never
  expect broken_in(book, "secretary", after => open_season(edit after, 2027), at: at)
    == if is_early and not is_handed_back { "no new season ends a loan before 1 May" } else { "" }
}

test "only the secretary can change the season" {
  season = Season { ..sample_book().open_season(), message: "The hut is closed." }
  expect broken_by("secretary", book => { book.season = season }) == ""
  expect broken_by("aino", book => { book.season = season }).contains("change the season")
}

// Returns the rule that's broken if Sanna, who has a card, joins the list with this ticket.
fn broken_by_joining(
  take book: State,
  user_id: Str,
  day: Str,
  serial: Str = "4",
  phone: Phone = "040 1",
) -> Text {
  book.cards.insert("sanna", Card { name: "Someone", account_id: "sanna" })
  book.contacts.insert("sanna", Private("sanna", Contact { phone, email: none, note: "" }))
  ticket = Ticket { applied_on: time.Date.parse(day) else never, serial }
  broken_in(book, user_id, after => after.tickets.insert("sanna", ticket))
}

test "only the secretary can date someone ahead of the list's end" {
  anyone = each("sanna", "secretary")
  expect broken_by_joining(sample_book(), anyone, "2028-03-01") == ""
  expect broken_by_joining(sample_book(), anyone, "2028-03-02").contains("date someone")
  earlier = each("1969-12-31", "2028-02-29")
  expect broken_by_joining(sample_book(), "secretary", earlier) == ""
  expect broken_by_joining(sample_book(), "sanna", earlier).contains("date someone")
}

test "the list's end is after today if the clock has been set back" {
  var book = sample_book()
  book.tickets.put("timo", Ticket { applied_on: time.date(now + 48h), serial: "3" })
  anyone = each("sanna", "secretary")
  expect broken_by_joining(copy book, anyone, "2028-03-03") == ""
  expect broken_by_joining(book, anyone, each("2028-03-01", "2028-03-04")).contains("date someone")
}

test "only the secretary can put someone on the list with no number" {
  expect broken_by_joining(sample_book(), "secretary", "2028-03-01", phone: "") == ""
  expect broken_by_joining(sample_book(), "sanna", "2028-03-01", phone: "-").contains("no number")
}

test "nobody joins the list with a hold" {
  var book = sample_book()
  book.phone_calls.put((2026, "sanna", "permanent"), call_ending(:thinking))
  expect broken_by_joining(book, "secretary", "2028-03-01").contains("with a hold")
}

test "a day's applicants are in the order of entry" {
  expect broken_by_joining(sample_book(), "secretary", "1970-01-01", serial: each("0", "3"))
    .contains("order of entry")
}

test "nobody is dropped from the list along with some other change" {
  no = call_ending(:passed_over)
  other_change = each("season", "no", "answer", "withdrawal")
  broken = broken_by("secretary", book => {
    book.tickets.remove(each("timo", "pia"))
    match other_change {
      "season" => open_season(edit book, 2027)
      "no" => book.phone_calls.put((2026, "pia", "permanent"), no)
      "answer" => book.pegs.put((2026, 1), Peg { holder: "aino", choice: :renew })
      else => book.tickets.remove("olli")
    }
  })

  expect broken.contains("only comes off")
}

test "borrowers are on the list, and members aren't" {
  expect broken_by("timo", book => book.tickets.remove("timo")).contains("borrowers are")
  withdrawn = broken_by("timo", book => {
    book.tickets.remove("timo")
    book.pegs.put((2026, 3), Peg { holder: "ilta", choice: :rest, was_lent: true })
  })

  expect withdrawn == ""
  expect broken_by("secretary", book => book.pegs.put((2026, 2), Peg { holder: "pia" }))
    .contains("members aren't")
  last = Ticket { applied_on: time.date(now), serial: "4" }
  expect broken_by("aino", book => book.tickets.insert("aino", last)).contains("members aren't")
}

test "cards are never removed" {
  expect broken_by("secretary", book => book.cards.remove("aino")).contains("never removed")
}

test "nobody can have two pegs in a season" {
  book = sample_book()
  taken = each("aino", "timo")
  as_member = Peg { holder: taken }
  as_borrower = Peg { holder: "sanna", choice: :rest, borrower: taken, was_lent: true }
  expect book.pegs.has_conflict((2026, 4), each(as_member, as_borrower))
  expect not book.pegs.has_conflict((2027, 4), as_member)
}

fn letter_to(card_id: Str) -> Letter {
  Letter { card_id, year: 2026, round: 0, serial: "1", written_at: now, day: day_of(now) }
}

// Aino hasn't answered, and the code in her link is "a".
fn book_with_a_letter() -> State {
  var book = sample_book()
  book.pegs.put((2026, 1), Peg { holder: "aino" })
  book.letters.put(letter_key("a"), letter_to("aino"))
  book
}

test "only the secretary writes a letter, and only to a member who hasn't answered" {
  (book, good) = (book_with_a_letter(), letter_to("aino"))
  expect broken_in(book, "secretary", after => after.letters.put("b", good)) == ""
  (user_id, bad) = each(
    ("aino", good),
    ("secretary", letter_to("eero")),
    ("secretary", letter_to("pia")),
    ("secretary", Letter { ..good, year: 2027 }),
    ("secretary", Letter { ..good, round: 1 }),
  )
  expect broken_in(book, user_id, after => after.letters.put("b", bad)).contains("writes a letter")
}

test "a link never changes hands or comes back" {
  var book = book_with_a_letter()
  book.end_links("aino")
  (key, letter) = (letter_key("a"), letter_to("aino"))
  change = each("delivery", "card", "year", "round", "removal", "round back")
  broken = broken_in(book, "secretary", after => match change {
    "delivery" => after.letters.put(key, Letter { ..letter, delivery: :sent })
    "card" => after.letters.put(key, letter_to("eero"))
    "year" => after.letters.put(key, Letter { ..letter, year: 2027 })
    "round" => after.letters.put(key, Letter { ..letter, round: 1 })
    "removal" => after.letters.remove(key)
    else => after.link_rounds.remove("aino")
  })

  expect broken
    == if change == "delivery" { "" } else { "a link never changes hands or comes back" }
}

test "links die with the peg or the address" {
  (change, are_ended) = (each("address", "take down", "gift"), each(false, true))
  moved = Contact { phone: "040 1", email: Email.read("eero@example.com"), note: "" }
  broken = broken_by("secretary", book => {
    match change {
      "address" => book.contacts.put("eero", Private("eero", moved))
      "take down" => book.pegs.remove((2026, 2))
      else => force_gift(edit book, 2, "pia")
    }

    book.link_rounds.put("eero", if are_ended { 1 } else { 0 })
  })

  expect broken == if are_ended { "" } else { "links die with the peg or the address" }
}

test "only the secretary can cancel the links of someone who keeps their peg" {
  expect broken_by("secretary", book => book.end_links("aino")) == ""
  expect broken_by(each("aino", "eero", ""), book => book.end_links("aino")).contains("can cancel")
}

test "a link only changes its member's answer, even if the secretary is signed in" {
  book = book_with_a_letter()
  expect broken_in(book, each("", "eero", "secretary"), after => answer_by_link(edit after, "a"))
    == ""
  also = each(
    "another peg",
    "name",
    "card",
    "contact",
    "list",
    "call",
    "season",
    "letter",
    "links",
    "receipt",
  )
  broken = broken_in(book, "secretary", after => {
    after.use_link("a")
    match also {
      "another peg" => after.pegs.put((2026, 2), Peg { holder: "eero", choice: :renew })
      "name" => after.names.put("aino", "Aina")
      "card" => after.cards.put("aino", Card { name: "Aina", account_id: "aino" })
      "contact" =>
        after.contacts.put("aino", Private("aino", Contact { phone: "2", email: none, note: "" }))
      "list" => after.tickets.remove("pia")
      "call" => after.phone_calls.remove((2026, "olli", "winter"))
      "season" => after.season = after.season.map(it => Season { ..it, message: "Hei" })
      "letter" => after.letters.put("b", letter_to("aino"))
      "links" => after.end_links("aino")
      else => force_receipt(edit after, "eero", 2, :lent)
    }
  })

  expect broken.contains("a link only changes")
}

test "a dead or made-up link changes nothing, and nor does one that was used earlier" {
  var book = book_with_a_letter()
  expect broken_in(book, "", after => answer_by_link(edit after, "b")).contains("member's choice")
  book.use_link("a")
  expect broken_in(book, "", after => after.pegs.put((2026, 1), Peg {
    holder: "aino",
    choice: :leave,
  })).contains("member's choice")

  if each(false, true) { book.end_links("aino") } else { open_season(edit book, 2027) }
  expect broken_in(book, "", after => answer_by_link(edit after, "a"))
    .contains("only while it works")
}

fn answer_by_link(edit book: State, code: Str) {
  force_answer(edit book, 1, Peg { holder: "aino", choice: :renew })
  book.use_link(code)
}

test "a changed answer or a first loan gets a receipt" {
  broken = broken_by("secretary", book => {
    if each(false, true) {
      force_loan(edit book, 1, "olli")
    } else {
      force_answer(edit book, 1, Peg { holder: "aino" })
    }

    book.receipts.remove(("aino", "1"))
  })

  expect broken.contains("gets a receipt")
}

test "a receipt has the news of its member's own peg" {
  (card_id, number, news) = each(
    ("eero", 1, News.answered(:renew)),
    ("aino", 1, News.answered(:leave)),
    ("ilta", 3, News.lent),
  )
  broken = broken_by("secretary", book => {
    force_answer(edit book, 1, Peg { holder: "aino", choice: :renew })
    force_receipt(edit book, card_id, number, news)
  })

  expect broken.contains("own peg")
}

test "a waiting receipt keeps the last number of a peg that's lost, and is edited in no other way" {
  var book = sample_book()
  key = ("eero", "9")
  waiting = Receipt { peg: (2026, 4), news: :lent, written_at: now }
  book.receipts.insert(key, waiting)
  is_lost = each(false, true)
  edited = each(
    Receipt { ..waiting, last_number: 2 },
    Receipt { ..waiting, last_number: 4 },
    Receipt { ..waiting, last_number: 2, news: :answered(:leave) },
    waiting,
  )

  broken = broken_in(book, "secretary", after => {
    if is_lost { force_gift(edit after, 2, "pia") }
    after.receipts.put(key, edited)
  })

  right = Receipt { ..waiting, last_number: if is_lost { 2 } else { none } }
  expect if edited == right { broken == "" } else { broken.contains("last number") }
}
