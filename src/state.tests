// These tests break each rule in rules.stet on purpose. The mutations never do, so nothing else
// would notice if a rule were weakened or removed.

// Aino is resting on peg 1, and Eero is leaving peg 2. Pia and then Olli are waiting.
// Each account's id is the same as its card's.
fn sample_book() -> State {
  reply_by = time.date(Moment.epoch())
  var book = State { season: Season { year: 2026, is_first: false, reply_by, message: "" } }
  for id in ["aino", "eero", "pia", "olli"] {
    book.cards.insert(id, Card { name: "Someone", account_id: id })
  }

  book.pegs.insert((2026, 1), Peg { holder: "aino", choice: :rest })
  book.pegs.insert((2026, 2), Peg { holder: "eero", choice: :leave })
  book.tickets.insert("pia", Ticket { applied_on: reply_by, serial: "1" })
  book.tickets.insert("olli", Ticket { applied_on: reply_by, serial: "2" })
  book
}

// Returns the name of the first rule that this edit breaks, or "".
fn broken_by(user_id: Str, make_edit: fn(edit State)) -> Text {
  before = sample_book()
  role = if user_id == "secretary" { Role.secretary.rank() } else { 0 }
  var after = copy before, tx = saved_state.fake_tx(user_id, Moment.epoch(), role)
  make_edit(edit after)
  saved_state.run_rules(before, after, edit tx)
  if tx.broken_rule is some(rule) { "{rule.text()}" } else { "" }
}

test "only the secretary can set someone else's name" {
  expect broken_by(each("aino", "secretary"), book => book.names.put("aino", "Aino")) == ""
  expect broken_by("eero", book => book.names.put("aino", "Aino")).contains("else's name")
}

test "only the secretary can change someone else's card" {
  contact = Private("aino", Contact { phone: "1", email: none, note: "" })
  expect broken_by(each("aino", "secretary"), book => book.contacts.put("aino", contact)) == ""
  expect broken_by("eero", book => book.contacts.put("aino", contact)).contains("else's card")
  stolen = Card { name: "Mal", account_id: "mal" }
  expect broken_by("mal", book => book.cards.put("aino", stolen)).contains("else's card")
}

test "only the member or the secretary can make a member's choice" {
  leaving = Peg { holder: "aino", choice: :leave }
  expect broken_by(each("aino", "secretary"), book => book.pegs.put((2026, 1), leaving)) == ""
  expect broken_by("eero", book => book.pegs.put((2026, 1), leaving)).contains("member's choice")
}

test "a member only loses their peg by choosing to leave" {
  expect broken_by("secretary", book => book.pegs.remove((2026, 2))) == ""
  expect broken_by("secretary", book => book.pegs.remove((2026, 1))).contains("only loses")
  expect broken_by("secretary", book => book.pegs.put((2026, 1), Peg {})).contains("only loses")
}

test "people on the list never change places" {
  first = Ticket { applied_on: time.date(Moment.epoch()), serial: "0" }
  expect broken_by(each("olli", "secretary"), book => book.tickets.put("olli", first))
    .contains("change places")
}

test "only the secretary can take someone else off the list" {
  expect broken_by(each("pia", "secretary"), book => book.tickets.remove("pia")) == ""
  expect broken_by("olli", book => book.tickets.remove("pia")).contains("take them off")
}
