const new = Candidate { wants_permanent: true, wants_winter: true, has_borrowed: false }
const old_hand = Candidate { ..new, has_borrowed: true }

// Writes each offer as P or W, and no offer as a dot.
fn offered(line: [Candidate], permanent: Size, winter: Size) -> Text {
  letters = share_out(line, FreePlaces { permanent, winter }).map(offer => match offer {
    some(:permanent) => "P"
    some(:winter) => "W"
    none => "."
  })

  letters.join("")
}

test "a past borrower is first for a permanent place, but last for a winter" {
  expect offered([old_hand, old_hand, new, new], 1, 1) == "P.W."
  expect offered([old_hand, old_hand, new, new], 0, 3) == "W.WW"
}

test "turning down one kind of place leaves someone in line for the other" {
  expect offered([Candidate { ..new, wants_permanent: false }, new, new], 1, 1) == "WP."
  expect offered([Candidate { ..new, wants_winter: false }, new], 0, 1) == ".W"
  expect offered([Candidate { ..new, wants_winter: false }, new], 1, 0) == "P."
}

test "there may be no places, no people, or more places than people" {
  expect offered([new], 0, 0) == "."
  expect offered([], 2, 2) == ""
  expect offered([new, old_hand], 1, 5) == "PW"
}
