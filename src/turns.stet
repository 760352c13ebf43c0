// Whose turn it is. This is the club's whole rule for sharing out places, on plain values.

pub type Kind = permanent | winter

pub data FreePlaces { permanent: Size, winter: Size }

// Someone on the waiting list. They stop wanting a kind of place, for one season, by turning it
// down.
pub data Candidate { wants_permanent: Bool, wants_winter: Bool, has_borrowed: Bool }

// Returns what each person in `line` should be offered. The first of them has waited longest.
pub fn share_out(line: [Candidate], free: FreePlaces) -> List<Kind?> {
  claim result.size == line.size

  // A permanent place depends only on how many of those ahead want one, and not on any borrowing.
  claim every i in 0..line.size {
    (result[i] == some(:permanent))
      == (line[i].wants_permanent and line[..i].count(it => it.wants_permanent) < free.permanent)
  }

  // Whoever misses out on one does so to people who have waited longer, and they take every place.
  claim every missed in 0..line.size {
    if line[missed].wants_permanent and result[missed] != some(:permanent) {
      result.count(it => it == some(:permanent)) == free.permanent
        and every later in missed..line.size { result[later] != some(:permanent) }
    }
  }

  // No place is promised twice.
  claim result.count(it => it == some(:permanent)) <= free.permanent
  claim result.count(it => it == some(:winter)) <= free.winter

  // A winter only goes to someone who wants one, and none is left over while anyone does.
  claim every i in 0..line.size {
    if result[i] == some(:winter) { line[i].wants_winter }
  }

  claim every i in 0..line.size {
    if line[i].wants_winter and result[i] is none {
      result.count(it => it == some(:winter)) == free.winter
    }
  }

  // Whoever misses out on a winter does so to a first-timer, or to an equal who has waited longer.
  claim every lucky in 0..line.size {
    every missed in 0..line.size {
      if result[lucky] == some(:winter) and result[missed] is none and line[missed].wants_winter {
        if line[lucky].has_borrowed == line[missed].has_borrowed {
          lucky < missed
        } else {
          line[missed].has_borrowed
        }
      }
    }
  }

  var offers = offer_permanent_places(line, free.permanent)
  left = offer_winters(edit offers, line, free.winter, has_borrowed: false)
  _ = offer_winters(edit offers, line, left, has_borrowed: true)
  offers
}

fn offer_permanent_places(line: [Candidate], places: Size) -> List<Kind?> {
  claim result.size == line.size
  claim every i in 0..line.size {
    result[i]
      == if line[i].wants_permanent and line[..i].count(it => it.wants_permanent) < places {
        some(Kind.permanent)
      } else {
        none
      }
  }

  claim result.count(it => it == some(:permanent)) <= places
  claim result.count(it => it == some(:winter)) == 0

  var offers = List<Kind?>(), left = places
  for at, person in line {
    invariant offers.size == at and offers.count(it => it == some(:winter)) == 0
    invariant left == places - offers.count(it => it == some(:permanent))
    invariant left == max(0, places - line[..at].count(it => it.wants_permanent))
    invariant every i in 0..at {
      offers[i]
        == if line[i].wants_permanent and line[..i].count(it => it.wants_permanent) < places {
          some(Kind.permanent)
        } else {
          none
        }
    }

    if left > 0 and person.wants_permanent {
      offers.push(:permanent)
      left -= 1
    } else {
      offers.push(none)
    }
  }

  offers
}

// Goes down the line, offering winters to either the first-timers or the past borrowers. Returns
// how many of the places are left.
fn offer_winters(
  edit offers: List<Kind?>,
  line: [Candidate],
  places: Size,
  has_borrowed: Bool,
) -> Size {
  require offers.size == line.size
  spec was = old offers
  claim offers.size == line.size
  claim offers.count(it => it == some(:permanent)) == was.count(it => it == some(:permanent))
  claim offers.count(it => it == some(:winter)) + result
    == was.count(it => it == some(:winter)) + places
  claim is_offered_in_order(was, offers, line, has_borrowed, line.size, result)
  claim result <= places and (if places == 0 { offers == was })

  var left = places
  for at, person in line {
    invariant offers.size == line.size and left <= places and (if places == 0 { offers == was })
    invariant offers.count(it => it == some(:permanent)) == was.count(it => it == some(:permanent))
    invariant offers.count(it => it == some(:winter)) + left
      == was.count(it => it == some(:winter)) + places
    invariant is_offered_in_order(was, offers, line, has_borrowed, at, left)

    if left > 0
        and offers[at] is none
        and person.wants_winter
        and person.has_borrowed == has_borrowed {
      offers[at] = :winter
      left -= 1
    }
  }

  left
}

// Among the first `done` people, only those of the right sort have gained an offer, and one of them
// was only missed if the places had run out.
spec fn is_offered_in_order(
  was: [Kind?],
  offers: [Kind?],
  line: [Candidate],
  has_borrowed: Bool,
  done: Int,
  left: Int,
) -> Bool {
  was.size == line.size and offers.size == line.size and every i in 0..line.size {
    is_eligible =
      i < done and was[i] is none and line[i].wants_winter and line[i].has_borrowed == has_borrowed
    (offers[i] == was[i] or (is_eligible and offers[i] == some(:winter)))
      and (if is_eligible and offers[i] is none {
        left == 0 and every later in i..line.size { offers[later] == was[later] }
      })
  }
}
