// A permanent offer is held once the secretary has rung about it.
import calls { Seen }
import tasks
import test_tabs { css }
import server/scenarios { becomes_true, wait }
import ./account { joined }
import ./club { Club, club_of_three, day }
import ./main { play }
import ./waiting { Stake }
import ./offers

with scenarios

const held = "This peg is held for someone who has been rung about it, so the answer can't change."

// Maija and Olli have left, Aino is thinking, and Eero has taken Maija's peg.
fn club_with_one_held_peg() -> Club {
  club = club_of_three(leavers: ["Maija", "Olli"])
  club.ring("Aino", :permanent, :thinking)
  club.accept("Eero", :permanent)
  club
}

test "a leaver can't take back a peg that's held, whoever enters their answer" {
  play(() => {
    club = club_with_one_held_peg()
    expect club.card("Eero").place?.peg == 1
    caller = if each(true, false) { joined("olli") } else { copy club.secretary }
    expect caller.send(club.choosing("Olli", each(:renew, :rest, :undecided))) fails e
      and e.message == held
    club.accept("Aino", :permanent)
    expect club.card("Aino").place?.peg == 2
  })
}

test "a hold ends with a no, a passing over or a withdrawal" {
  play(() => {
    club = club_with_one_held_peg()
    match each("no", "passed over", "withdrawal") {
      "no" => club.ring("Aino", :permanent, :declined)
      "passed over" => club.ring("Aino", :permanent, :passed_over)
      else => withdraw(club, "Aino")
    }

    expect club.due(:permanent) == ["Pia"]
    club.choose("Olli", :renew)
    expect club.card("Olli").place?.peg == 2
    expect club.due(:permanent).is_empty() and club.due(:winter).is_empty()
  })
}

fn withdraw(club: Club, name: Str) {
  stake = Stake { applied_on: day("2024-10-01") }
  club.secretary.send(Server.waiting.withdraw(club.id(name), Seen.of(stake)))
}

test "a hold doesn't come back with someone who withdrew" {
  play(() => {
    var club = Club(1, ["Maija"])
    club.add_waiting(["Aino"])
    club.choose("Maija", :leave)
    club.ring("Aino", :permanent, :thinking)
    withdraw(club, "Aino")
    joined("aino").send(Server.waiting.apply("040 1"))
    expect club.due(:permanent) == ["Aino"]
    club.choose("Maija", :renew)
  })
}

test "opening a season ends every hold, even where the same person is still due the place" {
  play(() => {
    club = club_of_three(leavers: ["Maija"])
    club.ring("Aino", :permanent, :thinking)
    expect club.card("Aino").wait?.is_held == true
    club.open_next_season()
    expect club.due(:permanent) == ["Aino"] and club.card("Aino").wait?.is_held == false
    accepting = Server.offers.accept(club.offer("Aino", :permanent, year: 2027))
    expect joined("aino").send(accepting) fails e and e.kind is :forbidden
  })
}

test "someone who withdrew and came back needn't be rung again about a winter" {
  play(() => {
    var club = Club(1, ["Maija"])
    club.add_waiting(["Aino"])
    club.choose("Maija", :rest)
    club.ring("Aino", :winter, :thinking)
    (aino, stake) = (joined("aino"), Stake { applied_on: day("2024-10-01") })
    aino.send(Server.waiting.withdraw(club.id("Aino"), Seen.of(stake)))
    aino.send(Server.waiting.apply("040 1"))
    aino.send(Server.offers.accept(club.offer("Aino", :winter)))
    expect club.card("Maija").place?.borrower == "Aino"
  })
}

test "one of two leavers can stay while only one offer is held" {
  play(() => {
    club = club_of_three(leavers: ["Maija", "Olli"])
    club.ring("Aino", :permanent, each(:no_answer, :thinking))
    club.choose("Olli", :renew)
    expect club.due(:permanent) == ["Aino"]
    expect club.choose("Maija", :renew) fails e and e.message == held
  })
}

test "of a leaver's renewal and the first call about their peg, exactly one is saved" {
  play(() => {
    club = club_of_three(leavers: ["Maija"])
    ringing = Server.offers.record_call(club.offer("Aino", :permanent), :thinking)
    var racers = [club.choosing("Maija", :renew), ringing]
    if each(false, true) { racers.reverse() }
    simulate(only: [], () => {
      statuses = tasks.map_index(2, i => club.secretary.post_call(racers[i]).status())
      expect statuses.sorted() == [200, 400]
      has_stayed = club.card("Maija").place?.choice == :renew
      expect has_stayed == club.due(:permanent).is_empty()
    })
  })
}

test "nobody accepts a permanent place until those ahead have been rung" {
  play(() => {
    (club, eero) = (club_of_three(leavers: ["Maija", "Olli"]), joined("eero"))
    club.ring("Eero", :permanent, :thinking)
    accepting = Server.offers.accept(club.offer("Eero", :permanent))
    expect club.secretary.send(accepting) fails e
      and e.message == "Ring Aino first. They're ahead, and are due a permanent place too."
    expect eero.send(accepting) fails e
      and e.message == "Please wait for the secretary, who has to ring someone ahead of you first."
    club.ring("Aino", :permanent, :no_answer)
    eero.send(accepting)
    expect club.card("Eero").place?.peg == 1
  })
}

test "a winter isn't held" {
  play(() => {
    club = club_of_three()
    club.choose("Riitta", :rest)
    club.ring("Aino", :winter, :thinking)
    club.choose("Riitta", :renew)
    expect club.due(:winter).is_empty()
  })
}

// ## Through the page

test "a leaver is warned of the hold, and their page follows it and names nobody" with test_tabs {
  play(() => {
    club = club_of_three()
    own = joined("olli").open_tab("/")
    own.click("Leave the club")
    expect own.has_text(css("dialog"), "It can be held for the next in line")
    own.click("Give it up")
    tab = if each(true, false) { own } else { club.secretary.open_tab("/book/{club.id("Olli")}") }
    expect tab.has_text(css(".outcome"), "The answer can still change")

    club.ring("Aino", :permanent, :thinking)
    expect becomes_true(
      15s,
      () => tab.is_disabled("Renew") and tab.is_disabled("Rest for a winter"),
    )
    expect tab.texts(css(".outcome"))
      == ["Peg 2 is held for someone who has been rung about it, so the answer can't change now."]
    expect not tab.screen().contains("Aino")

    club.ring("Aino", :permanent, :declined)
    expect becomes_true(15s, () => tab.is_enabled("Renew"))
    tab.click("Renew")
    expect tab.is_visible("Peg 2 is renewed for 2026–27.")
  })
}

test "a leaver is told if the hold began while their answer was on its way" with test_tabs {
  play(() => {
    (club, tab) = (club_of_three(leavers: ["Olli"]), joined("olli").open_tab("/"))
    tab.set_network(:late_request(2s))
    tab.click(each("Renew", "Rest for a winter"))
    club.ring("Aino", :permanent, :thinking)
    wait(5s)
    expect tab.has_text(css("body"), held) and club.card("Olli").place?.choice == :leave
  })
}

test "an offer's page says whether it's held, and whom a yes waits for" with test_tabs {
  play(() => {
    club = club_of_three(leavers: ["Maija", "Olli"])
    club.ring("Eero", :permanent, :thinking)
    eero = joined("eero").open_tab("/")
    expect eero.has_text(css(".tint-permanent"), "This offer is held until it's answered")
    eero.click("Accept")
    eero.click("Take the peg")
    expect eero.has_text(css("body"), "Please wait for the secretary")
    expect not eero.screen().contains("Aino")

    secretary = club.secretary.open_tab("/book/{club.id("Aino")}")
    expect secretary.has_text(css(".tint-permanent"), "This offer isn't held until")
    secretary.visit("/calls")
    secretary.click("Eero says yes")
    secretary.click("Record the yes")
    expect secretary.has_text(css("body"), "Ring Aino first.")
  })
}

test "a leaver whose peg is lent isn't held by an offer of someone else's" with test_tabs {
  play(() => {
    club = club_of_three(leavers: ["Maija"])
    club.ring("Aino", :permanent, :thinking)
    club.choose("Riitta", :rest)
    club.accept("Eero", :winter)
    club.choose("Riitta", :leave)
    tab = joined("riitta").open_tab("/")
    expect tab.has_text(css(".outcome"), "the answer can still change to resting")
    tab.click("Rest for a winter")
    expect club.card("Riitta").place?.choice == :rest and club.due(:permanent) == ["Aino"]
  })
}
