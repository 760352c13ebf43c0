// A permanent offer is held once the secretary has rung about it.
import calls { Seen }
import tasks
import server/scenarios
import ./account { joined }
import ./club { Club, club_of_three, day }
import ./main { play }
import ./waiting { Stake }
import ./offers

with scenarios

const held = "This peg is held for someone who has been rung about it, so the answer can't change."

// Maija and Olli have left, Aino is thinking, and Eero has taken Maija's peg.
fn club_with_one_held_peg() -> Club {
  club = club_of_three(leavers: ["Maija", "Olli"])
  club.ring("Aino", :permanent, :thinking)
  club.accept("Eero", :permanent)
  club
}

test "a leaver can't take back a peg that's held, whoever enters their answer" {
  play(() => {
    club = club_with_one_held_peg()
    expect club.card("Eero").place?.peg == 1
    caller = if each(true, false) { joined("olli") } else { copy club.secretary }
    expect caller.send(club.choosing("Olli", each(:renew, :rest, :undecided))) fails e
      and e.message == held
    club.accept("Aino", :permanent)
    expect club.card("Aino").place?.peg == 2
  })
}

test "a hold ends with a no, a passing over or a withdrawal" {
  play(() => {
    club = club_with_one_held_peg()
    match each("no", "passed over", "withdrawal") {
      "no" => club.ring("Aino", :permanent, :declined)
      "passed over" => club.ring("Aino", :permanent, :passed_over)
      else => withdraw(club, "Aino")
    }

    expect club.due(:permanent) == ["Pia"]
    club.choose("Olli", :renew)
    expect club.card("Olli").place?.peg == 2
    expect club.due(:permanent).is_empty() and club.due(:winter).is_empty()
  })
}

fn withdraw(club: Club, name: Str) {
  stake = Stake { applied_on: day("2024-10-01") }
  club.secretary.send(Server.waiting.withdraw(club.id(name), Seen.of(stake)))
}

test "a hold doesn't come back with someone who withdrew" {
  play(() => {
    var club = Club(1, ["Maija"])
    club.add_waiting(["Aino"])
    club.choose("Maija", :leave)
    club.ring("Aino", :permanent, :thinking)
    withdraw(club, "Aino")
    joined("aino").send(Server.waiting.apply("040 1"))
    expect club.due(:permanent) == ["Aino"]
    club.choose("Maija", :renew)
  })
}

test "one of two leavers can stay while only one offer is held" {
  play(() => {
    club = club_of_three(leavers: ["Maija", "Olli"])
    club.ring("Aino", :permanent, each(:no_answer, :thinking))
    club.choose("Olli", :renew)
    expect club.due(:permanent) == ["Aino"]
    expect club.choose("Maija", :renew) fails e and e.message == held
  })
}

test "of a leaver's renewal and the first call about their peg, exactly one is saved" {
  play(() => {
    club = club_of_three(leavers: ["Maija"])
    ringing = Server.offers.record_call(club.offer("Aino", :permanent), :thinking)
    var racers = [club.choosing("Maija", :renew), ringing]
    if each(false, true) { racers.reverse() }
    simulate(only: [], () => {
      statuses = tasks.map_index(2, i => club.secretary.post_call(racers[i]).status())
      expect statuses.sorted() == [200, 400]
      has_stayed = club.card("Maija").place?.choice == :renew
      expect has_stayed == club.due(:permanent).is_empty()
    })
  })
}

test "nobody accepts a permanent place until those ahead have been rung" {
  play(() => {
    (club, eero) = (club_of_three(leavers: ["Maija", "Olli"]), joined("eero"))
    club.ring("Eero", :permanent, :thinking)
    accepting = Server.offers.accept(club.offer("Eero", :permanent))
    expect club.secretary.send(accepting) fails e
      and e.message == "Ring Aino first. They're ahead, and are due a permanent place too."
    expect eero.send(accepting) fails e
      and e.message == "Please wait for the secretary, who has to ring someone ahead of you first."
    club.ring("Aino", :permanent, :no_answer)
    eero.send(accepting)
    expect club.card("Eero").place?.peg == 1
  })
}

test "a winter isn't held" {
  play(() => {
    club = club_of_three()
    club.choose("Riitta", :rest)
    club.ring("Aino", :winter, :thinking)
    club.choose("Riitta", :renew)
    expect club.due(:winter).is_empty()
  })
}
