// Undoing a no or a passing over puts the person's call back as it was just before.
import calls { Seen }
import test_tabs { css }
import server/scenarios { kill, start, wait }
import ./account { joined }
import ./call_sheet { LastCall }
import ./club { Club, club_with_an_empty_peg, day }
import ./main { play }
import ./offers
import ./peg { Choice }
import ./turns { Kind }
import ./waiting { Stake }

with scenarios

// Olli's is the only place that's free, and Aino is due it.
fn club_where_olli_answers(choice: Choice, waiting: [Str] = ["Aino"]) -> Club {
  var club = club_with_an_empty_peg()
  club.take_down(5)
  club.add_waiting(waiting)
  club.choose("Olli", choice)
  club
}

// Everyone who is due a place, and their last call about it.
fn calls_due(club: Club) -> List<(Text, LastCall?)> {
  club.secretary.send(Server.call_sheet.current()).due.map(call => (call.name, call.last))
}

fn undo(club: Club, kind: Kind) {
  club.secretary.send(Server.offers.undo_no(club.offer("Aino", kind)))
}

test "an undone no brings back the call before it, the hold and the right to answer"
    with test_tabs {
  play(() => {
    club = club_where_olli_answers(:leave, ["Aino", "Eero"])
    (call, status, no) = each(
      ("Wants to think it over", "Thinking it over", "Aino says no"),
      ("Didn't pick up", "No answer", "Can't be reached, so pass over"),
    )
    tab = club.secretary.open_tab("/calls")
    tab.click("Other answers from Aino")
    tab.click(call)
    wait(10m)
    if no != "Aino says no" { tab.click("Other answers from Aino") }
    tab.click(no)
    expect tab.texts(css(".call .name")) == ["Eero"]
    tab.click("Undo Aino's no to a permanent place")
    expect tab.texts(css(".call .name")) == ["Aino"]
    expect tab.texts(css(".call .status")) == ["{status} · call 1 · Mar 1, 2027, 9:00 AM"]
    expect club.choose("Olli", :renew) fails e and e.message.starts_with("This peg is held")

    aino = joined("aino").open_tab("/")
    aino.click("Accept")
    aino.click("Take the peg")
    expect aino.is_visible("Hei, Aino. Yours is peg 2.")
  })
}

test "a no that she entered herself is undone too, for either kind of place and after a restart" {
  play(() => {
    (choice, kind) = each((Choice.leave, Kind.permanent), (Choice.rest, Kind.winter))
    (club, aino) = (club_where_olli_answers(choice), joined("aino"))
    club.ring("Aino", kind, :no_answer)
    club.ring("Aino", kind, :thinking)
    before = calls_due(club)
    for _ in 0..2 {
      wait(10m)
      aino.send(Server.offers.decline(club.offer("Aino", kind)))
      kill()
      start([])
      undo(club, kind)
      expect calls_due(club) == before
    }

    aino.send(Server.offers.accept(club.offer("Aino", kind)))
  })
}

test "someone with no call before their no is back to not having been rung" {
  play(() => {
    club = club_where_olli_answers(:leave)
    club.ring("Aino", :permanent, each(:declined, :passed_over))
    undo(club, :permanent)
    expect calls_due(club) == [("Aino", none)]
    club.choose("Olli", :renew)
  })
}

test "someone who has withdrawn since has to be rung again about a permanent place, but not a winter" {
  play(() => {
    (choice, kind) = each((Choice.leave, Kind.permanent), (Choice.rest, Kind.winter))
    (club, aino) = (club_where_olli_answers(choice), joined("aino"))
    club.ring("Aino", kind, :thinking)
    before = calls_due(club)
    club.ring("Aino", kind, :declined)
    stake = Stake { applied_on: day("2024-10-01") }
    aino.send(Server.waiting.withdraw(club.id("Aino"), Seen.of(stake)))
    is_undone_first = each(false, true)
    if is_undone_first { undo(club, kind) }
    if each(false, true) {
      aino.send(Server.waiting.apply("040 1"))
    } else {
      club.secretary.send(Server.waiting.add_again(club.id("Aino")))
    }

    if not is_undone_first { undo(club, kind) }
    expect calls_due(club) == if kind is :winter { before } else { [("Aino", none)] }
    club.choose("Olli", :renew)
  })
}

test "an undo reverses nobody else's answer, but takes an offer from someone further down" {
  play(() => {
    club = club_where_olli_answers(:leave, ["Aino", "Eero"])
    club.ring("Aino", :permanent, :thinking)
    club.ring("Aino", :permanent, :declined)
    meanwhile = each("renews", "accepts", "thinks")
    match meanwhile {
      "renews" => club.choose("Olli", :renew)
      "accepts" => club.accept("Eero", :permanent)
      else => club.ring("Eero", :permanent, :thinking)
    }

    undo(club, :permanent)
    expect club.due(:permanent) == if meanwhile == "thinks" { ["Aino"] } else { [] }
    expect club.wall()[1] == if meanwhile == "accepts" { "Eero" } else { "Olli" }
  })
}
