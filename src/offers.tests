import tasks
import server/scenarios { kill, move_clock, start }
import ./account { joined }
import ./club { Club, club_with_a_resting_member }
import ./main { play }
import ./peg { Choice }
import ./turns { Kind }
import ./hut

with scenarios

test "a borrower keeps their position, and the member can't have the peg back, even after a restart" {
  play(() => {
    club = club_with_a_resting_member()
    club.accept("Pia", :winter)
    kill()
    start([])
    expect club.line() == ["Pia", "Olli", "Sanna"]
    expect club.card("Aino").place?.borrower == "Pia"
    expect club.choose("Aino", each(:renew, :undecided)) fails e
      and e.message.starts_with("A borrower has already accepted")
  })
}

test "neither leaving nor the borrower's going lets a member take a lent peg back" {
  play(() => {
    club = club_with_a_resting_member()
    club.accept("Pia", :winter)
    club.choose("Aino", :leave)
    expect club.accept("Pia", :permanent) fails _
    expect club.choose("Aino", :renew) fails e and e.message.starts_with("A borrower has")
    club.choose("Aino", :rest)
    joined("pia").send(Server.offers.hand_back(club.id("Pia"), 2026))
    expect club.choose("Aino", :renew) fails e and e.message.starts_with("A borrower has")
    expect club.accept("Pia", :winter) fails e and e.message.contains("already been answered")
    club.accept("Olli", :winter)
  })
}

test "when a member and a borrower act together, exactly one of them gets the peg" {
  play(() => {
    (club, aino, pia) = (club_with_a_resting_member(), joined("aino"), joined("pia"))
    club.ring("Pia", :winter, :thinking)
    var racers = [
      (aino, club.choosing("Aino", :renew)),
      (pia, Server.offers.accept(club.offer("Pia", :winter))),
    ]
    if each(false, true) { racers.reverse() }
    simulate(only: [], () => {
      replies = tasks.map_index(2, i => racers[i].0.post_call(racers[i].1))
      expect replies.count(reply => reply.status() == 200) == 1
      place = club.card("Aino").place else never
      refusal = if place.choice is :renew { "has just gone" } else { "has already accepted" }
      expect replies.any(reply => reply.contains(refusal))
      expect (place.choice is :renew) != (place.borrower == "Pia")
    })
  })
}

// Nobody signs up here, so that each run is short and many more orders are tried.
test "of three calls for one peg at the same moment, exactly one is accepted" {
  play(() => {
    var club = Club(1, ["Aino"])
    club.add_waiting(["Pia"])
    kind = each(Kind.winter, Kind.permanent)
    club.choose("Aino", if kind is :winter { :rest } else { :leave })
    accepting = Server.offers.accept(club.offer("Pia", kind))
    racers = [copy accepting, club.choosing("Aino", :renew), accepting]
    simulate(only: [], () => {
      statuses = tasks.map_index(3, i => club.secretary.post_call(racers[i]).status())
      expect statuses.sorted() == [200, 400, 400]
      peg = club.secretary.send(Server.hut.in_season(none)).pegs[0]
      expect (peg.borrower else peg.holder) == if statuses[1] == 200 { "Aino" } else { "Pia" }
    })
  })
}

test "an acceptance takes one peg, even if the server crashes or its disk fails" {
  play(() => {
    club = club_with_a_resting_member()
    club.choose("Eero", :rest)
    same_call = club.secretary.with_header("idempotency-key", "pia-accepts")
    accepting = Server.offers.accept(club.offer("Pia", :winter))
    _ = simulate(() => same_call.post_call(accepting))
    same_call.send(accepting)
    expect club.card("Aino").place?.borrower == "Pia" and club.card("Eero").place?.was_lent == false
  })
}

test "a borrower is still first for a permanent place, and their peg is then lent again" {
  play(() => {
    club = club_with_a_resting_member()
    club.accept("Pia", :winter)
    club.choose("Eero", :leave)
    expect club.accept("Olli", :permanent) fails e and e.message.contains("someone else's turn")
    club.accept("Pia", :permanent)
    expect club.card("Pia").place?.peg == 2 and club.card("Eero").place is none
    club.accept("Olli", :winter)
    expect club.card("Aino").place?.borrower == "Olli" and club.line() == ["Olli", "Sanna"]
  })
}

test "an offer moves on after a no, but not after an unanswered call" {
  play(() => {
    club = club_with_a_resting_member()
    club.ring("Pia", :winter, each(:no_answer, :thinking))
    expect club.accept("Olli", :winter) fails e and e.kind is :invalid
    club.ring("Pia", :winter, each(:declined, :passed_over))
    club.accept("Olli", :winter)
    expect club.line() == ["Pia", "Olli", "Sanna"]
  })
}

test "someone answers only their own offer, and only once the secretary has rung" {
  play(() => {
    (club, pia, olli) = (club_with_a_resting_member(), joined("pia"), joined("olli"))
    offer = club.offer("Pia", :winter)
    answering = each(Server.offers.accept(offer), Server.offers.decline(offer))
    expect pia.send(answering) fails e and e.kind is :forbidden
    club.ring("Pia", :winter, :no_answer)
    expect olli.send(answering) fails e and e.kind is :not_found
    pia.send(answering)
  })
}

test "the peg that has rested longest is lent first" {
  play(() => {
    club = club_with_a_resting_member()
    club.choose("Eero", :rest)
    club.choose("Aino", :renew)
    club.choose("Aino", :rest)
    club.accept("Pia", :winter)
    expect club.card("Eero").place?.borrower == "Pia"
  })
}

// The store's time stands still through the shorter step, so both answers come at the same moment.
test "the peg that was offered first goes first, even if the clock has been set back since" {
  play(() => {
    var club = Club(2, ["Aino", "Eero"])
    club.add_waiting(["Pia"])
    (choice, kind) = each((Choice.rest, Kind.winter), (Choice.leave, Kind.permanent))
    club.choose("Eero", choice)
    move_clock(each(-30s, -1h))
    club.choose("Aino", choice)
    club.accept("Pia", kind)
    club.choose("Aino", :renew)
    expect club.card("Aino").place?.choice == :renew
  })
}
