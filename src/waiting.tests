import test_tabs { css }
import server/scenarios { becomes_true, move_clock }
import ./account { joined }
import ./club { Club, club_with_a_resting_member, day }
import ./main { play }
import ./cards

with scenarios

test "someone applies, sees where they stand, and leaves the list" with test_tabs {
  play(() => {
    var club = Club(1, ["Aino"])
    club.add_waiting(["Pia", "Olli"])
    tab = joined("sanna").open_tab("/")
    tab.type("Your phone number", " ")
    tab.click("Join the waiting list")
    expect club.line() == ["Pia", "Olli"]
    tab.type("Your phone number", "+358 40 555 0101")
    tab.click("Join the waiting list")
    joined("timo").send(Server.waiting.apply("040 1"))
    tab.reload()
    expect tab.texts(css(".stats dd"))[..2] == ["No. 3 of 4", "Mar 1, 2027"]
    expect tab.count(css(".queue .ahead")) == 2 and tab.count(css(".queue span")) == 4
    tab.click("Leave the waiting list")
    tab.click("Leave the list")
    expect club.line() == ["Pia", "Olli", "timo"]
  })
}

test "the list goes by the day of applying, and then by the order of entry" {
  play(() => {
    var club = Club(1, [])
    club.add_waiting(["Timo", "Olli"], since: "2025-01-01")
    club.add_waiting(["Pia"], since: "2021-06-30")
    club.add_waiting(["Anu"], since: "2027-03-01")
    expect club.add_waiting(["Sanna"], since: "2027-03-02") fails e
      and e.message == "That day hasn't come yet."
    expect club.line() == ["Pia", "Timo", "Olli", "Anu"]
  })
}

test "nobody gets ahead by applying after the server's clock has been set back" {
  play(() => {
    (club, pia, olli) = (Club(1, []), joined("pia"), joined("olli"))
    pia.send(Server.waiting.apply("040 1"))
    move_clock(-24h)
    olli.send(Server.waiting.apply("040 2"))
    expect club.line() == ["pia", "olli"]

    id = pia.send(Server.cards.mine())?.id else never
    pia.send(Server.waiting.withdraw(id, Seen.of(Stake { applied_on: day("2027-03-01") })))
    club.secretary.send(Server.waiting.add_again(id))
    expect club.line() == ["olli", "pia"]
  })
}

test "nobody gets ahead by ringing the secretary after the clock has been set back" with test_tabs {
  play(() => {
    club = Club(1, [])
    joined("pia").send(Server.waiting.apply("040 1"))
    move_clock(-48h)
    joined("olli").send(Server.waiting.apply("040 2"))
    tab = club.secretary.open_tab("/book?show=waiting")
    tab.click("Add an applicant")
    tab.type("Full name", "Sanna")
    tab.click("Add the card")
    expect club.line() == ["pia", "olli", "Sanna"]
  })
}

test "someone who comes back starts at the end, and nobody is listed twice or as a member" {
  play(() => {
    var club = Club(1, ["Aino"])
    club.add_waiting(["Pia", "Olli"])
    pia = joined("pia")
    expect pia.send(Server.waiting.apply("040 1")) fails e and e.message.contains("already on")
    expect joined("aino").send(Server.waiting.apply("040 1")) fails e
      and e.message == "A member can't join the waiting list."

    stake = Stake { applied_on: day("2024-10-01") }
    leaving = Server.waiting.withdraw(club.id("Pia"), Seen.of(stake))
    expect joined("olli").send(leaving) fails e and e.kind is :not_found
    pia.send(leaving)
    pia.send(Server.waiting.apply("040 1"))
    expect pia.send(leaving) fails e and e.code == "changed_elsewhere"
    expect club.line() == ["Olli", "Pia"]
  })
}

test "someone who has been rung accepts on their own page, and the member sees it" with test_tabs {
  play(() => {
    club = club_with_a_resting_member()
    (pia, aino) = (joined("pia").open_tab("/"), joined("aino").open_tab("/"))
    expect not pia.is_visible("Accept")
    club.ring("Pia", :winter, :no_answer)
    expect becomes_true(15s, () => pia.is_visible("An offer: a winter on loan"))
    pia.click("Accept")
    pia.click("Take the peg")
    expect pia.is_visible("Peg 1, on loan from Aino")
    expect pia.texts(css(".stats dd")) == ["No. 1 of 3", "Oct 1, 2024", "1"]
    expect becomes_true(15s, () => aino.is_disabled("Renew"))
    expect aino.is_visible("Pia has peg 1 for this winter. It comes back in 2027–28.")

    pia.click("Hand the winter back")
    pia.click("Hand it back")
    expect not pia.is_visible("Peg 1, on loan from Aino")
    expect pia.texts(css(".stats dd")) == ["No. 1 of 3", "Oct 1, 2024", "1"]
  })
}

test "someone turns an offer down on their own page, and keeps their position" with test_tabs {
  play(() => {
    club = club_with_a_resting_member()
    club.ring("Pia", :winter, :thinking)
    pia = joined("pia").open_tab("/")
    pia.click("Not this season")
    pia.click("Turn it down")
    expect pia.is_visible("No. 1 of 3") and not pia.is_visible("Accept")
    expect club.card("Olli").wait?.offer?.kind == :winter
  })
}

test "leaving the list hands a winter back, but not from a screen that didn't show it" {
  play(() => {
    (club, pia) = (club_with_a_resting_member(), joined("pia"))
    club.accept("Pia", :winter)
    var stake = Stake { applied_on: day("2024-10-01") }
    expect pia.send(Server.waiting.withdraw(club.id("Pia"), Seen.of(stake))) fails e
      and e.code == "changed_elsewhere"
    stake.is_borrowing = true
    pia.send(Server.waiting.withdraw(club.id("Pia"), Seen.of(stake)))
    club.accept("Olli", :winter)
  })
}
