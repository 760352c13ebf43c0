import test_tabs { css }
import server/scenarios
import ./account { joined }
import ./club { Club, day }
import ./main { play }

with scenarios

test "someone applies, sees where they stand, and leaves the list" with test_tabs {
  play(() => {
    var club = Club(1, ["Aino"])
    club.add_waiting(["Pia", "Olli"])
    tab = joined("sanna").open_tab("/")
    tab.type("Your phone number", " ")
    tab.click("Join the waiting list")
    expect club.line() == ["Pia", "Olli"]
    tab.type("Your phone number", "+358 40 555 0101")
    tab.click("Join the waiting list")
    joined("timo").send(Server.waiting.apply("040 1"))
    tab.reload()
    expect tab.texts(css(".stats dd"))[..2] == ["No. 3 of 4", "Mar 1, 2027"]
    expect tab.count(css(".queue .ahead")) == 2 and tab.count(css(".queue span")) == 4
    tab.click("Leave the waiting list")
    tab.click("Leave the list")
    expect club.line() == ["Pia", "Olli", "timo"]
  })
}

test "the list goes by the day of applying, and then by the order of entry" {
  play(() => {
    var club = Club(1, [])
    club.add_waiting(["Timo", "Olli"], since: "2025-01-01")
    club.add_waiting(["Pia"], since: "2021-06-30")
    club.add_waiting(["Anu"], since: "2027-03-01")
    expect club.add_waiting(["Sanna"], since: "2027-03-02") fails e
      and e.message == "That day hasn't come yet."
    expect club.line() == ["Pia", "Timo", "Olli", "Anu"]
  })
}

test "someone who comes back starts at the end, and nobody is listed twice or as a member" {
  play(() => {
    var club = Club(1, ["Aino"])
    club.add_waiting(["Pia", "Olli"])
    pia = joined("pia")
    expect pia.send(Server.waiting.apply("040 1")) fails e and e.message.contains("already on")
    expect joined("aino").send(Server.waiting.apply("040 1")) fails e
      and e.message == "A member can't join the waiting list."

    stake = Stake { applied_on: day("2024-10-01") }
    leaving = Server.waiting.withdraw(club.id("Pia"), Seen.of(stake))
    expect joined("olli").send(leaving) fails e and e.kind is :not_found
    pia.send(leaving)
    pia.send(Server.waiting.apply("040 1"))
    expect pia.send(leaving) fails e and e.code == "changed_elsewhere"
    expect club.line() == ["Olli", "Pia"]
  })
}
