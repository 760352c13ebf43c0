import test_tabs { css, open_tab }
import server/scenarios { wait }
import ./account { joined }
import ./club { Club, club_with_a_resting_member, club_with_an_empty_peg, details_for }
import ./contacts { Details }
import ./inbox { Inbox }
import ./main { play }
import ./renewals
import ./offers
import ./cards

with scenarios, test_tabs

test "the wall shows each peg's use to everyone, and names only to those who use the hut" {
  play(() => {
    var club = Club(7, ["Aino", "Eero", "Ilta", "Jussi", "Kaisa"])
    club.choose("Aino", :rest)
    club.choose("Eero", :rest)
    club.choose("Ilta", :renew)
    club.choose("Jussi", :leave)
    club.add_waiting(["Pia", "Olli"])
    club.ring("Pia", :permanent, :declined)
    club.accept("Pia", :winter)

    insider = joined(each("aino", "pia")).open_tab("/hut")
    expect insider.is_visible("7 pegs in 2026–27. 2 people are waiting now.")
    expect insider.texts(css(".legend span"))
      == ["Swimming: 1", "On loan: 1", "Resting: 1", "Free for good: 3", "No answer yet: 1"]
    expect insider.texts(css(".wall strong")) == ["Pia", "Eero", "Ilta", "Jussi", "Kaisa"]
    expect insider.texts(css(".wall small"))[..6]
      == ["On loan from Aino", "Resting", "Swimming", "Leaving", "No answer yet", "Free for good"]
    expect insider.count(css("svg.use-free")) == 3 and not insider.is_visible("Add a peg")

    outsider = joined(each("olli", "stranger")).open_tab("/hut")
    expect outsider.count(css(".wall strong")) == 0
    expect outsider.texts(css(".wall small"))[0] == "On loan"
  })
}

test "the secretary adds a peg, and can only take down a free one" {
  play(() => {
    club = club_with_a_resting_member()
    tab = club.secretary.open_tab("/hut")
    tab.click("Add a peg")
    expect club.card("Pia").wait?.offer?.kind == :permanent
    tab.click("Take down peg 3")
    tab.click("Take it down")
    expect tab.texts(css(".plate")) == ["1", "2"]
    expect club.take_down(each(1, 2)) fails e
      and e.message == "Someone has that peg, so it has to stay."
  })
}

test "an empty peg stays up if a leaver is moved there before the secretary confirms" {
  play(() => {
    var club = club_with_an_empty_peg(), inbox = Inbox()
    _ = club.send_letters()
    code = inbox.codes().get("olli") else never
    club.choose("Olli", :leave)
    tab = club.secretary.open_tab("/hut")
    tab.click("Take down peg 5")
    club.move("Olli", 5)
    wait(5s)
    tab.click("Take it down")
    expect club.wall() == ["Maija", "", "Riitta", "Seppo", "Olli"]
    expect tab.has_text(css("body"), "Peg 5 has changed hands, so nothing was taken down.")
    link = open_tab("/letter#{code}", browser: "olli")
    link.click("Renew")
    expect link.is_visible("Peg 5 is renewed for 2026–27.")
  })
}

test "a leaver's peg stays up if two are swapped meanwhile, and can then be taken down on purpose" {
  play(() => {
    club = club_with_an_empty_peg()
    for name in ["Olli", "Riitta"] { club.choose(name, :leave) }
    tab = club.secretary.open_tab("/hut")
    tab.click("Take down peg 2")
    club.move("Olli", 3)
    wait(each(0s, 5s))
    tab.click("Take it down")
    expect club.wall() == ["Maija", "Riitta", "Olli", "Seppo", ""]
    tab.click("Take down peg 2")
    tab.click("Take it down")
    expect club.secretary.send(Server.cards.former()).map(row => row.name) == ["Riitta"]
    expect tab.texts(css(".plate")) == ["1", "3", "4", "5"] and club.card("Olli").place?.peg == 3
  })
}

test "two leavers who have the same name aren't taken for each other" {
  play(() => {
    club = club_with_an_empty_peg()
    for name in ["Olli", "Riitta"] { club.choose(name, :leave) }
    club.rewrite("Riitta", saved => Details { ..saved, name: "Olli" })
    tab = club.secretary.open_tab("/hut")
    tab.click("Take down peg 2")
    club.move("Olli", 3)
    tab.click("Take it down")
    expect tab.has_text(css("body"), "Peg 2 has changed hands") and club.wall().size == 5
  })
}

test "a leaver's peg stays up until its borrower has gone" {
  play(() => {
    club = club_with_a_resting_member()
    club.accept("Pia", :winter)
    club.choose("Aino", :leave)
    expect club.take_down(1) fails e and e.message == "Someone has that peg, so it has to stay."
    expect club.secretary.send(Server.renewals.add_member(details_for("Mal"))) fails e
      and e.message.starts_with("Every peg is taken.")
    club.secretary.send(Server.offers.hand_back(club.id("Pia"), 2026))
    club.take_down(1)
  })
}

test "the largest hut takes no more pegs, and carries them all into the next season" {
  set_time_limit(2m)
  play(() => {
    club = Club(500, ["Aino"])
    expect club.secretary.send(Server.hut.add_peg(2026)) fails e
      and e.message == "A hut has from 1 to 500 pegs."
    club.open_next_season()
    pegs = club.secretary.send(Server.hut.in_season(2027)).pegs
    expect pegs.size == 500 and pegs.count(peg => peg.use is :free) == 499
  })
}

test "the last peg stays up" {
  play(() => {
    expect Club(1, []).take_down(1) fails e and e.message == "A hut has from 1 to 500 pegs."
  })
}

test "only the secretary can look back at an earlier winter" {
  play(() => {
    var club = club_with_a_resting_member()
    club.accept("Pia", :winter)
    club.go_to_may()
    club.open_next_season()
    tab = club.secretary.open_tab("/hut")
    expect tab.texts(css(".wall strong")) == ["Aino", "Eero"]
    tab.click("Other winters")
    tab.click("2026–27")
    expect tab.texts(css(".wall strong")) == ["Pia", "Eero"] and not tab.is_visible("Add a peg")
    expect joined("aino").send(Server.hut.in_season(2026)) fails e and e.kind is :not_found
    expect club.secretary.send(Server.hut.add_peg(2026)) fails e and e.kind is :invalid
  })
}
