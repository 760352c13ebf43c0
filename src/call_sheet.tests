import calls { Edit }
import test_tabs { BrowserTab, css }
import server/scenarios { wait }
import ./account { joined }
import ./cards
import ./club { Club, club_of_three, club_with_a_resting_member }
import ./contacts { Details }
import ./main { play }

with scenarios, test_tabs

// Returns the names that are due a permanent place, and those that are due a winter.
fn names_due(tab: BrowserTab) -> (Text, Text) {
  (
    tab.texts(css(".tint-permanent .name")).join(" "),
    tab.texts(css(".tint-winter .name")).join(" "),
  )
}

test "the secretary rings down the sheet, which follows each answer" {
  play(() => {
    var club = Club(6, ["Aino", "Eero", "Ilta", "Jussi", "Kaisa", "Lauri"])
    club.add_waiting(["Pia", "Olli", "Sanna", "Timo"])
    for name in ["Aino", "Eero"] { club.choose(name, :rest) }
    club.choose("Ilta", :leave)
    tab = club.secretary.open_tab("/calls")
    expect tab.texts(css(".stats dd")) == ["1", "2", "3"]
    expect tab.texts(css(".silent div a")) == ["Jussi", "Kaisa", "Lauri"]
    expect names_due(tab) == ("Pia", "Olli Sanna")

    tab.click("Olli says yes")
    tab.click("Record the yes")
    tab.click("Pia says no")
    expect names_due(tab) == ("Olli", "Pia")
    expect tab.texts(css(".stats dd")) == ["1", "1", "3"]
    expect tab.texts(css(".reason")) == [
      "No. 2 · waiting since Oct 1, 2024 · borrowed 1 winter",
      "No. 1 · waiting since Oct 1, 2024 · never borrowed",
    ]
    expect tab.texts(css(".refusals small")) == ["Said no: a permanent place"]

    tab.click("Undo Pia's no to a permanent place")
    expect names_due(tab) == ("Pia", "Sanna")
  })
}

test "a first-timer is rung about a winter before a past borrower who has waited longer" {
  play(() => {
    var club = Club(2, ["Aino", "Eero"])
    club.add_waiting(["Pia", "Olli"])
    club.choose("Aino", :rest)
    club.accept("Pia", :winter)
    club.go_to_may()
    club.open_next_season()
    for name in ["Aino", "Eero"] { club.choose(name, :rest) }
    tab = club.secretary.open_tab("/calls")
    expect tab.is_visible("Winter 2027–28. Ring each list from the top.")
    expect names_due(tab) == ("", "Olli Pia")
  })
}

test "missed calls are counted, and a place that nobody wants is shown as spare" {
  play(() => {
    tab = club_with_a_resting_member().secretary.open_tab("/calls")
    for answer in ["Wants to think it over", "Didn't pick up"] {
      tab.click("Other answers from Pia")
      tab.click(answer)
    }

    expect tab.has_text(css(".call .status"), "No answer · call 2")
    tab.click("Other answers from Pia")
    tab.click("Can't be reached, so pass over")
    for name in ["Olli", "Sanna"] { tab.click("{name} says no") }
    expect tab.texts(css(".empty"))
      == ["None is free just now.", "There's nobody left to ring for 1 place."]
  })
}

test "the secretary is told if the member took the peg back during the call" {
  play(() => {
    club = club_with_a_resting_member()
    tab = club.secretary.open_tab("/calls")
    tab.click("Pia says yes")
    tab.set_network(:late_request(2s))
    tab.click("Record the yes")
    club.choose("Aino", :renew)
    wait(5s)
    expect tab.has_text(css("body"), "That place has just gone.")
    expect club.card("Aino").place?.was_lent == false
  })
}

test "a yes is recorded once, whatever the network does" {
  play(() => {
    club = club_with_a_resting_member()
    club.choose("Eero", :rest)
    tab = club.secretary.open_tab("/calls")
    tab.click("Pia says yes")
    tab.set_network(each(:lost_request(1), :lost_reply(1), :repeat(5s)))
    tab.click("Record the yes")
    wait(45s)
    expect names_due(tab) == ("", "Olli") and not tab.has_text(css("body"), "already been answered")
  })
}

test "the sheet has each person's own number, and says when answers are overdue" {
  play(() => {
    club = club_with_a_resting_member()
    saved = club.card("Pia").details
    change = Edit.of(saved, Details { ..saved, phone: "050 777", note: "Works nights" })
    _ = club.secretary.send(Server.cards.update(club.id("Pia"), change))
    wait(24h)
    tab = club.secretary.open_tab("/calls")
    expect tab.texts(css(".phone")) == ["050 777", "040 123 4567"]
    expect tab.attribute(css(".call .phone"), "href") == "tel:050777"
    expect tab.is_visible("Works nights") and tab.texts(css(".silent small")) == ["Peg 2"]
    expect tab.is_visible("Answers are due by Mar 2, 2027.")
    tab.close()
    wait(24h)
    expect club.secretary.open_tab("/calls").is_visible("Answers were due on Mar 2, 2027.")
  })
}

test "the last call's line stays inside its card on a phone" {
  play(() => {
    club = club_with_a_resting_member()
    club.ring("Pia", :winter, :thinking)
    tab = club.secretary.open_tab("/calls")
    tab.resize(each(320, 390), 800)
    expect not tab.overflows_horizontally(css(".call"))
  })
}

test "the secretary records the answers of members to chase, and is warned before a Leave" {
  play(() => {
    club = club_of_three()
    tab = club.secretary.open_tab("/calls")
    tab.click("Riitta renews")
    expect tab.is_visible("Riitta: renewed.")
    tab.click("Olli leaves")
    expect tab.is_visible("Give up peg 2 for good?")
    tab.click("Cancel")
    expect tab.texts(css(".silent div a")) == ["Maija", "Olli"]
    tab.click("Olli leaves")
    tab.click("Give it up")
    tab.click("Maija rests")
    expect tab.count(css(".silent")) == 0
    expect ["Maija", "Olli", "Riitta"].map(name => club.card(name).place?.choice else never)
      == [:rest, :leave, :renew]
  })
}

test "a member's own answer isn't replaced by one of the secretary's that was on its way" {
  play(() => {
    (club, olli) = (club_of_three(), joined("olli"))
    tab = club.secretary.open_tab("/calls")
    tab.click("Olli leaves")
    tab.set_network(:late_request(2s))
    tab.click("Give it up")
    olli.send(club.choosing("Olli", :renew))
    wait(5s)
    expect tab.has_text(css("body"), "changed")
    expect club.card("Olli").place?.choice == :renew
  })
}
