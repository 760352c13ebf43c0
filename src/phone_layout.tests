import test_tabs { css }
import server/scenarios
import ./account { joined }
import ./club { Club, club_of_four, club_of_three }
import ./inbox { Inbox }
import ./main { play }
import ./contacts

with scenarios, test_tabs

test "nothing spills out of its card on a small phone, on any screen of a busy book" {
  set_time_limit(2m)
  play(() => {
    club = club_of_three(leavers: ["Maija"])
    for name in ["Olli", "Riitta"] { club.choose(name, :rest) }
    club.accept("Eero", :winter)
    for name in ["Aino", "Eero"] { club.tick(name, true) }
    club.ring("Aino", :permanent, :thinking)
    club.ring("Pia", :winter, :no_answer)
    visits = ["aino", "eero", "maija"].map(name => (joined(name), Text("/")))
      + ["/calls", "/book", "/book?show=waiting", "/book/{club.id("Aino")}", "/hut", "/season"].map(
        address => (copy club.secretary, Text(address))
      )
    for (person, address) in visits {
      tab = person.open_tab(address)
      tab.resize(320, 800)
      expect not tab.overflows_horizontally(css("html, .card"))
      tab.close()
    }
  })
}

test "a link's page, the members to chase and the letters' dialog fit a small phone" {
  set_time_limit(2m)
  play(() => {
    var club = club_of_four(), inbox = Inbox()
    _ = club.send_letters()
    code = inbox.collect()[0].code()
    for address in [
      "/letter#{code}",
      "/letter#made-up",
      "/calls",
      "/book/{club.id("Maija")}",
      "/season",
    ] {
      tab = club.secretary.open_tab(address)
      tab.resize(320, 800)
      if address == "/season" { tab.click("Send the letters") }
      expect not tab.overflows_horizontally(css("html, .card, .banner hgroup, dialog[open]"))
      tab.close()
    }
  })
}

test "a move's dialog fits a small phone, even with long names" {
  set_time_limit(2m)
  play(() => {
    club = club_of_three()
    club.choose("Olli", :rest)
    club.accept("Aino", :winter)
    for name in ["Maija", "Olli", "Aino"] {
      club.rewrite(name, saved => contacts.Details { ..saved, name: name.repeat(12) })
    }

    tab = club.secretary.open_tab("/book/{club.id("Maija")}")
    tab.resize(320, 800)
    tab.type("Peg number", "2")
    tab.click("Move to another peg")
    expect tab.is_visible("Swap") and not tab.overflows_horizontally(css("dialog[open]"))
  })
}

test "the call sheet's three totals are in one row on a phone, even in the largest hut" {
  set_time_limit(2m)
  play(() => {
    tab = Club(500, ["Maija"]).secretary.open_tab("/calls")
    tab.resize(each(320, 390), 800)
    expect tab.texts(css(".stats dd")) == ["499", "0", "1"]
    [first, second, third] = tab.bounding_boxes(css(".stats dd")) else never
    expect first.y == second.y and second.y == third.y
    expect not tab.overflows_horizontally(css("html, .stats, .stats dt, .stats dd"))
  })
}
