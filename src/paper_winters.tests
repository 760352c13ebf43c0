// The secretary ticks the cards of those who borrowed a winter before the book was started.
import calls { Edit, Seen }
import test_tabs { css }
import server/scenarios
import ./account { joined }
import ./cards
import ./club { Club, club_of_three, day }
import ./contacts { Details }
import ./main { play }
import ./state { Phone }
import ./waiting { Stake }

with scenarios

const tick = "Borrowed before this book"

test "someone who is copied in with the tick goes after a first-timer for a winter" with test_tabs {
  play(() => {
    club = Club(1, ["Riitta"])
    club.choose("Riitta", :rest)
    tab = club.secretary.open_tab("/book?show=waiting")
    tab.click("Add an applicant")
    tab.type("Full name", "Aino")
    tab.click(tick)
    tab.click("Add the card")
    tab.type("Full name", "Eero")
    tab.click("Add the card")
    expect club.line() == ["Aino", "Eero"] and club.due(:winter) == ["Eero"]
  })
}

test "a tick puts someone last for a winter, and leaves them first for a permanent place" {
  play(() => {
    club = club_of_three()
    club.choose("Riitta", :rest)
    club.tick("Aino", true)
    expect club.due(:winter) == ["Eero"] and club.line() == ["Aino", "Eero", "Pia"]
    club.tick("Aino", false)
    expect club.due(:winter) == ["Aino"]
    club.tick("Aino", true)
    club.ring("Eero", :winter, :declined)
    expect club.due(:winter) == ["Pia"]
    club.ring("Pia", :winter, :declined)
    expect club.due(:winter) == ["Aino"]
    club.choose("Maija", :leave)
    expect club.due(:permanent) == ["Aino"]
  })
}

test "a ticked person is below the first-timers on the call sheet" {
  play(() => {
    club = club_of_three()
    for name in ["Maija", "Olli", "Riitta"] { club.choose(name, :rest) }
    club.tick("Aino", true)
    expect club.due(:winter) == ["Eero", "Pia", "Aino"]
  })
}

test "unticking doesn't make a first-timer of someone who borrowed in this book" {
  play(() => {
    var club = club_of_three()
    club.choose("Riitta", :rest)
    club.accept("Aino", :winter)
    club.go_to_may()
    club.open_next_season()
    club.choose("Riitta", :rest)
    expect club.due(:winter) == ["Eero"]
    for is_ticked in [true, false] {
      club.tick("Aino", is_ticked)
      expect club.due(:winter) == ["Eero"] and club.card("Aino").wait?.winters_borrowed == 1
    }
  })
}

test "the secretary ticks a card later, and the lists and the person's own page show it"
    with test_tabs {
  play(() => {
    (club, aino) = (club_of_three(leavers: ["Maija"]), joined("aino").open_tab("/"))
    expect aino.count(css(".alert")) == 0
    tab = club.secretary.open_tab("/book/{club.id("Aino")}")
    tab.click(tick)
    tab.click("Save the card")
    tab.visit("/calls")
    expect tab.texts(css(".reason"))
      == ["No. 1 · waiting since Oct 1, 2024 · borrowed before this book"]
    tab.visit("/book?show=waiting")
    expect tab.texts(css("tbody .badge")) == ["Borrowed"]
      and tab.has_text(css("tbody tr", showing: "Aino"), "Borrowed")
    aino.reload()
    expect aino.has_text(css(".alert"), "you borrowed before this book")
    expect aino.texts(css(".stats dd")) == ["No. 1 of 3", "Oct 1, 2024", "0"]

    tab.click("Aino")
    expect tab.is_checked(tick)
    tab.click(tick)
    tab.click("Save the card")
    expect not club.card("Aino").details.borrowed_before
  })
}

test "nobody can change their own tick, or lose it by leaving and coming back" {
  play(() => {
    club = club_of_three()
    club.tick("Aino", true)
    (aino, id, saved) = (joined("aino"), club.id("Aino"), club.card("Aino").details)
    unticking = Edit.of(saved, Details { ..saved, borrowed_before: false })
    expect aino.send(Server.cards.update(id, unticking)) fails e and e.kind is :forbidden

    _ = aino.send(Server.cards.set_phone(id, Edit<Phone>.of(saved.phone, "050 999")))
    aino.send(Server.waiting.withdraw(id, Seen.of(Stake { applied_on: day("2024-10-01") })))
    club.open_next_season()
    aino.send(Server.waiting.apply("040 1"))
    expect club.card("Aino").details.borrowed_before
  })
}

test "the call sheet gives both a tick and the winters borrowed in this book" with test_tabs {
  play(() => {
    club = club_of_three()
    club.choose("Riitta", :rest)
    club.accept("Aino", :winter)
    club.tick("Aino", true)
    club.choose("Maija", :leave)
    expect club.secretary.open_tab("/calls").texts(css(".reason"))
      == ["No. 1 · waiting since Oct 1, 2024 · borrowed 1 winter, and before this book"]
  })
}
