import test_tabs { css }
import server/scenarios { wait }
import ./account { joined, signed_in }
import ./club { Club, club_of_three, club_with_a_resting_member, details_for, notice_for }
import ./main { play }
import ./renewals
import ./offers

with scenarios

test "the secretary starts the book, and everyone sees its season" with test_tabs {
  play(() => {
    tab = signed_in("admin").open_tab("/season")
    expect tab.texts(css("option")) == ["2026–27", "2027–28"]
    tab.type("Pegs in the hut", "12")
    tab.type("Members reply by", "2027-02-28")
    tab.click("Start the book")
    expect tab.is_visible("That day has already passed.")
    tab.type("Members reply by", "2027-03-01")
    tab.click("Start the book")
    expect joined("ann").open_tab("/").is_visible("Winter 2026–27")
  })
}

test "the book is started once, and only in this winter or the next" {
  play(() => {
    (admin, notice) = (signed_in("admin"), notice_for("2027-03-15"))
    expect admin.send(Server.seasons.open_first(2025, 4, notice)) fails e
      and e.message == "The winter of 2025–26 is over."
    expect admin.send(Server.seasons.open_first(2028, 4, notice)) fails e
      and e.message == "The winter of 2028–29 can't be opened until 2028."
    admin.send(Server.seasons.open_first(2027, 4, notice))
    expect admin.send(Server.seasons.open_first(2026, 4, notice)) fails e
      and e.message == "The book has already been started."
  })
}

test "next season the lender has their peg back, and a first-timer borrows first" with test_tabs {
  play(() => {
    var club = club_with_a_resting_member()
    club.accept("Pia", :winter)
    club.go_to_may()
    tab = club.secretary.open_tab("/season")
    tab.type("Members reply by", "2027-09-15")
    tab.click("Open 2027–28")
    tab.click("Open the new season")
    expect tab.is_visible("The winter of 2028–29 can be opened in 2028.")
    expect tab.value("Reply date") == "2027-09-15"

    place = club.card("Aino").place else never
    expect place.peg == 1 and place.choice is :undecided and not place.was_lent
    expect club.card("Eero").place?.peg == 2 and club.line() == ["Pia", "Olli", "Sanna"]
    club.choose("Aino", :rest)
    expect club.card("Pia").wait?.offer is none and club.card("Olli").wait?.offer?.kind == :winter
    club.choose("Eero", :leave)
    expect club.card("Pia").wait?.offer?.kind == :permanent
  })
}

// Aino has borrowed Riitta's peg.
fn club_with_a_borrower() -> Club {
  club = club_of_three()
  club.choose("Riitta", :rest)
  club.accept("Aino", :winter)
  club
}

const too_early = "While anyone is borrowing, 2027–28 can't be opened until 1 May 2027."

test "a loan lasts until 1 May in Finland" {
  play(() => {
    var club = club_with_a_borrower()
    club.go_to("2027-04-30T23:59:00+03:00")
    expect club.open_next_season() fails e and e.message == too_early
    expect club.card("Riitta").place?.borrower == "Aino"
    wait(1m)
    club.open_next_season()
  })
}

test "in January, the next season only opens once the winter has been handed back" {
  play(() => {
    var club = club_with_a_borrower()
    club.go_to("2027-01-09T12:00:00+02:00")
    expect club.open_next_season() fails e and e.message == too_early
    club.secretary.send(Server.offers.hand_back(club.id("Aino"), 2026))
    club.open_next_season()
  })
}

test "the Season page says how many are borrowing, and when the next can be opened" with test_tabs {
  play(() => {
    var club = club_with_a_borrower()
    club.choose("Olli", :rest)
    club.accept("Eero", :winter)
    club.go_to("2027-04-30T23:59:00+03:00")
    tab = club.secretary.open_tab("/season")
    expect tab.is_visible(
      "2 people are borrowing, so the next season can be opened from May 1, 2027."
    )
    expect not tab.is_visible("Open 2027–28")
    club.secretary.send(Server.offers.hand_back(club.id("Aino"), 2026))
    wait(1m)
    tab.reload()
    expect tab.is_visible(
      "1 person is borrowing, so the next season can be opened from May 1, 2027."
    )
    expect tab.is_visible("Open 2027–28")
  })
}

test "with nobody borrowing, the Season page offers the next season before May" with test_tabs {
  play(() => {
    tab = club_of_three().secretary.open_tab("/season")
    expect tab.is_visible("Open 2027–28") and not tab.screen().contains("borrowing")
  })
}

test "a no lasts one season, and a leaver's lent peg is a permanent place in the next" {
  play(() => {
    var club = club_with_a_resting_member()
    club.ring("Pia", :winter, :declined)
    club.ring("Olli", :winter, :declined)
    club.accept("Sanna", :winter)
    club.choose("Aino", :leave)
    club.go_to_may()
    club.open_next_season()
    expect club.card("Aino").place is none
    club.accept("Pia", :permanent, year: 2027)
    club.choose("Eero", :rest)
    club.accept("Olli", :winter, year: 2027)
  })
}

test "last season's screens can't act on this one, and nobody else is copied in" {
  play(() => {
    club = club_with_a_resting_member()
    leaving = club.choosing("Eero", :leave)
    club.open_next_season()
    club.choose("Aino", :rest)
    expect club.secretary.send(leaving) fails e and e.code == "changed_elsewhere"
    expect club.accept("Pia", :winter) fails e and e.message.starts_with("A new season")
    expect club.open_next_season() fails e and e.message == "The book is now open at 2027–28."
    expect club.secretary.send(Server.seasons.open_next(2028, notice_for("2028-09-15"))) fails e
      and e.message.ends_with("until 2028.")
    club.choose("Eero", :leave)
    expect club.secretary.send(Server.renewals.add_member(details_for("Mal"))) fails e
      and e.message.ends_with("come from the waiting list.")
  })
}

test "the message can be changed after the reply date has passed" with test_tabs {
  play(() => {
    club = Club(1, [])
    wait(72h)
    tab = club.secretary.open_tab("/season")
    tab.type("Message", "The fee is 60 euros.")
    tab.click("Save the notice")
    expect joined("ann").open_tab("/").is_visible("The fee is 60 euros.")
    tab.type("Reply date", "2027-03-03")
    tab.click("Save the notice")
    expect tab.is_visible("That day has already passed.")
  })
}
