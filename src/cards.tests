import email { Email }
import test_tabs { BrowserTab, css }
import server/scenarios { TestClient, start }
import ./account { joined, signed_in }
import ./club { Club, club_of_three, club_with_a_resting_member, details_for }
import ./main { play }
import ./people { invited }
import ./hut

with scenarios

fn rewrite(club: Club, name: Str, details: Details) {
  _ = club.secretary.send(
    Server.cards.update(club.id(name), Edit.of(club.card(name).details, details))
  )
}

test "a card belongs to the account with its address, whichever came first" {
  play(() => {
    early = joined("aino")
    _ = Club(3, ["Aino", "Eero", "Ilta"])
    for i, person in [early, joined("eero"), invited("ilta").0] {
      expect person.send(Server.cards.mine())?.place?.peg == i + 1
    }

    expect joined("stranger").send(Server.cards.mine()) is none
  })
}

test "a member who is made an admin by the server's settings gets their card" {
  play(() => {
    club = Club(1, ["Aino"])
    start(["ADMIN_EMAIL=Aino@example.com"])
    expect signed_in("aino").send(Server.cards.mine())?.id == club.id("Aino")
  })
}

test "correcting an address moves the card to its rightful owner" {
  play(() => {
    (club, wrong, right) = (Club(2, ["Aino", "Eero"]), joined("aino"), joined("aino.k"))
    rewrite(club, "Aino", Details { name: "Aino", email: Email.read("Aino.K@example.com") })
    expect wrong.send(Server.cards.mine()) is none
    expect right.send(Server.cards.mine())?.id == club.id("Aino")
    expect rewrite(club, "Aino", details_for("EERO")) fails e
      and e.message == "Another card already has that address."
  })
}

test "a member changes their own phone number, and never sees or loses the secretary's note" {
  play(() => {
    (club, aino) = (Club(2, ["Aino", "Eero"]), joined("aino"))
    rewrite(club, "Aino", Details { ..details_for("Aino"), note: "Owes a key" })
    change = Edit<Phone>.of("040 123 4567", "050 999")
    _ = aino.send(Server.cards.set_phone(club.id("Aino"), change))
    expect aino.send(Server.cards.mine())?.details.note == ""
    saved = club.card("Aino").details
    expect saved.phone == "050 999" and saved.note == "Owes a key"
    expect aino.send(Server.cards.set_phone(club.id("Eero"), change)) fails e
      and e.kind is :not_found
  })
}

fn save_number(club: Club, caller: TestClient, name: Str, phone: Phone) {
  change = Edit<Phone>.of(club.card(name).details.phone, phone)
  _ = caller.send(Server.cards.set_phone(club.id(name), change))
}

test "someone who is waiting can't save a number that has no digit" with test_tabs {
  play(() => {
    (club, tab) = (club_of_three(), joined("eero").open_tab("/"))
    tab.type("Phone number", each("", "---"))
    tab.click("Save the number")
    expect club.card("Eero").details.phone == "040 123 4567"
    expect tab.has_text(css("form"), "The secretary needs a number to ring.")
    tab.type("Phone number", "040 765 4321")
    tab.click("Save the number")
    expect club.card("Eero").details.phone == "040 765 4321"
  })
}

test "a member or the secretary can leave a number empty" {
  play(() => {
    club = club_of_three()
    save_number(club, joined("maija"), "Maija", "")
    save_number(club, club.secretary, "Eero", "")
    rewrite(club, "Pia", Details { name: "Pia" })
    for name in ["Maija", "Eero", "Pia"] { expect club.card(name).details.phone == "" }
  })
}

test "a full hut takes no more members" {
  play(() => {
    club = Club(1, ["Aino"])
    expect club.secretary.send(Server.renewals.add_member(details_for("Eero"))) fails e
      and e.message == "Every peg is taken. Add one to the hut first."
  })
}

test "nobody is copied in onto a leaver's peg, which is for whoever has waited longest" {
  play(() => {
    var club = Club(1, ["Aino"])
    club.add_waiting(["Pia"])
    club.choose("Aino", :leave)
    club.ring("Pia", :permanent, :thinking)
    expect club.secretary.send(Server.renewals.add_member(details_for("Eero"))) fails e
      and e.message == "Every peg is taken. Add one to the hut first."

    club.secretary.send(Server.hut.add_peg(2026))
    eero = club.secretary.send(Server.renewals.add_member(details_for("Eero")))
    expect club.secretary.send(Server.cards.one(eero)).place?.peg == 2
    club.accept("Pia", :permanent)
    expect club.card("Pia").place?.peg == 1
  })
}

// ## Through the page

fn rows_of(tab: BrowserTab) -> List<Text> {
  (cells, row_count) = (tab.texts(css("tbody tr > *")), tab.count(css("tbody tr")))
  var rows = List<Text>()
  for row in cells.chunks(cells.size / row_count) { rows.push(row.join("|")) }
  rows
}

test "the secretary copies in members and applicants" with test_tabs {
  play(() => {
    tab = Club(3, []).secretary.open_tab("/book")
    expect tab.is_visible("There are no members in the book yet.")
    tab.click("Copy in a member")
    for name in ["Väinö", "Aino"] {
      tab.type("Full name", name)
      tab.click("Add the card")
    }

    tab.click("Done")
    expect rows_of(tab) == ["Väinö|1|No answer yet||", "Aino|2|No answer yet||"]
    tab.click("Waiting (0)")
    tab.click("Add an applicant")
    tab.type("Full name", "Olli")
    tab.click("Add the card")
    tab.type("Full name", "Pia")
    tab.type("Phone number", "050 7")
    tab.type("Applied on", "2022-11-05")
    tab.click("Add the card")
    tab.click("Done")
    expect rows_of(tab) == ["Pia|1|Nov 5, 2022|0|||050 7", "Olli|2|Mar 1, 2027|0|||"]
  })
}

test "the book shows who is lending, who is borrowing and who has left" with test_tabs {
  play(() => {
    club = club_with_a_resting_member()
    club.choose("Eero", :leave)
    club.accept("Pia", :permanent)
    club.accept("Olli", :winter)
    tab = club.secretary.open_tab("/book")
    expect rows_of(tab) == ["Aino|1|Resting|Olli|040 123 4567", "Pia|2|Renewed||040 123 4567"]
    tab.click("Waiting (2)")
    expect rows_of(tab)
      == ["Olli|1|Oct 1, 2024|1||On peg 1|040 123 4567", "Sanna|2|Oct 1, 2024|0|||040 123 4567"]
    tab.click("Former (1)")
    expect rows_of(tab) == ["Eero|040 123 4567"]
  })
}

test "the secretary answers for a member, corrects their card and invites them" with test_tabs {
  play(() => {
    club = club_with_a_resting_member()
    tab = club.secretary.open_tab("/book")
    tab.click("Eero")
    tab.click("Renew")
    tab.type("Full name", "Eero Aalto")
    tab.click("Save the card")
    tab.click("Email an invitation")
    card = club.card("Eero")
    expect card.place?.choice == :renew and card.details.name == "Eero Aalto" and card.has_account

    tab.visit("/people")
    tab.click("Delete eero@example.com")
    expect not club.card("Eero").has_account
  })
}

test "the secretary takes someone off the list, and they come back at its end" with test_tabs {
  play(() => {
    club = club_with_a_resting_member()
    tab = club.secretary.open_tab("/book/{club.id("Olli")}")
    tab.click("Leave the waiting list")
    tab.click("Leave the list")
    tab.click("Add to the end of the waiting list")
    expect tab.is_visible("No. 3 of 3")
  })
}

test "a member's own page greets them, and saves a new number" with test_tabs {
  play(() => {
    (club, tab) = (Club(2, ["Eero", "Aino"]), joined("aino").open_tab("/"))
    expect tab.is_visible("Hei, Aino. Yours is peg 2.")
    tab.type("Phone number", "ask Eero")
    tab.click("Save the number")
    expect tab.is_visible("Enter a phone number, such as 040 123 4567.")
    tab.type("Phone number", "050 999")
    tab.click("Save the number")
    expect club.card("Aino").details.phone == "050 999"
  })
}
