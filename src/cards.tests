import email { Email }
import server/scenarios
import ./account { joined }
import ./club { Club, details_for }
import ./main { play }
import ./people { invited }

with scenarios

fn rewrite(club: Club, name: Str, details: Details) {
  _ = club.secretary.send(
    Server.cards.update(club.id(name), Edit.of(club.card(name).details, details))
  )
}

test "a card belongs to the account with its address, whichever came first" {
  play(() => {
    early = joined("aino")
    _ = Club(3, ["Aino", "Eero", "Ilta"])
    for i, person in [early, joined("eero"), invited("ilta").0] {
      expect person.send(Server.cards.mine())?.place?.peg == i + 1
    }

    expect joined("stranger").send(Server.cards.mine()) is none
  })
}

test "correcting an address moves the card to its rightful owner" {
  play(() => {
    (club, wrong, right) = (Club(2, ["Aino", "Eero"]), joined("aino"), joined("aino.k"))
    rewrite(club, "Aino", Details { name: "Aino", email: Email.read("Aino.K@example.com") })
    expect wrong.send(Server.cards.mine()) is none
    expect right.send(Server.cards.mine())?.id == club.id("Aino")
    expect rewrite(club, "Aino", details_for("EERO")) fails e
      and e.message == "Another card already has that address."
  })
}

test "a member changes their own phone number, and never sees or loses the secretary's note" {
  play(() => {
    (club, aino) = (Club(2, ["Aino", "Eero"]), joined("aino"))
    rewrite(club, "Aino", Details { ..details_for("Aino"), note: "Owes a key" })
    change = Edit<Phone>.of("040 123 4567", "050 999")
    _ = aino.send(Server.cards.set_phone(club.id("Aino"), change))
    expect aino.send(Server.cards.mine())?.details.note == ""
    saved = club.card("Aino").details
    expect saved.phone == "050 999" and saved.note == "Owes a key"
    expect aino.send(Server.cards.set_phone(club.id("Eero"), change)) fails e
      and e.kind is :not_found
  })
}

test "a full hut takes no more members" {
  play(() => {
    club = Club(1, ["Aino"])
    expect club.secretary.send(Server.renewals.add_member(details_for("Eero"))) fails e
      and e.message == "Every peg is taken. Add one to the hut first."
  })
}
