import tasks
import test_tabs { BrowserTab, css }
import server/scenarios { anonymous, kill, start, wait }
import ./account { joined }
import ./club { Club, club_with_an_empty_peg }
import ./inbox { Inbox }
import ./main { play }
import ./offers
import ./call_sheet
import ./waiting
import ./contacts

with scenarios

test "a member moves to an empty peg, and the next new member gets their old one" {
  play(() => {
    var club = club_with_an_empty_peg()
    club.move("Seppo", 5)
    kill()
    start([])
    expect club.wall() == ["Maija", "Olli", "Riitta", "", "Seppo"]
    expect club.secretary.send(Server.call_sheet.current()).free.permanent == 1
    club.add_waiting(["Aino"])
    club.accept("Aino", :permanent)
    expect club.wall() == ["Maija", "Olli", "Riitta", "Aino", "Seppo"]
  })
}

test "whoever has been resting longest is still lent first after a swap" {
  play(() => {
    var club = club_with_an_empty_peg()
    club.take_down(5)
    for name in ["Maija", "Riitta"] { club.choose(name, :rest) }
    club.move("Maija", 3)
    club.add_waiting(["Aino"])
    club.accept("Aino", :winter)
    expect club.card("Aino").wait?.borrowed.map(it => (it.peg, it.lender)) == some((3, "Maija"))
  })
}

test "a move carries into the next season, and leaves earlier winters as they were" {
  play(() => {
    club = club_with_an_empty_peg()
    club.move("Maija", 2)
    club.open_next_season()
    expect club.wall(2027) == ["Olli", "Maija", "Riitta", "Seppo", ""]
    club.move("Maija", 3)
    expect club.wall(2027) == ["Olli", "Riitta", "Maija", "Seppo", ""]
    expect club.wall(2026) == ["Olli", "Maija", "Riitta", "Seppo", ""]
  })
}

test "a borrower goes along, and a lent peg can't be taken back under its new number" {
  play(() => {
    var club = club_with_an_empty_peg()
    club.take_down(5)
    club.add_waiting(["Aino"])
    club.choose("Maija", :rest)
    club.accept("Aino", :winter)
    if each(false, true) { club.move("Maija", 2) } else { club.move("Olli", 1) }
    expect club.card("Aino").wait?.borrowed.map(it => (it.peg, it.lender)) == some((2, "Maija"))
    expect club.secretary.send(Server.waiting.list())
        .map(it => (it.borrowed_peg, it.winters_borrowed))
      == [(some(2), 1)]
    club.choose("Olli", :renew)
    club.secretary.send(Server.offers.hand_back(club.id("Aino"), 2026))
    club.move("Maija", 4)
    expect club.choose("Maija", :renew) fails e and e.message.contains("already accepted")
  })
}

test "a move to the member's own peg or to no peg is refused, and so is one of a non-member" {
  play(() => {
    var club = club_with_an_empty_peg()
    club.add_waiting(["Aino"])
    expect club.move("Maija", 1) fails e and e.message == "They already have peg 1."
    for number in [6, 0, -1, 1 << 40] {
      expect club.move("Maija", number) fails e and e.message == "The hut has no peg {number}."
    }

    expect club.move("Aino", 5) fails e and e.message == "This card doesn't have a peg any more."

    // No page sends these.
    move = club.plan_move("Maija", 5)
    for forged in [
      Move { ..move, to: move.from },
      Move { ..move, to: Side { ..move.to, number: 6 } },
      Move { ..move, from: move.to, to: move.from },
    ] {
      expect club.secretary.send(Server.moves.confirm(forged)) fails e and e.kind is :invalid
    }

    expect club.wall() == ["Maija", "Olli", "Riitta", "Seppo", ""]
  })
}

test "a member can move neither herself nor another" {
  play(() => {
    (club, maija) = (club_with_an_empty_peg(), joined("maija"))
    for name in ["Maija", "Olli"] {
      confirming = Server.moves.confirm(club.plan_move(name, 5))
      expect maija.send(Server.moves.plan(club.id(name), 5)) fails e and e.kind is :forbidden
      expect maija.send(confirming) fails e and e.kind is :forbidden
      expect anonymous().post_call(confirming).status() == 401
    }

    expect club.wall() == ["Maija", "Olli", "Riitta", "Seppo", ""]
  })
}

test "nothing moves if a peg has changed hands or gone since the move was shown" {
  play(() => {
    var club = club_with_an_empty_peg()
    club.add_waiting(["Aino", "Eero"])
    club.choose("Maija", :rest)
    move = club.plan_move("Maija", 5)
    (change, why) = each(
      ("moved there", "Peg 5 has changed hands, so nobody was moved."),
      ("given", "Peg 5 has changed hands, so nobody was moved."),
      ("moved away", "Peg 1 has changed hands, so nobody was moved."),
      ("lent", "Peg 1 has changed hands, so nobody was moved."),
      ("taken down", "Peg 5 has been taken down, so nobody was moved."),
      ("season", "A new season has been opened since then."),
    )
    match change {
      "moved there" => club.move("Seppo", 5)
      "given" => club.accept("Aino", :permanent)
      "moved away" => club.move("Maija", 2)
      "lent" => club.accept("Eero", :winter)
      "taken down" => club.take_down(5)
      else => club.open_next_season()
    }

    wall = club.wall()
    expect club.secretary.send(Server.moves.confirm(move)) fails e and e.message == why
    expect club.wall() == wall
  })
}

test "a swap goes by cards and not by names, and keeps an answer that came after it was shown" {
  play(() => {
    club = club_with_an_empty_peg()
    (swap, stale) = (club.plan_move("Maija", 2), club.plan_move("Riitta", 2))
    club.rewrite("Maija", saved => contacts.Details { ..saved, name: "Olli" })
    club.choose("Olli", :leave)
    club.secretary.send(Server.moves.confirm(swap))
    expect club.card("Olli").place.map(it => (it.peg, it.choice)) == some((1, :leave))
    expect club.secretary.send(Server.moves.confirm(stale)) fails e
      and e.message.starts_with("Peg 2 has changed hands")
  })
}

test "of two moves and a yes for one empty peg at the same moment, only one gets it" {
  play(() => {
    var club = club_with_an_empty_peg()
    club.add_waiting(["Aino"])
    rivals = [
      Server.moves.confirm(club.plan_move("Maija", 5)),
      Server.moves.confirm(club.plan_move("Seppo", 5)),
      Server.offers.accept(club.offer("Aino", :permanent)),
    ]
    first = each(0..3)
    simulate(only: [], () => {
      statuses =
        tasks.map_index(3, at => club.secretary.post_call(rivals[(first + at) % 3]).status())
      saved = [0, 1, 2].map(at => statuses[(at + 3 - first) % 3])

      // Aino has a place whoever wins, since a move leaves a peg empty.
      expect match saved {
        [200, 400, 200] => club.wall() == ["Aino", "Olli", "Riitta", "Seppo", "Maija"]
        [400, 200, 200] => club.wall() == ["Maija", "Olli", "Riitta", "Aino", "Seppo"]
        [400, 400, 200] => club.wall() == ["Maija", "Olli", "Riitta", "Seppo", "Aino"]
        else => false
      }
    })
  })
}

test "a swap that's sent again is made once, even if the server crashes or its disk fails" {
  play(() => {
    club = Club(2, ["Maija", "Olli"])
    same_call = club.secretary.with_header("idempotency-key", "maija-moves")
    swap = Server.moves.confirm(club.plan_move("Maija", 2))
    _ = simulate(() => same_call.post_call(swap))
    same_call.send(swap)
    expect club.wall() == ["Olli", "Maija"]
  })
}

// Opens this member's card, and asks to move them.
fn pick_peg(club: Club, name: Str, number: Str) -> BrowserTab {
  tab = club.secretary.open_tab("/book/{club.id(name)}")
  tab.type("Peg number", number)
  tab.click("Move to another peg")
  tab
}

test "the secretary is told of a swap and confirms it, and every screen has the new numbers"
    with test_tabs {
  play(() => {
    club = club_with_an_empty_peg()
    club.choose("Maija", :renew)
    maija = joined("maija").open_tab("/")
    wait(5s)
    var inbox = Inbox()
    tab = pick_peg(club, "Maija", "2")
    expect tab.is_visible("Move Maija from peg 1 to peg 2?")
    expect tab.is_visible("Maija and Olli will swap, so Olli gets peg 1.")
    tab.click("Cancel")
    expect club.wall()[0] == "Maija"
    tab.click("Move to another peg")
    tab.click("Swap")
    expect tab.is_visible("They now have peg 2.") and tab.is_visible("Member, with peg 2")
    expect tab.value("Peg number") == ""

    tab.click("Hut")
    expect tab.texts(css(".wall strong")) == ["Olli", "Maija", "Riitta", "Seppo"]
    expect tab.texts(css(".wall small"))[..2] == ["No answer yet", "Swimming"]
    tab.click("Calls")
    expect tab.texts(css(".chase a[href^='/book']")) == ["Olli", "Riitta", "Seppo"]
    expect tab.texts(css(".chase small")) == ["Peg 1", "Peg 3", "Peg 4"]
    expect inbox.subjects() == []
    expect maija.is_visible("Hei, Maija. Yours is peg 2.")
    expect not maija.is_visible("Move to another peg")
  })
}

test "the secretary is told where each borrower goes" with test_tabs {
  play(() => {
    var club = Club(2, ["Maija", "Olli"])
    club.add_waiting(["Aino", "Eero"])
    for name in ["Maija", "Olli"] { club.choose(name, :rest) }
    for name in ["Aino", "Eero"] { club.accept(name, :winter) }
    tab = pick_peg(club, "Maija", "2")
    expect tab.texts(css("dialog .alert")) == [
      "Aino is borrowing, and goes along to peg 2.",
      "Eero is borrowing, and goes along to peg 1.",
    ]
    tab.click("Swap")
    expect joined("aino").open_tab("/").is_visible("Peg 2, on loan from Maija")
  })
}

test "the card says why a number is refused" with test_tabs {
  play(() => {
    (number, why) = each(("1", "They already have peg 1."), ("6", "The hut has no peg 6."))
    tab = pick_peg(club_with_an_empty_peg(), "Maija", number)
    expect tab.is_visible(why) and tab.count(css("dialog[open]")) == 0
  })
}

test "the secretary is told if the peg was taken from another screen before they confirmed"
    with test_tabs {
  play(() => {
    club = club_with_an_empty_peg()
    tab = pick_peg(club, "Maija", "5")
    expect tab.is_visible("Peg 5 is empty. Maija moves there, and peg 1 becomes empty.")
    pick_peg(club, "Seppo", "5").click("Move")
    wait(5s)
    tab.click("Move")
    expect tab.has_text(css("body"), "Peg 5 has changed hands, so nobody was moved.")
    expect club.wall() == ["Maija", "Olli", "Riitta", "", "Seppo"]
  })
}

test "the secretary is told if the member has lost their own peg before they confirmed"
    with test_tabs {
  play(() => {
    var club = Club(2, ["Maija", "Olli"])
    club.add_waiting(["Aino"])
    club.choose("Maija", :leave)
    tab = pick_peg(club, "Maija", "2")
    club.accept("Aino", :permanent)
    wait(5s)
    tab.click("Swap")
    expect tab.has_text(css("body"), "Peg 1 has changed hands, so nobody was moved.")
    expect club.wall() == ["Aino", "Olli"]
  })
}
