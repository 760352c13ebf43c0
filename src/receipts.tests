import server/scenarios { kill, listen_at, set_peer, start, stored_rows, wait, write }
import ./account { joined }
import ./club { Club, club_of_four, club_with_an_empty_peg }
import ./inbox { Inbox }
import ./main { play }
import ./offers
import ./peg { Choice }
import ./hut
import ./waiting

with scenarios

test "a changed answer gets one receipt, whoever saves it, and the same answer gets none" {
  play(() => {
    club = club_of_four()
    saver = if each(false, true) { joined("olli") } else { copy club.secretary }
    var inbox = Inbox()
    saver.send(club.choosing("Olli", :rest))
    [receipt] = inbox.collect() else never
    expect receipt.to == "olli"
      and receipt.text.lines() == [
        "Hei, Olli.",
        "",
        "On 1 March 2027, your answer for peg 2 in 2026–27 was saved as: Rest for a winter.",
        "",
        "If that isn't right, ask the secretary.",
      ]

    saver.send(club.choosing("Olli", :rest))
    club.choose("Seppo", :renew)
    expect inbox.subjects() == [] and stored_rows("receipts").is_empty()
  })
}

test "a member is told once that their peg is lent, and not to whom" {
  play(() => {
    club = club_of_four()
    club.choose("Riitta", :rest)
    wait(5s)
    var inbox = Inbox()
    club.accept("Aino", :winter)
    [notice] = inbox.collect() else never
    expect (notice.to, notice.subject) == ("riitta", "Peg 3 is lent for 2026–27")
    expect notice.text.lines() == [
      "Hei, Riitta.",
      "",
      "Your peg 3 has been lent for 2026–27, and can't be taken back until the next season.",
      "",
      "If that isn't right, ask the secretary.",
    ]

    club.secretary.send(Server.offers.hand_back(club.id("Aino"), 2026))
    club.accept("Eero", :winter)
    expect club.choose("Riitta", :renew) fails _
    expect inbox.subjects() == []
  })
}

test "receipts outlast an outage and a restart, and go in order to the address then on the card" {
  play(() => {
    club = club_of_four()
    set_peer("smtp", each(:down, :stall))
    for choice in [Choice.leave, Choice.rest, Choice.renew] {
      club.choose("Maija", choice)
      wait(20s)
    }

    club.choose("Olli", :rest)
    club.set_address("Maija", "moved@example.com")
    club.set_address("Olli", "")
    kill()
    start([])
    var inbox = Inbox()
    set_peer("smtp", :ok)
    expect inbox.subjects(after: 15m) == [
      "moved: Your answer for 2026–27: Leave the club",
      "moved: Your answer for 2026–27: Rest for a winter",
      "moved: Your answer for 2026–27: Renew",
    ]
  })
}

test "a receipt is tried for three days, and one that has failed doesn't hold up the next" {
  play(() => {
    club = club_of_four()
    set_peer("smtp", :down)
    club.choose("Maija", :rest)
    wait(2h)
    club.choose("Maija", :renew)
    wait(71h)
    var inbox = Inbox()
    set_peer("smtp", :ok)
    expect inbox.subjects(after: 15m) == ["maija: Your answer for 2026–27: Renew"]
  })
}

test "mail that's waiting when its member is moved has their new number for that winter" {
  play(() => {
    var club = club_of_four(), inbox = Inbox()
    set_peer("smtp", :down)
    club.choose("Maija", :rest)
    club.accept("Aino", :winter)
    club.choose("Riitta", :leave)
    club.accept("Aino", :permanent)
    _ = club.send_letters()
    club.move("Maija", 2)
    set_peer("smtp", :ok)
    [answer, loan, letter, leavers] = inbox.collect(after: 15m) else never
    expect answer.text.contains("your answer for peg 2 in")
    expect loan.subject == "Peg 2 is lent for 2026–27" and loan.text.contains("Your peg 2 has")
    expect letter.to == "olli" and letter.text.contains("Yours is peg 1.")
    expect leavers.text.contains("your answer for peg 3 in")
  })
}

test "a move in a new season leaves a waiting receipt from the last one as it was" {
  play(() => {
    var club = club_of_four(), inbox = Inbox()
    set_peer("smtp", :down)
    club.choose("Maija", :renew)
    club.open_next_season()
    club.move("Maija", 2)
    set_peer("smtp", :ok)
    [receipt] = inbox.collect(after: 15m) else never
    expect receipt.text.contains("your answer for peg 1 in 2026–27")
  })
}

// The relay is down. Maija has answered Leave for peg 1 and been moved to peg 3, and Aino is
// waiting.
fn club_with_a_moved_leaver() -> Club {
  var club = club_with_an_empty_peg()
  club.take_down(5)
  club.add_waiting(["Aino"])
  set_peer("smtp", :down)
  club.choose("Maija", :leave)
  club.move("Maija", 3)
  club
}

test "a waiting receipt has the peg's last number, however its member then loses it" {
  play(() => {
    var club = club_with_a_moved_leaver(), inbox = Inbox()
    match each("accepted", "taken down", "season") {
      "accepted" => club.accept("Aino", :permanent)
      "taken down" => club.take_down(3)
      else => club.open_next_season()
    }

    club.move("Riitta", 2)
    kill()
    start([])
    set_peer("smtp", :ok)
    [receipt] = inbox.collect(after: 15m) else never
    expect receipt.to == "maija" and receipt.text.contains("your answer for peg 3 in 2026–27")
  })
}

test "a waiting receipt doesn't follow a lost peg, or another that its member gets later" {
  play(() => {
    var club = club_with_a_moved_leaver(), inbox = Inbox()
    club.accept("Aino", :permanent)
    club.move("Aino", 4)
    club.secretary.send(Server.hut.add_peg(2026))
    club.secretary.send(Server.waiting.add_again(club.id("Maija")))
    club.accept("Maija", :permanent)
    club.choose("Maija", :leave)
    for number in [3, 2] { club.move("Maija", number) }
    if each(false, true) { club.take_down(2) }
    set_peer("smtp", :ok)
    [first, second] = inbox.collect(after: 15m) else never
    expect first.text.contains("for peg 3 in") and second.text.contains("for peg 2 in")
  })
}

// The fake relay takes a mail at once even when it's slow, so this scene plays one by hand.
test "a receipt is broken off if its peg is moved and lost before the relay has all of it" {
  play(() => {
    (club, is_moved) = (Club(2, ["Maija"]), each(false, true))
    kill()
    listen_at("relay", 2525)
    start(["SMTP=127.0.0.1:2525"])
    club.choose("Maija", :leave)
    for line in ["220 relay", "250 relay", "250 sender ok", "250 recipient ok"] {
      _ = write("relay", "{line}\r\n", 1s)
    }

    if is_moved { club.move("Maija", 2) }
    club.take_down(if is_moved { 2 } else { 1 })
    heard = write("relay", "354 go on\r\n", 1s)
    expect heard.any(it => it.contains("\r\n.\r\n")) == not is_moved
  })
}
