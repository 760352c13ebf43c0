import server/scenarios { kill, set_peer, start, stored_rows, wait }
import ./account { joined }
import ./club { club_of_four }
import ./inbox { Inbox }
import ./main { play }
import ./offers
import ./peg { Choice }

with scenarios

test "a changed answer gets one receipt, whoever saves it, and the same answer gets none" {
  play(() => {
    club = club_of_four()
    saver = if each(false, true) { joined("olli") } else { copy club.secretary }
    var inbox = Inbox()
    saver.send(club.choosing("Olli", :rest))
    [receipt] = inbox.collect() else never
    expect receipt.to == "olli"
      and receipt.text.lines() == [
        "Hei, Olli.",
        "",
        "On 1 March 2027, your answer for peg 2 in 2026–27 was saved as: Rest for a winter.",
        "",
        "If that isn't right, ask the secretary.",
      ]

    saver.send(club.choosing("Olli", :rest))
    club.choose("Seppo", :renew)
    expect inbox.subjects() == [] and stored_rows("receipts").is_empty()
  })
}

test "a member is told once that their peg is lent, and not to whom" {
  play(() => {
    club = club_of_four()
    club.choose("Riitta", :rest)
    wait(5s)
    var inbox = Inbox()
    club.accept("Aino", :winter)
    [notice] = inbox.collect() else never
    expect (notice.to, notice.subject) == ("riitta", "Peg 3 is lent for 2026–27")
    expect notice.text.lines() == [
      "Hei, Riitta.",
      "",
      "Your peg 3 has been lent for 2026–27, and can't be taken back until the next season.",
      "",
      "If that isn't right, ask the secretary.",
    ]

    club.secretary.send(Server.offers.hand_back(club.id("Aino"), 2026))
    club.accept("Eero", :winter)
    expect club.choose("Riitta", :renew) fails _
    expect inbox.subjects() == []
  })
}

test "receipts outlast an outage and a restart, and go in order to the address then on the card" {
  play(() => {
    club = club_of_four()
    set_peer("smtp", each(:down, :stall))
    for choice in [Choice.leave, Choice.rest, Choice.renew] {
      club.choose("Maija", choice)
      wait(20s)
    }

    club.choose("Olli", :rest)
    club.set_address("Maija", "moved@example.com")
    club.set_address("Olli", "")
    kill()
    start([])
    var inbox = Inbox()
    set_peer("smtp", :ok)
    expect inbox.subjects(after: 15m) == [
      "moved: Your answer for 2026–27: Leave the club",
      "moved: Your answer for 2026–27: Rest for a winter",
      "moved: Your answer for 2026–27: Renew",
    ]
  })
}

test "a receipt is tried for three days, and one that has failed doesn't hold up the next" {
  play(() => {
    club = club_of_four()
    set_peer("smtp", :down)
    club.choose("Maija", :rest)
    wait(2h)
    club.choose("Maija", :renew)
    wait(71h)
    var inbox = Inbox()
    set_peer("smtp", :ok)
    expect inbox.subjects(after: 15m) == ["maija: Your answer for 2026–27: Renew"]
  })
}

test "mail that's waiting when its member is moved has their new number for that winter" {
  play(() => {
    var club = club_of_four(), inbox = Inbox()
    set_peer("smtp", :down)
    club.choose("Maija", :rest)
    club.accept("Aino", :winter)
    club.choose("Riitta", :leave)
    club.accept("Aino", :permanent)
    _ = club.send_letters()
    club.move("Maija", 2)
    set_peer("smtp", :ok)
    [answer, loan, letter, leavers] = inbox.collect(after: 15m) else never
    expect answer.text.contains("your answer for peg 2 in")
    expect loan.subject == "Peg 2 is lent for 2026–27" and loan.text.contains("Your peg 2 has")
    expect letter.to == "olli" and letter.text.contains("Yours is peg 1.")
    expect leavers.text.contains("your answer for peg 3 in")
  })
}

test "a move in a new season leaves a waiting receipt from the last one as it was" {
  play(() => {
    var club = club_of_four(), inbox = Inbox()
    set_peer("smtp", :down)
    club.choose("Maija", :renew)
    club.open_next_season()
    club.move("Maija", 2)
    set_peer("smtp", :ok)
    [receipt] = inbox.collect(after: 15m) else never
    expect receipt.text.contains("your answer for peg 1 in 2026–27")
  })
}
