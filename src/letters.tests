import calls { Edit }
import tasks
import test_tabs { css }
import server/scenarios {
  checkpoint, kill, listen_at, move_clock, set_peer, start, stored_rows, wait, write,
}
import ./club { Club, club_of_four, day, notice_for }
import ./contacts
import ./inbox { Inbox }
import ./main { play }
import ./seasons { Notice }

with scenarios

test "the letters go to those who haven't answered, once a day" with test_tabs {
  play(() => {
    var club = club_of_four(), inbox = Inbox()
    tab = club.secretary.open_tab("/calls")
    tab.click("Riitta renews")
    expect tab.texts(css(".silent div a")) == ["Maija", "Olli", "Seppo"]
    expect tab.texts(css(".letter")) == ["No working letter", "No working letter", "No address"]
    expect inbox.subjects() == ["riitta: Your answer for 2026–27: Renew"]

    tab.click("Season")
    tab.click("Send the letters")
    expect tab.is_visible("2 letters will go for 2026–27")
    expect tab.is_visible("No address, so ring them: Seppo.")
    expect inbox.subjects() == []
    tab.click("Send")
    expect tab.is_visible("2 letters are on their way.")
    [first, second] = inbox.collect() else never
    expect (first.to, second.to) == ("maija", "olli") and first.code() != second.code()
    tab.click("Send the letters")
    expect tab.is_visible("0 letters will go for 2026–27") and tab.is_disabled("Send")
    tab.click("Cancel")
    tab.click("See whom to chase")
    expect tab.texts(css(".letter"))
      == ["Letter sent Mar 1, 2027", "Letter sent Mar 1, 2027", "No address"]
    tab.close()

    // Finland is two hours ahead of UTC.
    move_clock(
      (time.parse("2027-03-01T21:59:00Z") else never)
        - Moment.epoch()
        - Duration.from_ms(checkpoint().at)
    )
    expect club.send_letters() == 0 and inbox.subjects(after: 1m) == []
    expect club.send_letters() == 2 and inbox.collect().map(it => it.to) == ["maija", "olli"]
    expect club.to_chase()[0] == ("Maija", :sent(day("2027-03-02")))
  })
}

test "a letter has the winter, the peg, the reply date, the message and a link that isn't logged" {
  play(() => {
    var club = club_of_four(), inbox = Inbox()
    notice = Notice { reply_by: day("2027-03-15"), message: "The fee is 40 €.\nTervetuloa!" }
    _ = club.secretary.send(
      Server.seasons.update_notice(2026, Edit.of(notice_for("2027-03-02"), notice))
    )
    since = checkpoint()
    _ = club.send_letters()
    letter = copy inbox.collect()[1]
    expect letter.subject == "Will you swim in 2026–27?" and letter.code().size == 32
    expect letter.text.lines() == [
      "Hei, Olli.",
      "",
      "Will you swim in the winter of 2026–27? Yours is peg 2. Please renew, rest for a winter or leave by 15 March 2027, at this link:",
      "",
      "https://app.example/letter#{letter.code()}",
      "",
      "It needs no account. Anyone who has it can answer for you, so don't pass it on.",
      "",
      "From the secretary:",
      "The fee is 40 €.",
      "Tervetuloa!",
    ]
    expect since.places_reached(letter.code()) == [:mail("olli@example.com")]
  })
}

test "a letter that's sent after the reply date gives it, and says that a late answer counts" {
  play(() => {
    var club = club_of_four(), inbox = Inbox()
    (moment, is_late) = each(
      ("2027-03-02T23:58:00+02:00", false),
      ("2027-03-03T00:00:00+02:00", true),
      ("2027-03-10T12:00:00+02:00", true),
    )
    club.go_to(moment)
    _ = club.send_letters()
    request = if is_late {
      "The reply date was 2 March 2027, but a late answer counts. Please renew, rest for a winter or leave, at this link:"
    } else {
      "Please renew, rest for a winter or leave by 2 March 2027, at this link:"
    }

    expect inbox.collect().map(it => Text(it.text.lines()[2])) == [1, 2, 3].map(
      peg => "Will you swim in the winter of 2026–27? Yours is peg {peg}. {request}"
    )
  })
}

test "a letter that has had to wait until after the reply date says so too" {
  play(() => {
    var club = Club(1, ["Maija"]), inbox = Inbox()
    set_peer("smtp", :down)
    _ = club.send_letters()
    wait(48h)
    set_peer("smtp", :ok)
    [letter] = inbox.collect(after: 15m) else never
    expect letter.text.contains("The reply date was 2 March 2027, but a late answer counts.")
  })
}

test "any name and message that the book takes can be mailed" (
  name: state.UserName,
  message: state.Note,
) {
  play(() => {
    var club = Club(1, ["Maija"]), inbox = Inbox()
    club.rewrite("Maija", saved => contacts.Details { ..saved, name })
    saved = notice_for("2027-03-02")
    _ = club.secretary.send(Server.seasons.update_notice(2026, Edit.of(saved, Notice {
      ..saved,
      message,
    })))

    _ = club.send_letters()
    expect inbox.subjects() == ["maija: Will you swim in 2026–27?"]
    club.choose("Maija", :renew)
    expect inbox.subjects() == ["maija: Your answer for 2026–27: Renew"]
  })
}

test "letters wait out an outage and a restart, and only those that are still wanted go"
    with test_tabs {
  play(() => {
    var club = club_of_four(), inbox = Inbox()
    set_peer("smtp", :down)
    expect club.send_letters() == 3 and club.send_letters() == 0
    tab = club.secretary.open_tab("/calls")
    expect tab.texts(css(".letter"))
      == List.filled(3, Text("Letter waiting to go")) + ["No address"]
    tab.close()
    club.choose("Olli", :renew)
    club.set_address("Riitta", "")
    kill()
    start([])
    wait(1h)
    set_peer("smtp", :ok)
    expect inbox.subjects(after: 15m)
      == ["maija: Will you swim in 2026–27?", "olli: Your answer for 2026–27: Renew"]
    expect club.to_chase()
      == [("Maija", :sent(day("2027-03-01"))), ("Riitta", :no_address), ("Seppo", :no_address)]
  })
}

test "a letter fails after three days, and sending again gives another" with test_tabs {
  play(() => {
    var club = Club(1, ["Maija"]), inbox = Inbox()
    set_peer("smtp", :down)
    _ = club.send_letters()
    wait(71h)
    expect club.to_chase() == [("Maija", :waiting)]
    wait(25h)
    set_peer("smtp", :ok)
    expect inbox.subjects(after: 15m) == []
    expect club.secretary.open_tab("/calls").texts(css(".letter")) == ["Letter failed"]
    expect club.send_letters() == 1 and inbox.subjects() == ["maija: Will you swim in 2026–27?"]
    expect club.to_chase() == [("Maija", :sent(day("2027-03-05")))]
  })
}

test "a letter that had to wait is from the day on which it went" {
  play(() => {
    var club = Club(1, ["Maija"]), inbox = Inbox()
    set_peer("smtp", :down)
    _ = club.send_letters()
    wait(71h)
    set_peer("smtp", :ok)
    expect inbox.collect(after: 15m).size == 1
    expect club.to_chase() == [("Maija", :sent(day("2027-03-04")))] and club.send_letters() == 0
  })
}

test "a waiting letter gets the notice as it's been edited since" {
  play(() => {
    var club = Club(1, ["Maija"]), inbox = Inbox()
    set_peer("smtp", :down)
    _ = club.send_letters()
    notice = Notice { reply_by: day("2027-03-15"), message: "Bring a hat." }
    _ = club.secretary.send(
      Server.seasons.update_notice(2026, Edit.of(notice_for("2027-03-02"), notice))
    )
    set_peer("smtp", :ok)
    [letter] = inbox.collect(after: 15m) else never
    expect letter.text.contains("by 15 March 2027") and letter.text.contains("Bring a hat.")
  })
}

test "sending again during an outage of over a day adds a second letter, and both go" {
  play(() => {
    var club = Club(1, ["Maija"]), inbox = Inbox()
    set_peer("smtp", :down)
    _ = club.send_letters()
    wait(25h)
    expect club.send_letters() == 1
    set_peer("smtp", :ok)
    expect inbox.collect(after: 15m).map(it => it.to) == ["maija", "maija"]
  })
}

// The fake relay takes a mail at once even when it's slow, so this scene plays one by hand.
test "a mail is broken off if the address is changed before the relay has all of it" {
  play(() => {
    (club, is_changed) = (Club(1, ["Maija"]), each(false, true))
    kill()
    listen_at("relay", 2525)
    start(["SMTP=127.0.0.1:2525"])
    if each(false, true) { _ = club.send_letters() } else { club.choose("Maija", :rest) }
    for line in ["220 relay", "250 relay", "250 sender ok", "250 recipient ok"] {
      _ = write("relay", "{line}\r\n", 1s)
    }

    if is_changed { club.set_address("Maija", "moved@example.com") }
    heard = write("relay", "354 go on\r\n", 1s)
    expect heard.any(it => it.contains("\r\n.\r\n")) == not is_changed
  })
}

test "two secretaries who send at the same moment write one letter to each member" {
  play(() => {
    var club = Club(2, ["Maija", "Olli"]), inbox = Inbox()
    simulate(only: [], () => {
      expect tasks.map_index(2, _ => club.send_letters()).sorted() == [0, 2]
      expect inbox.collect().map(it => it.to) == ["maija", "olli"]
    })
  })
}

test "with no mail set up the letters are refused, and answers are still saved" with test_tabs {
  play(() => {
    club = club_of_four()
    kill()
    start(["MAIL_FROM="])
    tab = club.secretary.open_tab("/season")
    tab.click("Send the letters")
    tab.click("Send")
    expect tab.has_text(css("body"), "This site can't send email yet.")
    club.choose("Olli", :renew)
    expect club.to_chase()
      == [("Maija", :no_letter), ("Riitta", :no_letter), ("Seppo", :no_address)]
  })
}

test "a waiting letter is dropped when its link dies, and that doesn't count as today's"
    with test_tabs {
  play(() => {
    var club = club_of_four(), inbox = Inbox()
    set_peer("smtp", :down)
    _ = club.send_letters()
    club.set_address("Maija", "moved@example.com")
    tab = club.secretary.open_tab("/book/{club.id("Olli")}")
    tab.click("Cancel their links")
    expect tab.is_visible("Their links have been cancelled.")
    tab.close()
    expect club.to_chase()[..3]
      == [("Maija", :no_letter), ("Olli", :no_letter), ("Riitta", :waiting)]
    set_peer("smtp", :ok)
    expect inbox.collect(after: 15m).map(it => it.to) == ["riitta"]
    expect club.send_letters() == 2 and inbox.collect().map(it => it.to) == ["moved", "olli"]
  })
}

// A mail may arrive twice.
test "whatever fails, a letter or an answer that was saved is mailed, and nothing else is" {
  set_time_limit(2m)
  play(() => {
    var club = Club(2, ["Maija", "Olli"]), inbox = Inbox()
    club.choose("Olli", :rest)
    expect inbox.collect().size == 1
    renewing = club.choosing("Olli", :renew)
    simulate(() => {
      _ = club.secretary.post_call(Server.letters.send(2026))
      _ = club.secretary.post_call(renewing)
      wait(1s)
    })

    arrived = Set.of(inbox.subjects(after: 15m))
    var expected = Set<Text>()
    if not stored_rows("letters").is_empty() {
      expect club.to_chase() == [("Maija", :sent(day("2027-03-01")))]
      expected.add("maija: Will you swim in 2026–27?")
    }

    if club.card("Olli").place?.choice == :renew {
      expected.add("olli: Your answer for 2026–27: Renew")
    }

    expect arrived == expected
  })
}
