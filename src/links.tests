import calls { Edit, ExportCall, Seen }
import tasks
import test_tabs { BrowserTab, css, open_tab }
import server/scenarios { anonymous, move_clock }
import ./account { joined }
import ./club { Club, club_of_four, club_with_an_empty_peg, day, notice_for }
import ./contacts { Details }
import ./inbox { Inbox }
import ./main { play }
import ./peg { Choice }
import ./renewals { Answer }
import ./seasons { Notice }
import ./offers
import ./hut
import ./waiting
import ./letters
import ./people

with scenarios

// A club whose letters have gone once, to Maija, Olli and Riitta.
data Mailed { club: Club, inbox: Inbox, codes: Map<Text, Text> }

fn Mailed.new() -> Mailed {
  var club = club_of_four(), inbox = Inbox()
  _ = club.send_letters()
  codes = inbox.codes()
  expect codes.keys() == ["maija", "olli", "riitta"]
  Mailed { club, inbox, codes }
}

fn Mailed.code(self, name: Str) -> Text { @codes.get(name) else panic("they had no letter") }
fn Mailed.open(self, name: Str) -> BrowserTab { open_tab("/letter#{@code(name)}", browser: name) }
fn Mailed.choice(self, name: Str) -> Choice? { @club.card(name).place?.choice }

fn answering(code: Str, was: Choice, choice: Choice, year: Int = 2026) -> ExportCall<()> {
  Server.links.choose(code, Seen.of(Answer { year, choice: was }), choice)
}

// The name on the page that each code opens, or "" if it's dead.
fn names_behind(codes: [Text]) -> List<Text> {
  codes.map(code => anonymous().send(Server.links.page(code))?.name else "")
}

const dead_page = "This link doesn't work"

test "a member answers by link, again and after the reply date, and opening it changes nothing"
    with test_tabs {
  play(() => {
    var it = Mailed()
    saved = notice_for("2027-03-02")
    _ = it.club.secretary.send(Server.seasons.update_notice(2026, Edit.of(saved, Notice {
      ..saved,
      message: "Bring a hat.",
    })))

    tab = it.open("maija")
    for line in [
      "Winter 2026–27",
      "Hei, Maija. Yours is peg 1.",
      "Please answer by March 2, 2027.",
      "There's no answer yet. Peg 1 is kept until there is.",
      "Bring a hat.",
    ] {
      expect tab.is_visible(line)
    }

    expect it.choice("Maija") == :undecided and it.inbox.subjects() == []
    tab.click("Rest for a winter")
    expect tab.is_visible("Peg 1 is free to borrow. It can be taken back until a borrower accepts.")
    expect tab.is_visible("The reply date is March 2, 2027.")
    expect it.club.due(:winter) == ["Aino"]
    expect it.inbox.subjects() == ["maija: Your answer for 2026–27: Rest for a winter"]
    anonymous().send(answering(it.code("maija"), :rest, :rest))
    expect it.inbox.subjects() == []
    tab.visit("/")
    expect tab.is_visible("Create an account")

    move_clock(24h)
    _ = it.club.send_letters()
    expect it.inbox.codes().keys() == ["olli", "riitta"]
    move_clock(24h)
    late = it.open("olli")
    expect late.has_text(css(".alert"), "Your answer was due on March 2, 2027.")
    late.click("Renew")
    expect it.choice("Olli") == :renew and late.is_visible("Peg 2 is renewed for 2026–27.")
  })
}

test "a link doesn't name the borrower, and can't take a lent peg back" with test_tabs {
  play(() => {
    var it = Mailed()
    tab = it.open("maija")
    tab.click("Rest for a winter")
    expect it.inbox.collect().size == 1
    it.club.accept("Aino", :winter)
    [notice] = it.inbox.collect() else never
    expect (notice.to, notice.subject) == ("maija", "Peg 1 is lent for 2026–27")
    tab.click("Renew")
    expect tab.has_text(css("body"), "A borrower has already accepted this peg.")
    expect tab.is_visible("Someone has peg 1 for this winter. It comes back in 2027–28.")
    expect tab.is_disabled("Renew") and it.choice("Maija") == :rest
    expect tab.received_text().contains("Maija")
    for secret in ["Aino", "040 123", "@example.com"] {
      expect not tab.received_text().contains(secret) and not notice.text.contains(secret)
    }

    it.club.secretary.send(Server.offers.hand_back(it.club.id("Aino"), 2026))
    it.club.accept("Eero", :winter)
    expect it.inbox.subjects() == []
  })
}

test "of a Renew by link and a borrower's yes at the same moment, exactly one is saved" {
  play(() => {
    var it = Mailed()
    anonymous().send(answering(it.code("maija"), :undecided, :rest))
    _ = it.inbox.collect()
    var racers = [
      (anonymous(), answering(it.code("maija"), :rest, :renew)),
      (copy it.club.secretary, Server.offers.accept(it.club.offer("Aino", :winter))),
    ]
    yes_goes_first = each(false, true)
    if yes_goes_first { racers.reverse() }
    simulate(only: [], () => {
      var statuses = tasks.map_index(2, i => racers[i].0.post_call(racers[i].1).status())
      if yes_goes_first { statuses.reverse() }
      (place, has_renewed) = (it.club.card("Maija").place else never, statuses[0] == 200)
      expect statuses.sorted() == [200, 400]
      expect (place.choice is :renew) == has_renewed and (place.borrower == "Aino") != has_renewed
      expect it.inbox.subjects() == [
        if has_renewed {
          "maija: Your answer for 2026–27: Renew"
        } else {
          "maija: Peg 1 is lent for 2026–27"
        },
      ]
    })
  })
}

test "a leaver is warned and then held, and their link dies when the peg is given away"
    with test_tabs {
  play(() => {
    it = Mailed()
    tab = it.open("olli")
    tab.click("Leave the club")
    expect tab.is_visible("Give up peg 2 for good?") and it.choice("Olli") == :undecided
    tab.click("Give it up")
    it.club.ring("Aino", :permanent, :thinking)
    tab.click("Renew")
    expect tab.has_text(css("body"), "so the answer can't change.") and it.choice("Olli") == :leave
    it.club.accept("Aino", :permanent)
    tab.reload()
    expect tab.is_visible(dead_page) and tab.is_visible("Please ask the secretary.")
    made_up = each("", "x", "0123456789abcdef0123456789abcdef")

    // The first line of a screen is its address.
    stranger = open_tab("/letter#{made_up}", browser: "stranger")
    expect tab.screen().lines()[1..] == stranger.screen().lines()[1..]
    [dead, unknown] = [it.code("olli"), made_up].map(
      code => anonymous().post_call(answering(code, :renew, :rest))
    ) else never
    expect dead.status() == 404 and (dead.status(), dead.body) == (unknown.status(), unknown.body)
    expect it.club.card("Aino").place?.peg == 2 and it.choice("Aino") == :renew
  })
}

test "a link stays dead if its member gets a peg again in the same season" {
  play(() => {
    var club = Club(2, ["Maija", "Olli"]), inbox = Inbox()
    _ = club.send_letters()
    codes = inbox.codes().values()
    club.choose("Olli", :leave)
    if each(false, true) {
      club.take_down(2)
    } else {
      club.add_waiting(["Aino"])
      club.accept("Aino", :permanent)
    }

    club.secretary.send(Server.hut.add_peg(2026))
    club.secretary.send(Server.waiting.add_again(club.id("Olli")))
    club.accept("Olli", :permanent)
    expect names_behind(codes) == ["Maija", ""]
    expect anonymous().send(answering(codes[1], :renew, :leave)) fails e and e.kind is :not_found
  })
}

test "links die for good with a change of address or when cancelled, and not with other edits" {
  play(() => {
    var it = Mailed()
    it.club.set_address("Maija", each("moved@example.com", ""))
    it.club.set_address("Maija", "Maija@example.com")
    it.club.secretary.send(Server.letters.cancel_links(it.club.id("Olli")))
    it.club.rewrite("Riitta", saved => Details { ..saved, phone: "050 777", note: "Works nights" })
    expect names_behind(it.codes.values()) == ["", "", "Riitta"]
    _ = it.club.send_letters()
    fresh = it.inbox.codes()
    expect fresh.keys() == ["maija", "olli"] and names_behind(fresh.values()) == ["Maija", "Olli"]
    expect names_behind(it.codes.values()) == ["", "", "Riitta"]
  })
}

test "links go on working after a swap, and they and a receipt have the new numbers"
    with test_tabs {
  play(() => {
    var club = club_with_an_empty_peg(), inbox = Inbox()
    _ = club.send_letters()
    codes = inbox.codes()
    var it = Mailed { club, inbox, codes }
    it.club.move("Maija", 3)
    maija = it.open("maija")
    expect maija.is_visible("Hei, Maija. Yours is peg 3.")
    expect it.open("riitta").is_visible("Hei, Riitta. Yours is peg 1.")
    maija.click("Rest for a winter")
    [receipt] = it.inbox.collect() else never
    expect receipt.to == "maija" and receipt.text.contains("your answer for peg 3 in")
    expect it.choice("Maija") == :rest and it.choice("Riitta") == :undecided
  })
}

test "a new season sends nothing and kills every link, even on a page that's open" with test_tabs {
  play(() => {
    var it = Mailed()
    tab = it.open("riitta")
    it.club.open_next_season()
    expect it.inbox.subjects() == []
    tab.click("Rest for a winter")
    expect tab.is_visible(dead_page) and it.choice("Riitta") == :undecided
    expect names_behind(it.codes.values()) == ["", "", ""]
    expect anonymous().send(answering(it.code("riitta"), :undecided, :rest, year: 2027)) fails _
    expect it.club.send_letters(2026) fails e and e.message.contains("A new season")
    _ = it.club.send_letters(2027)
    expect it.inbox.subjects()
      == ["maija", "olli", "riitta"].map(name => "{name}: Will you swim in 2027–28?")
  })
}

test "a link works the same in another member's browser, and leaves them signed in" with test_tabs {
  play(() => {
    (it, olli) = (Mailed(), joined("olli"))
    tab = olli.open_tab("/letter#{it.code("maija")}")
    expect tab.screen() == it.open("maija").screen()
    tab.click("Rest for a winter")
    expect it.choice("Maija") == :rest and it.choice("Olli") == :undecided
    tab.visit("/")
    expect tab.is_visible("Hei, Olli. Yours is peg 2.")
    tab.visit("/season")
    expect not tab.is_visible("Send the letters")
    expect olli.send(Server.letters.send(2026)) fails e and e.kind is :forbidden
    expect olli.send(Server.letters.cancel_links(it.club.id(each("Maija", "Olli")))) fails e
      and e.kind is :forbidden
  })
}

test "a link works in a browser whose session has ended, before or after it was opened"
    with test_tabs {
  play(() => {
    (it, olli, ends_first) = (Mailed(), joined("olli"), each(false, true))
    everyone = it.club.secretary.send(Server.people.list())
    disabling = Server.people.set_disabled(
      everyone.first_where(person => person.name == "olli")?.id else never,
      true,
    )
    if ends_first { it.club.secretary.send(disabling) }
    tab = olli.open_tab("/letter#{it.code("maija")}")
    if not ends_first { it.club.secretary.send(disabling) }
    tab.click("Renew")
    expect it.choice("Maija") == :renew and tab.is_visible("Peg 1 is renewed for 2026–27.")
  })
}

test "an answer from a link's page that's out of date is refused" with test_tabs {
  play(() => {
    it = Mailed()
    tab = it.open("riitta")
    it.club.choose("Riitta", :leave)
    tab.click("Renew")
    expect tab.has_text(css("body"), "changed") and it.choice("Riitta") == :leave
    expect tab.attribute("Leave the club", "aria-pressed") == "true"
  })
}

test "a second link that's opened in the same tab answers for its own member" with test_tabs {
  play(() => {
    it = Mailed()
    tab = it.open("maija")
    tab.visit("/letter#{it.code("olli")}")
    tab.click("Renew")
    expect it.choice("Maija") == :undecided and it.choice("Olli") == :renew
  })
}

test "pressing the answer that's showing on a link's page is checked like any other press"
    with test_tabs {
  play(() => {
    var it = Mailed()
    tab = it.open("maija")
    tab.click("Renew")
    expect it.inbox.subjects() == ["maija: Your answer for 2026–27: Renew"]
    tab.click("Renew")
    expect it.inbox.subjects() == [] and tab.count(css("[role=alert]:not(:empty)")) == 0

    it.club.choose("Maija", :leave)
    tab.click("Renew")
    expect tab.has_text(css("body"), "has changed since you saw it")
      and it.choice("Maija") == :leave
    expect tab.attribute("Leave the club", "aria-pressed") == "true"
    tab.click("Renew")
    expect tab.is_visible("Peg 1 is renewed for 2026–27.") and it.choice("Maija") == :renew
    expect not tab.has_text(css("body"), "has changed since you saw it")

    it.club.secretary.send(Server.letters.cancel_links(it.club.id("Maija")))
    tab.click("Renew")
    expect tab.is_visible(dead_page)
  })
}
