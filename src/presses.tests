// Pressing an answer saves it, finds it already saved, or says why not. These try every press on
// each screen that shows a member's answer, whatever happens to the book in the meantime.
import test_tabs { BrowserTab, css, open_tab }
import server/scenarios { wait }
import ./account { joined }
import ./club { Club }
import ./inbox { Inbox }
import ./main { play }
import ./peg { Choice }

with scenarios, test_tabs

type Screen = link | own_page | card

const answers = [Choice.renew, Choice.rest, Choice.leave]

table label_of(choice: Choice) -> Str {
  :undecided => ""
  :renew     => "Renew"
  :rest      => "Rest for a winter"
  :leave     => "Leave the club"
}

// Opens a screen that shows this answer of Maija's.
fn showing(club: Club, screen: Screen, choice: Choice) -> BrowserTab {
  var inbox = Inbox()
  _ = club.send_letters()
  code = inbox.collect()[0].code()
  club.choose("Maija", choice)
  wait(5s)
  match screen {
    :link => open_tab("/letter#{code}")
    :own_page => joined("maija").open_tab("/")
    :card => club.secretary.open_tab("/book/{club.id("Maija")}")
  }
}

// Only a new Leave has to be confirmed.
fn press(tab: BrowserTab, choice: Choice, meanwhile: fn()) {
  is_new_leave = choice is :leave and marked_answer(tab) != label_of(:leave)
  tab.set_network(:late_request(2s), optional: true)
  tab.click(label_of(choice))
  if is_new_leave { tab.click("Give it up") }
  meanwhile()
  wait(5s)
}

fn marked_answer(tab: BrowserTab) -> Text {
  tab.texts(css(".choice[aria-pressed=true] strong")).join(" and ")
}

fn alerts(tab: BrowserTab) -> Text { tab.texts(css("[role=alert]")).join("") }

test "a press is saved, or is already saved, unless the book has another answer than the screen" {
  set_time_limit(5m)
  play(() => {
    (club, shown) = (Club(1, ["Maija"]), each(Choice.all))
    tab = showing(club, each(Screen.all), shown)
    (in_book, pressed) = (each(Choice.all), each(answers))
    var inbox = Inbox()
    press(tab, pressed, () => club.choose("Maija", in_book))
    stands = if in_book == shown { pressed } else { in_book }
    expect club.card("Maija").place?.choice == stands and marked_answer(tab) == label_of(stands)
    expect if in_book == shown { alerts(tab) == "" } else { alerts(tab).contains("changed") }
    expect inbox.collect().size == if stands == shown { 0 } else { 1 }
  })
}

test "someone who presses Renew again is told that it has changed, even if the peg is now lent" {
  play(() => {
    var club = Club(1, ["Maija"])
    club.add_waiting(["Aino"])
    tab = showing(club, each(Screen.all), :renew)
    press(tab, :renew, () => {
      club.choose("Maija", :rest)
      club.accept("Aino", :winter)
    })

    expect alerts(tab).contains("changed") and marked_answer(tab) == "Rest for a winter"
  })
}

test "a screen that has just caught up says so once, even for the answer that it now shows" {
  play(() => {
    (club, choice) = (Club(1, ["Maija"]), each(answers))
    tab = showing(club, each(Screen.own_page, Screen.card), :undecided)
    club.choose("Maija", choice)
    wait(15s)
    var inbox = Inbox()
    press(tab, choice, () => {})
    expect alerts(tab).contains("changed")
    press(tab, choice, () => {})
    expect alerts(tab) == "" and marked_answer(tab) == label_of(choice) and inbox.subjects() == []
  })
}

test "every press is told if the peg has gone" {
  set_time_limit(2m)
  play(() => {
    (club, screen) = (Club(2, ["Maija"]), each(Screen.all))
    tab = showing(club, screen, each(answers))
    press(tab, each(answers), () => {
      club.choose("Maija", :leave)
      club.take_down(1)
    })

    why = if screen is :link { "This link doesn't work" } else { "doesn't have a peg any more" }
    expect tab.has_text(css("body"), why) and tab.count(css(".choice")) == 0
  })
}
