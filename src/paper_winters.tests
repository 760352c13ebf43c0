// The secretary ticks the cards of those who borrowed a winter before the book was started.
import test_tabs
import server/scenarios
import ./club { Club }
import ./main { play }

with scenarios

const tick = "Borrowed before this book"

test "someone who is copied in with the tick goes after a first-timer for a winter" with test_tabs {
  play(() => {
    club = Club(1, ["Riitta"])
    club.choose("Riitta", :rest)
    tab = club.secretary.open_tab("/book?show=waiting")
    tab.click("Add an applicant")
    tab.type("Full name", "Aino")
    tab.click(tick)
    tab.click("Add the card")
    tab.type("Full name", "Eero")
    tab.click("Add the card")
    expect club.line() == ["Aino", "Eero"] and club.due(:winter) == ["Eero"]
  })
}
