import test_tabs
import server/scenarios
import ./account { joined, signed_in }
import ./club { notice_for }
import ./main { play }

with scenarios

test "the secretary starts the book, and everyone sees its season" with test_tabs {
  play(() => {
    tab = signed_in("admin").open_tab("/season")
    tab.type("First winter", "2026–27")
    tab.type("Pegs in the hut", "12")
    tab.type("Members reply by", "2027-02-28")
    tab.click("Start the book")
    expect tab.is_visible("That day has already passed.")
    tab.type("Members reply by", "2027-03-01")
    tab.click("Start the book")
    expect joined("ann").open_tab("/").is_visible("Winter 2026–27")
  })
}

test "the book is started once, and only in this winter or the next" {
  play(() => {
    (admin, notice) = (signed_in("admin"), notice_for("2027-03-15"))
    expect admin.send(Server.seasons.open_first(2025, 4, notice)) fails e
      and e.message == "The winter of 2025–26 is over."
    expect admin.send(Server.seasons.open_first(2028, 4, notice)) fails e
      and e.message == "The winter of 2028–29 can't be opened until 2028."
    admin.send(Server.seasons.open_first(2027, 4, notice))
    expect admin.send(Server.seasons.open_first(2026, 4, notice)) fails e
      and e.message == "The book has already been started."
  })
}
