import test_tabs { css }
import server/scenarios { wait }
import ./account { joined }
import ./club { Club }
import ./main { play }

with scenarios

test "a member rests, takes the peg back, and is asked before leaving" with test_tabs {
  play(() => {
    (club, tab) = (Club(2, ["Eero", "Aino"]), joined("aino").open_tab("/"))
    tab.click("Rest for a winter")
    expect tab.is_visible("Peg 2 is free to borrow. It can be taken back until a borrower accepts.")
    tab.click("Renew")
    expect tab.is_visible("Peg 2 is renewed for 2026–27.")
    tab.click("Leave the club")
    tab.click("Cancel")
    expect club.card("Aino").place?.choice == :renew
    tab.click("Leave the club")
    tab.click("Give it up")
    expect club.card("Aino").place?.choice == :leave
    expect club.card("Eero").place?.choice == :undecided
  })
}

test "an answer is late from the day after the reply date, and still counts" with test_tabs {
  play(() => {
    (club, aino) = (Club(1, ["Aino"]), joined("aino"))
    wait(24h)
    on_the_day = aino.open_tab("/")
    expect on_the_day.is_visible("Please answer by March 2, 2027.")
    on_the_day.close()
    wait(24h)
    tab = aino.open_tab("/")
    expect tab.has_text(css(".alert"), "Your answer was due on March 2, 2027.")
    tab.click("Renew")
    expect club.card("Aino").place?.choice == :renew
  })
}

test "a choice is refused from another member, or from a screen that's out of date" {
  play(() => {
    club = Club(2, ["Aino", "Eero"])
    leaving = club.choosing("Aino", :leave)
    expect joined("eero").send(leaving) fails e and e.kind is :not_found
    club.choose("Aino", :renew)
    expect joined("aino").send(leaving) fails e and e.code == "changed_elsewhere"
  })
}
