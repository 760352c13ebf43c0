// The menus at the top of every screen that needs an account.
import test_tabs { css }
import server/scenarios
import ./account { joined }
import ./club { club_with_an_empty_peg }
import ./main { play }

with scenarios, test_tabs

const current_link = "nav [aria-current=page]"

test "a member gets back to her own page by the menu, on a phone too" {
  set_time_limit(2m)
  play(() => {
    _ = club_with_an_empty_peg()
    tab = joined("maija").open_tab("/")
    if each(false, true) { tab.resize(320, 800) }
    ways: List<List<Text>> = [["Hut"], ["Your menu", "Change password"]]
    for way in ways {
      for label in way { tab.click(label) }
      expect not tab.is_visible("Will you swim this winter?")
      tab.click("My winter")
      expect tab.is_visible("Hei, Maija. Yours is peg 1.")
      expect tab.texts(css(current_link)) == ["My winter"]
    }
  })
}

test "the secretary gets back to their own page by the menu" {
  play(() => {
    tab = club_with_an_empty_peg().secretary.open_tab("/")
    for label in ["Hut", "Calls", "Book", "Season"] {
      tab.click(label)
      tab.click("My winter")
      expect tab.is_visible("You keep the book") and tab.texts(css(current_link)) == ["My winter"]
    }
  })
}
