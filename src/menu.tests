// The menus at the top of every screen that needs an account.
import test_tabs { BrowserTab, css }
import server/scenarios
import ./account { joined }
import ./club { club_with_an_empty_peg }
import ./main { play }

with scenarios, test_tabs

const current_link = "nav[aria-label=Main] [aria-current=page]"

test "a member gets back to her own page by the menu, on a phone too" {
  set_time_limit(2m)
  play(() => {
    _ = club_with_an_empty_peg()
    tab = joined("maija").open_tab("/")
    if each(false, true) { tab.resize(320, 800) }
    ways: List<List<Text>> = [["Hut"], ["Your menu", "Change password"]]
    for way in ways {
      for label in way { tab.click(label) }
      expect not tab.is_visible("Will you swim this winter?")
      tab.click("My winter")
      expect tab.is_visible("Hei, Maija. Yours is peg 1.")
      expect tab.texts(css(current_link)) == ["My winter"]
    }
  })
}

test "the secretary gets back to their own page by the menu" {
  play(() => {
    tab = club_with_an_empty_peg().secretary.open_tab("/")
    for label in ["Hut", "Calls", "Book", "Season"] {
      tab.click(label)
      tab.click("My winter")
      expect tab.is_visible("You keep the book") and tab.texts(css(current_link)) == ["My winter"]
    }
  })
}

// This finds the links by itself, so it covers those that are added later.
test "every link in the menus opens its screen from every screen, on a phone too" {
  set_time_limit(5m)
  play(() => {
    (club, is_secretary) = (club_with_an_empty_peg(), each(false, true))
    tab = (if is_secretary { copy club.secretary } else { joined("maija") }).open_tab("/")
    if each(false, true) { tab.resize(320, 800) }
    links = menu_links(tab)
    expect links.size >= if is_secretary { 7 } else { 3 }
    var screens = links.map(link => link.address) + ["/hut?year=2026"]
    if is_secretary {
      screens.extend(["/book?show=former", "/book/{club.id("Maija")}"])
    }

    for screen in screens {
      for link in links {
        tab.visit(screen)
        if not link.is_main { tab.click("Your menu") }
        tab.click(css("header a", text: link.label))
        expect tab.address() == link.address
        expect tab.texts(css(current_link)) == if link.is_main { [link.label] } else { [] }
      }
    }
  })
}

data MenuLink { label: Text, address: Text, is_main: Bool }

fn menu_links(tab: BrowserTab) -> List<MenuLink> {
  main_labels = tab.texts(css("nav[aria-label=Main] a"))
  tab.click("Your menu")
  (main_labels + tab.texts(css("a[role=menuitem]"))).map(label => {
    address = tab.attribute(css("header a", text: label), "href") else ""
    expect address.starts_with("/")
    MenuLink { label, address, is_main: main_labels.has(label) }
  })
}
