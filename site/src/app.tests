import test_tabs { css, open_blank_tab, open_tab, role, wait }
import ./ui/pages { figures, pick, rows }

with test_tabs

test "a tab that's left open overnight moves on to the new day" {
  tab = open_tab("/")
  wait(16h)
  expect tab.value("As of") == "2027-03-02"
}

test "the example in README.md runs as shown, on any day" {
  set_time_limit(2m)

  // The increase starts with the next month. These are its nearest and furthest, and a leap day.
  (days, today) = each((0, "2027-03-01"), (305, "2027-12-31"), (365, "2028-02-29"))
  tab = open_blank_tab()
  wait(24h * days)
  tab.visit("/")
  expect tab.value("As of") == today and tab.texts(css("h1")) == ["Alder Street Coffee"]
  tab.click("Espresso beans, 5 lb")
  expect tab.texts(css(".answer strong")) == ["$49.50"]
  expect tab.texts(css(".ladder li")) == [
    "Alder espresso contract Alder Street Coffee · Espresso beans, 5 lb $49.50 Applies",
    "Café coffee program Cafés · Beverages 8% off, 12% off from 12 Outranked, would be $53.36",
    "Café terms Cafés · All products 4% off Outranked, would be $55.68",
    "List price $58.00 Outranked",
  ]

  tab.click("Close")
  tab.click("Increase")
  pick(tab, "On", "Espresso")
  expect figures(tab) == ["11 of 12", "4.72%", "1", "0"]
  tab.click(role(:tab, "Raised"))
  expect rows(tab, having: "Juniper")[0].contains("$53.36 $56.03")
  tab.click(role(:tab, "Shielded"))
  expect rows(tab, having: "Alder")[0].contains("$49.50 $49.50 $56.03 from")

  tab.type("Your costs rise by, in %", "5")
  tab.click(role(:tab, "Thin margins"))
  expect rows(tab, having: "Alder")[0].ends_with("17.17% 13.03%")
  expect tab.is_visible("Margins under 15%") and tab.stored(:unsent, "book") is none
}

test "every screen fits a phone and a tablet" {
  set_time_limit(120s)
  tab = open_tab("/")
  for width in [360, 800, 940] {
    tab.resize(width, 800)
    for address in [
      "/", "/customers/11", "/products", "/agreements", "/increase", "/views", "/import",
    ] {
      tab.visit(address)
      expect (width, address, tab.overflows_horizontally(css("html"))) == (width, address, false)
    }
  }
}

test "random use of each screen never breaks the page" {
  set_time_limit(6m)
  open_tab(each("/", "/products", "/agreements", "/increase", "/views", "/import"))
    .run_random_steps(50)
}

test "the top bar's links stop short of its date" {
  set_time_limit(120s)
  tab = open_tab("/import")
  for width in [770, 866, 1010, 1170] {
    tab.resize(width, 800)
    (link, tools) = (tab.bounding_box("Import"), tab.bounding_box(css(".tools")))
    expect (width, link.x + link.width <= tools.x) == (width, true)
  }
}
