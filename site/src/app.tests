import test_tabs { css, open_tab, wait }

with test_tabs

test "a tab that's left open overnight moves on to the new day" {
  tab = open_tab("/")
  wait(16h)
  expect tab.value("As of") == "2027-03-02"
}

test "every screen fits a phone and a tablet" {
  set_time_limit(120s)
  tab = open_tab("/")
  for width in [360, 800, 940] {
    tab.resize(width, 800)
    for address in [
      "/", "/customers/11", "/products", "/agreements", "/increase", "/views", "/import",
    ] {
      tab.visit(address)
      expect (width, address, tab.overflows_horizontally(css("html"))) == (width, address, false)
    }
  }
}

test "random use of each screen never breaks the page" {
  set_time_limit(6m)
  open_tab(each("/", "/products", "/agreements", "/increase", "/views", "/import"))
    .run_random_steps(50)
}

test "the top bar's links stop short of its date" {
  set_time_limit(120s)
  tab = open_tab("/import")
  for width in [770, 866, 1010, 1170] {
    tab.resize(width, 800)
    (link, tools) = (tab.bounding_box("Import"), tab.bounding_box(css(".tools")))
    expect (width, link.x + link.width <= tools.x) == (width, true)
  }
}
