import test_tabs { open_tab }
import ./pages { rows }

with test_tabs

test "each agreement is listed with its terms, its dates and its status" {
  tab = open_tab("/agreements")
  expect rows(tab).size == 22
  expect rows(tab, having: "pallet") == [
    "Flour by the pallet Everyone Bread flour, 50 lb 5% off from 20, 14% off from 50 In force From Sep 12, 2024",
  ]
  expect rows(tab, having: "Ended") == [
    "Juniper opening offer Juniper Café Chai syrup, 1 gal $19.00 Ended May 5, 2026 to Nov 1, 2026",
  ]
  expect rows(tab, having: "Never applies").map(row => row.first_bytes(11))
    == ["School milk", "Hotel terms"]
}

test "a status is as of the chosen day" {
  tab = open_tab("/agreements")
  tab.type("As of", "2026-05-04")
  tab.press("enter")
  expect rows(tab, having: "Juniper")[0].contains("Upcoming")
}
