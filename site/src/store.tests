import test_tabs { BrowserTab, open_tab }
import ./ui/pages { alerts, pick, rows }

with test_tabs

test "renaming a promise doesn't take back the extension that another tab gave it" {
  (tab, other) = (open_tab("/agreements"), open_tab("/agreements"))
  tab.click("Alder espresso contract")
  other.click("Alder espresso contract")
  other.type("Promised through", "2028-12-31")
  other.click("Save")
  tab.type("Name", "Alder beans")
  tab.click("Save")
  expect rows(other, having: "$49.50")[0].ends_with("to Dec 31, 2028")
  expect alerts(tab) == ["This has changed since you opened it. Cancel, and open it again."]

  tab.click("Cancel")
  tab.click("Alder espresso contract")
  tab.type("Name", "Alder beans")
  tab.click("Save")
  expect rows(other, having: "Alder beans")[0].ends_with("to Dec 31, 2028")
}
