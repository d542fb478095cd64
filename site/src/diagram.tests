import test_tabs { BrowserTab, css, open_tab }
import ./thumb { borrow, cancel_picker, open_picker, restore, undo }

with test_tabs

fn parts(tab: BrowserTab, selector: Str) -> List<Text> { tab.texts(css(".part{selector} .name")) }

test "the diagram shows where each system stands" {
  tab = open_tab("/")
  restore(tab, ["Power", "Network", "Email", "Database"])
  borrow(tab, "Logins", "Key")
  expect parts(tab, ".running") == ["Power", "Network", "Email", "Database"]
  expect parts(tab, ".is-real") == ["Power", "Network"]
  expect parts(tab, ".is-waiting") == ["Database"]
  expect parts(tab, ".is-borrowed") == ["Logins"]
  expect parts(tab, ":has(.strike)") == ["Logins", "Email", "Files", "Help desk", "Payroll"]
  expect tab.count(css(".is-real .wire")) == 4
  expect tab.count(css(".is-borrowed .wire, .is-struck .wire")) == 4
  undo(tab)
  expect tab.count(css(".strike")) == 0
}

test "the first wire to go live runs from Power down to Network" {
  tab = open_tab("/")
  expect tab.count(css(".wire")) == 15
  restore(tab, ["Power"])
  expect tab.attribute(css(".is-real .wire"), "points") == "35,36 35,47"
  borrow(tab, "Network", "Key")
  expect tab.attribute(css(".part.is-borrowed"), "transform") == "translate(0 47)"
}

test "while the picker is open, the diagram outlines what would be lost" {
  tab = open_tab("/")
  open_picker(tab, "Database")
  expect parts(tab, ".at-risk") == ["Database", "Payroll", "Web shop"]
  cancel_picker(tab)
  expect parts(tab, ".at-risk") == []
}

test "a strike stays clear of its box's name" {
  tab = open_tab("/")
  tab.resize(390, 760)
  for label in ["Power", "Vault"] { borrow(tab, label, "Key") }
  strikes = tab.bounding_boxes(css(".strike"))
  expect strikes.size == 12
  for name in tab.bounding_boxes(css(".part .name")) {
    expect not strikes.any(strike => strike.overlaps(name))
  }
}
