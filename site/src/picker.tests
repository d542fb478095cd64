import test_tabs { css, open_tab, wait }
import ./page_steps {
  borrow, cancel_sheet, double_tap, open_picker, restore, restore_everything, scores, undo,
}

with test_tabs

test "one borrowed key strikes out all that relies on it, until it's undone" {
  tab = open_tab("/")
  restore_everything(tab)
  borrow(tab, "Backups", "Key")
  expect scores(tab) == ["12", "7"]
  expect tab.texts(css(".is-borrowed h2")) == ["Backups"]
  expect tab.texts(css(".is-struck h2")) == ["Files", "Database", "Payroll", "Web shop"]
  undo(tab)
  expect scores(tab) == ["12", "12"]
}

test "a borrowing doesn't restore its system, and restoring it doesn't clear the borrowing" {
  tab = open_tab("/")
  borrow(tab, "Vault", "Password")
  expect scores(tab) == ["0", "0"]
  restore(tab, ["Vault"])
  expect scores(tab) == ["1", "0"]
}

test "each row says what it borrowed, or who struck it out" {
  tab = open_tab("/")
  for item in ["Document", "Key", "Key"] { borrow(tab, "Vault", item) }
  borrow(tab, "Phones", "Installer")
  borrow(tab, "Logins", "Password")
  expect tab.texts(css(".verdict"))[1..10] == [
    "Needs Power",
    "Borrowed key ×2, document",
    "Borrowed installer",
    "Borrowed password",
    "Struck out by Vault",
    "Struck out by Vault and Logins",
    "Struck out by Vault and Logins",
    "Struck out by Vault",
    "Struck out by Vault and 2 more",
  ]
}

test "the picker says what's at stake, and backing out of it records nothing" {
  tab = open_tab("/")
  open_picker(tab, "Vault")
  expect tab.texts(css(".stakes")) == ["That strikes it out, with the 8 systems that rely on it."]
  cancel_sheet(tab)
  open_picker(tab, "Email")
  expect tab.texts(css(".stakes")) == ["That strikes it out, with the 1 system that relies on it."]
  tab.press("escape")
  wait(500ms)
  open_picker(tab, "Payroll")
  expect tab.texts(css(".stakes")) == ["That strikes it out. Nothing else relies on it."]
  tab.reload()
  expect tab.count(css("dialog")) == 0 and tab.is_disabled(css(".undo"))
}

test "a double tap neither chooses by accident nor counts twice" {
  tab = open_tab("/")
  tab.click("Borrowed for Vault")
  tab.click("Installer")
  tab.click("Cancel")
  wait(500ms)
  tab.double_click("Key")
  wait(500ms)
  expect tab.count(css("dialog")) == 0
  expect tab.texts(css(".is-borrowed .verdict")) == ["Borrowed key"]
}

test "a double tap on Cancel doesn't reach the Undo button that's behind it" {
  tab = open_tab("/")
  tab.resize(390, 760)
  restore(tab, ["Power"])
  open_picker(tab, "Vault")
  double_tap(tab, "Cancel", 330, 20)
  wait(500ms)
  expect tab.count(css("dialog")) == 0
  expect scores(tab) == ["1", "1"]
}
