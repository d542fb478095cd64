import test_tabs { BrowserTab, css, open_tab, wait }
import ./locked_clipboard { LockedClipboard }
import ./page_steps { borrow, restore, restore_everything, scores, undo }

with test_tabs

test "the fixes are shown and copied with the most damaging first" {
  tab = open_tab("/")
  restore_everything(tab)
  borrow(tab, "Phones", "Installer")
  borrow(tab, "Phones", "Installer")
  borrow(tab, "Backups", "Key")
  tab.click("Fixes")
  expect tab.texts(css(".fix-count")) == ["2"]
  expect tab.texts(css(".fix .callout")) == ["1", "2"]
  expect tab.texts(css(".damage")) == ["5 out", "2 out"]
  shown = tab.texts(css(".summary, .fix h3, .fix p"))
  expect shown == [
    "12 of 12 systems running, and 5 would really have come back. The team borrowed 3 times.",
    "Backups: key borrowed once",
    "Keep spares of its keys, such as the encryption key, in an off-site safe.",
    "Strikes out Backups, Files, Database, Payroll and Web shop.",
    "Real score after fix 1: 10 of 12.",
    "Phones: installer borrowed twice",
    "Copy its installers, such as the PBX image, to an offline disk kept off site.",
    "Strikes out Phones and Help desk.",
    "Real score after fixes 1 and 2: 12 of 12.",
  ]

  tab.click("Copy the list")
  expect tab.is_visible("Copied.")
  copied = tab.copied() else ""
  expect shown.all(line => copied.contains(line))
  expect copied.contains("1. Backups") and copied.contains("2. Phones")
}

fn expect_outlooks(tab: BrowserTab, expected: [Text]) {
  tab.click("Fixes")
  expect tab.texts(css(".outlook")) == expected
  tab.click("Copy the list")
  copied = tab.copied() else ""
  expect copied.lines().filter(line => line.contains("Real score")).map(line => "{line.trim()}")
    == expected
}

test "a fix that adds nothing names the other that its system needs" {
  tab = open_tab("/")
  restore_everything(tab)
  for item in ["Key", "Document"] { borrow(tab, "Backups", item) }
  expect_outlooks(tab, [
    "Real score after fix 1: 7 of 12. Backups also needs fix 2.",
    "Real score after fixes 1 and 2: 12 of 12.",
  ])
}

test "it names all of its own system's fixes further down, and none above" {
  tab = open_tab("/")
  restore_everything(tab)
  for item in ["Key", "Password", "Installer"] { borrow(tab, "Backups", item) }
  borrow(tab, "Logins", "Document")
  expect_outlooks(tab, [
    "Real score after fix 1: 4 of 12. Backups also needs fixes 2 and 4.",
    "Real score after fixes 1 and 2: 4 of 12. Backups also needs fix 4.",
    "Real score after fixes 1 to 3: 7 of 12.",
    "Real score after fixes 1 to 4: 12 of 12.",
  ])
}

test "with no other fix to name, it names what's still to restore" {
  tab = open_tab("/")
  restore(tab, ["Power", "Network", "Phones"])
  borrow(tab, "Web shop", "Installer")
  borrow(tab, "Phones", "Password")
  borrow(tab, "Logins", "Key")
  expect scores(tab) == ["3", "2"]
  expect_outlooks(tab, [
    "Real score after fix 1: 2 of 12. Still to restore: Vault and Logins.",
    "Real score after fixes 1 and 2: 3 of 12.",
    "Real score after fixes 1 to 3: 3 of 12. Still to restore: Vault, Backups, Database and Web shop.",
  ])
}

test "a system that's down and has four fixes says that it's down at the last of them" {
  tab = open_tab("/")
  for item in ["Key", "Password", "Document", "Installer"] { borrow(tab, "Power", item) }
  expect_outlooks(tab, [
    "Real score after fix 1: 0 of 12. Power also needs fixes 2, 3 and 4.",
    "Real score after fixes 1 and 2: 0 of 12. Power also needs fixes 3 and 4.",
    "Real score after fixes 1 to 3: 0 of 12. Power also needs fix 4.",
    "Real score after fixes 1 to 4: 0 of 12. Still to restore: Power.",
  ])
}

test "a row names what its system is waiting for, and so does its fix once it has borrowed" {
  tab = open_tab("/")
  payroll = css(".system:nth-child(11) .verdict")
  restore(tab, ["Payroll"])
  expect tab.texts(payroll) == ["Waiting for Power and 6 more"]
  restore(tab, ["Power", "Network", "Vault", "Logins"])
  expect tab.texts(payroll) == ["Waiting for Backups and 2 more"]
  restore(tab, ["Backups"])
  expect (scores(tab), tab.texts(payroll)) == (["6", "5"], ["Waiting for Files and Database"])
  borrow(tab, "Payroll", "Installer")
  borrow(tab, "Vault", "Key")
  expect (scores(tab), tab.texts(payroll)) == (["6", "2"], ["Borrowed installer"])
  expect_outlooks(tab, [
    "Real score after fix 1: 5 of 12.",
    "Real score after fixes 1 and 2: 5 of 12. Still to restore: Files and Database.",
  ])
  expect tab.texts(css(".fix h3, .damage"))
    == ["Vault: key borrowed once", "9 out", "Payroll: installer borrowed once", "1 out"]
}

test "the list follows undo, back to when there was nothing to copy" {
  tab = open_tab("/")
  restore(tab, ["Power"])
  borrow(tab, "Vault", "Key")
  tab.click("Fixes")
  expect tab.count(css(".fix")) == 1
  undo(tab)
  expect tab.count(css(".fix, .fix-count")) == 0
  expect tab.has_text(css(".unrestored"), "unproven: Network, Vault,")
  expect tab.is_visible("Copy the list")
  wait(500ms)
  undo(tab)
  expect tab.has_text(css(".prose"), "Nothing to fix yet.")
  expect not tab.is_visible("Copy the list")
}

test "a list that's copied the next day has the day when the drill began" {
  set_time_limit(120s)
  tab = open_tab("/")
  restore(tab, ["Power"])
  wait(24h)
  restore(tab, ["Vault"])
  tab.click("Fixes")
  tab.click("Copy the list")
  expect (tab.copied() else "").starts_with("Restore drill, Mar 1, 2027\n")
}

test "if the browser won't copy, the list is offered as text" with Copier = LockedClipboard {} {
  tab = open_tab("/")
  borrow(tab, "Vault", "Key")
  tab.click("Fixes")
  tab.click("Copy the list")
  expect not tab.is_visible("Copied.")
  expect tab.value(css("textarea")).contains("1. Vault: key borrowed once")
  tab.click("Done")
  expect tab.count(css("dialog")) == 0
}
