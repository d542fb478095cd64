import test_tabs { css, open_tab, wait }
import ./helpers { LockedClipboard }
import ./thumb { borrow, restore, restore_everything, undo }

with test_tabs

test "the fixes are shown and copied with the most damaging first" {
  tab = open_tab("/")
  restore_everything(tab)
  borrow(tab, "Phones", "Installer")
  borrow(tab, "Phones", "Installer")
  borrow(tab, "Backups", "Key")
  tab.click("Fixes")
  expect tab.texts(css(".fix-count")) == ["2"]
  expect tab.texts(css(".fix .callout")) == ["1", "2"]
  expect tab.texts(css(".damage")) == ["5 out", "2 out"]
  shown = tab.texts(css(".summary, .fix h3, .fix p"))
  expect shown == [
    "12 of 12 systems running, and 5 would really have come back. The team borrowed 3 times.",
    "Backups: key borrowed once",
    "Keep spares of its keys, such as the encryption key, in an off-site safe.",
    "Strikes out Backups, Files, Database, Payroll and Web shop.",
    "Real score with the fixes down to here: 10 of 12.",
    "Phones: installer borrowed twice",
    "Copy its installers, such as the PBX image, to an offline disk kept off site.",
    "Strikes out Phones and Help desk.",
    "Real score with the fixes down to here: 12 of 12.",
  ]

  tab.click("Copy the list")
  expect tab.is_visible("Copied.")
  copied = tab.copied() else ""
  expect shown.all(line => copied.contains(line))
  expect copied.contains("1. Backups") and copied.contains("2. Phones")
}

test "the list follows undo, back to when there was nothing to copy" {
  tab = open_tab("/")
  restore(tab, ["Power"])
  borrow(tab, "Vault", "Key")
  tab.click("Fixes")
  expect tab.count(css(".fix")) == 1
  undo(tab)
  expect tab.count(css(".fix, .fix-count")) == 0
  expect tab.has_text(css(".unrestored"), "unproven: Network, Vault,")
  expect tab.is_visible("Copy the list")
  wait(500ms)
  undo(tab)
  expect tab.has_text(css(".prose"), "Nothing to fix yet.")
  expect not tab.is_visible("Copy the list")
}

test "a list that's copied the next day has the day when the drill began" {
  tab = open_tab("/")
  restore(tab, ["Power"])
  wait(24h)
  restore(tab, ["Vault"])
  tab.click("Fixes")
  tab.click("Copy the list")
  expect (tab.copied() else "").starts_with("Restore drill, Mar 1, 2027\n")
}

test "if the browser won't copy, the list is offered as text" with Copier = LockedClipboard {} {
  tab = open_tab("/")
  borrow(tab, "Vault", "Key")
  tab.click("Fixes")
  tab.click("Copy the list")
  expect not tab.is_visible("Copied.")
  expect tab.value(css("textarea")).contains("1. Vault: key borrowed once")
  tab.click("Done")
  expect tab.count(css("dialog")) == 0
}
