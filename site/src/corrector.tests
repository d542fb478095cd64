import test_tabs { BrowserTab, css, open_tab, role, wait }
import ./page_steps {
  borrow, cancel_sheet, choice, choose, correct, log_line, notices, open_line, restore, save_office,
  scores, undo,
}
import ./sample { Sample }

with test_tabs

fn log(tab: BrowserTab) -> List<Text> {
  tab.click("Log")
  tab.texts(css(".event"))
}

fn fixes(tab: BrowserTab) -> List<Text> {
  tab.click("Fixes")
  tab.texts(css(".fix h3"))
}

fn verdict(tab: BrowserTab, system: Sample) -> Text {
  tab.click("Systems")
  tab.texts(css(".verdict"))[Int(system)]
}

// Five systems are restored a minute apart, and the third was a slip.
fn phones_corrected_to_vault() -> BrowserTab {
  tab = open_tab("/")
  for label in ["Power", "Network", "Phones", "Logins", "Backups"] {
    restore(tab, [label])
    wait(1m)
  }

  expect scores(tab) == ["5", "3"]
  open_line(tab, 3)
  expect tab.texts(css("dialog :is(p, h2)")) == ["Phones restored", "Which system was it?"]
  choose(tab, "Vault")
  tab
}

test "a corrected Restored keeps its time and its place, and outlasts a reload" {
  tab = phones_corrected_to_vault()
  expect tab.count(css("dialog")) == 0 and tab.is_visible("Service log")
  for _ in 0..2 {
    expect scores(tab) == ["5", "5"]
    expect log(tab)
      == ["Backups", "Logins", "Vault", "Network", "Power"].map(label => "{label} restored")
    expect tab.texts(css("time")) == ["9:04 AM", "9:03 AM", "9:02 AM", "9:01 AM", "9:00 AM"]
    expect verdict(tab, :phones) == "Needs Network"
    expect tab.texts(css(".undo small")) == ["Backups restored"]
    tab.reload()
  }
}

// That drill goes on, with a borrowing that also went to the wrong system.
fn password_corrected_to_backups() -> BrowserTab {
  tab = phones_corrected_to_vault()
  tab.click("Systems")
  borrow(tab, "Logins", "Password")
  restore(tab, ["Database"])
  expect scores(tab) == ["6", "5"]
  open_line(tab, 2)
  expect tab.texts(css("dialog p")) == ["Logins password borrowed"]
  expect tab.texts(css("dialog button:enabled")) == Sample.all.map(it => "{it.label}") + ["Cancel"]
  choose(tab, "Backups")
  tab
}

test "a corrected borrowing keeps what was borrowed, and its strikes and its fix follow" {
  tab = password_corrected_to_backups()
  expect scores(tab) == ["6", "4"] and verdict(tab, :logins) == "Really back"
  said: List<Text> = [
    "Backups: password borrowed once",
    "Strikes out Backups, Files, Database, Payroll and Web shop.",
    "Real score after fix 1: 6 of 12.",
  ]
  tab.click("Fixes")
  expect tab.texts(css(".fix h3, .loss, .outlook")) == said
  tab.click("Copy the list")
  expect said.all(sentence => (tab.copied() else "").contains(sentence))
}

test "a correction replaces Took back, and Undo takes back the tap and not the correction" {
  tab = password_corrected_to_backups()
  undo(tab)
  open_line(tab, 1)
  expect scores(tab) == ["5", "4"] and tab.is_visible("Took back: Database restored")
  tab.click(choice("Vault"))
  expect (scores(tab), notices(tab)) == (["5", "2"], ["Corrected from Backups to Vault"])
  expect tab.texts(css(".undo small")) == ["Vault password borrowed"]
  wait(500ms)
  undo(tab)
  expect scores(tab) == ["5", "5"] and fixes(tab) == []
}

test "corrections split, join and reorder the fixes" {
  tab = open_tab("/")
  for label in ["Payroll", "Help desk", "Payroll"] { borrow(tab, label, "Key") }
  correct(tab, 3, "Web shop")
  expect fixes(tab) == ["Web shop", "Help desk", "Payroll"].map(it => "{it}: key borrowed once")
  correct(tab, 1, "Help desk")
  expect fixes(tab) == ["Web shop: key borrowed once", "Help desk: key borrowed twice"]

  saved = tab.stored(:unsent, "drill")
  open_line(tab, 3)
  cancel_sheet(tab)
  correct(tab, 3, "Web shop")
  expect tab.count(css("dialog")) == 0 and tab.stored(:unsent, "drill") == saved
  expect fixes(tab) == ["Web shop: key borrowed once", "Help desk: key borrowed twice"]
}

test "after a correction, it's the new system that an edit has to keep" {
  tab = phones_corrected_to_vault()
  save_office(tab, "Power / Network / Phones / Logins / Backups")
  expect tab.texts(role(:alert)) == ["Vault has taps in this drill, so it must stay."]
  tab.click("Cancel")
  save_office(tab, "Power / Network / Vault / Logins / Backups")
  expect scores(tab) == ["5", "5"] and tab.texts(css(".score small")) == ["of 5", "of 5"]
}

test "the Log offers a correction only while it has taps" {
  tab = open_tab("/")
  restore(tab, ["Power"])
  tab.click("Log")
  expect tab.is_visible("Tap a line to correct its system.")
  undo(tab)
  expect not tab.is_visible("Tap a line to correct its system.")
}

test "a Restored can't go to a system that's restored already, and the sheet says so" {
  tab = open_tab("/")
  restore(tab, ["Power", "Phones", "Vault"])
  open_line(tab, 2)
  expect tab.texts(css("dialog b")) == Sample.all.map(it => "{it.label}")
  taken: List<Text> = ["Power Already restored", "Vault Already restored"]
  expect tab.texts(css("dialog :disabled")) == taken
  tab.click(choice("Network"))
  expect tab.texts(css("dialog :disabled")) == taken
}

test "backing out, or choosing the same system, neither ends Took back nor tries to save" {
  tab = open_tab("/")
  restore(tab, ["Power", "Vault"])
  undo(tab)
  tab.set_storage_full(true)
  open_line(tab, 1)
  match each(1, 2, 3) {
    1 => tab.click("Cancel")
    2 => tab.press("escape")
    else => tab.click(choice("Power"))
  }

  wait(500ms)
  expect tab.count(css("dialog")) == 0 and tab.count(role(:alert)) == 0
  expect log(tab) == ["Power restored"] and tab.is_visible("Took back: Vault restored")
}

test "the sheet ignores taps for 0.3 seconds as it opens and as it closes" {
  tab = open_tab("/")
  borrow(tab, "Power", "Key")
  tab.click("Log")
  tab.click(log_line(1))
  wait(299ms)
  for target in [choice("Email"), "Cancel"] { tab.click(target) }
  wait(1ms)
  tab.click(choice("Vault"))
  wait(299ms)
  tab.click(choice("Files"))
  wait(1ms)
  expect tab.count(css("dialog")) == 0 and log(tab) == ["Vault key borrowed"]
}

test "a correction says what it did, and newer words replace the older" {
  tab = open_tab("/")
  restore(tab, ["Power", "Network", "Vault", "Phones"])
  expect scores(tab) == ["4", "4"]
  correct(tab, 3, "Email")
  expect (scores(tab), notices(tab)) == (["4", "2"], ["Corrected from Network to Email"])
  correct(tab, 3, "Network")
  expect (scores(tab), notices(tab)) == (["4", "4"], ["Corrected from Email to Network"])
  undo(tab)
  expect (scores(tab), notices(tab)) == (["3", "3"], ["Took back: Phones restored"])
}

test "its words cover no button and move none, and go after five seconds or at the next tap" {
  set_time_limit(120s)
  tab = open_tab("/")
  tab.resize(390, 760)
  borrow(tab, "Payroll", "Key")
  tab.click("Log")
  buttons = tab.bounding_boxes(css("button"))
  correct(tab, 1, "Vault")
  expect notices(tab) == ["Corrected from Payroll to Vault"]
  words = tab.bounding_box(css(".notice"))
  expect tab.bounding_boxes(css("button")) == buttons and not buttons.any(it => it.overlaps(words))
  wait(4500ms)
  expect notices(tab) == []

  open_line(tab, 1)
  cancel_sheet(tab)
  correct(tab, 1, "Vault")
  expect notices(tab) == []

  correct(tab, 1, "Power")
  expect notices(tab) == ["Corrected from Vault to Power"]
  tab.click("Systems")
  restore(tab, ["Vault"])
  expect (scores(tab), notices(tab)) == (["1", "1"], [])
}
