// An edit or a correction, while another tab or a full or damaged storage is in play.
import test_tabs { BrowserTab, css, open_tab, role, wait }
import ./drill { Tap }
import ./drills_and_offices { borrowed, drill_of, restored }
import ./office_text
import ./page_steps {
  borrow, choice, choose, correct, is_within, notices, open_editor, open_line, open_picker, restore,
  resume, save_elsewhere, save_office, scores, start_new_drill, undo,
}

with test_tabs

fn names(tab: BrowserTab) -> List<Text> { tab.texts(css(".part .name")) }

fn save_unheard(tab: BrowserTab, typed: Str, taps: [Tap]) {
  save_elsewhere(tab, drill_of(taps, office: office_text.parse(typed)), is_heard: false)
}

test "a tap in a tab that missed an edit goes to the system of that name" {
  tab = open_tab("/")
  save_unheard(tab, "SAN\nVAULT\nPower: SAN", [])
  restore(tab, ["Power"])
  expect scores(tab) == ["1", "0"] and tab.texts(css(".undo small")) == ["Power restored"]
  save_unheard(tab, "POWER\nSAN", [restored("Power")])
  undo(tab)
  expect scores(tab) == ["0", "0"] and tab.is_visible("Took back: POWER restored")
}

test "a tap for a system that another tab has taken out counts for no other" {
  tab = open_tab("/")
  save_unheard(tab, "SAN", [])
  restore(tab, ["Power"])
  expect (scores(tab), names(tab)) == (["0", "0"], ["SAN"])
}

test "an edit neither loses a tap that another tab has made, nor leaves out its system" {
  tab = open_tab("/")
  open_editor(tab)
  save_unheard(tab, "SAN\nPower", [restored("SAN")])
  tab.type(css("textarea"), "Power")
  tab.click("Save")
  expect tab.texts(role(:alert)) == ["SAN has taps in this drill, so it must stay."]
  tab.type(css("textarea"), "san")
  tab.click("Save")
  expect tab.texts(css(".event")) == ["san restored"]
}

test "a new drill keeps the office that another tab has saved" {
  tab = open_tab("/")
  restore(tab, ["Power"])
  for label in ["Log", "New drill"] { tab.click(label) }
  save_unheard(tab, "SAN\nPower", [restored("Power")])
  tab.click("Clear it all")
  expect (scores(tab), names(tab)) == (["0", "0"], ["SAN", "Power"])
}

test "the picker follows its system through another tab's edits, and closes if it's taken out" {
  (first, second) = (open_tab("/"), open_tab("/"))
  open_picker(first, "Vault")
  save_office(second, "SAN: VAULT / VAULT")
  expect first.is_visible("What was borrowed for VAULT?")
  expect first.texts(css(".at-risk .name")) == ["VAULT", "SAN"]
  save_office(second, "SAN")
  expect first.count(css("dialog")) == 0 and first.texts(css(".system h2")) == ["SAN"]
  save_office(second, "Vault")
  wait(1s)
  expect first.count(css("dialog")) == 0
}

test "an edit that can't be saved is used, with the drill's warning until a save works" {
  tab = open_tab("/")
  tab.set_storage_full(true)
  save_office(tab, "SAN: SAN")
  tab.click("Cancel")
  expect tab.count(role(:alert)) == 0
  save_office(tab, "SAN")
  expect names(tab) == ["SAN"] and tab.has_text(role(:alert), "This drill isn't being saved.")
  tab.set_storage_full(false)
  tab.click("Systems")
  restore(tab, ["SAN"])
  expect tab.count(role(:alert)) == 0
  tab.reload()
  expect (scores(tab), names(tab)) == (["1", "1"], ["SAN"])
}

test "if what's saved is damaged while the page is open, her office isn't called new or lost" {
  tab = open_tab("/")
  save_office(tab, "SAN")
  tab.store(:unsent, "drill", "scorched")
  expect tab.texts(role(:alert))
    == ["The saved drill couldn't be read. The next tap saves this one."]
  tab.click("Systems")
  restore(tab, ["SAN"])
  tab.reload()
  expect names(tab) == ["SAN"] and tab.count(role(:alert)) == 0
}

test "a correction that can't be saved is used, with the drill's warning until a save works" {
  tab = open_tab("/")
  restore(tab, ["Phones"])
  tab.set_storage_full(true)
  correct(tab, 1, "Vault")
  expect scores(tab) == ["1", "1"] and tab.has_text(role(:alert), "This drill isn't being saved.")
  tab.set_storage_full(false)
  correct(tab, 1, "Power")
  expect tab.count(role(:alert)) == 0
  tab.reload()
  expect tab.texts(css(".undo small")) == ["Power restored"]
}

test "two tabs correct different lines at once, while a third adds a tap" {
  (first, second, third) = (open_tab("/"), open_tab("/"), open_tab("/"))
  restore(third, ["Phones", "Email"])
  open_line(first, 1)
  open_line(second, 2)
  restore(third, ["Power"])
  choose(first, "Vault")
  expect second.texts(css("dialog :disabled b")) == ["Power", "Vault"]
  choose(second, "Network")
  for tab in [first, second] {
    expect tab.texts(css(".event")) == ["Power restored", "Vault restored", "Network restored"]
  }
}

test "the sheet closes if another tab undoes its tap, corrects it or starts a new drill" {
  (first, second) = (open_tab("/"), open_tab("/"))
  borrow(second, "Phones", "Key")
  open_line(first, 1)
  expect first.count(css("dialog")) == 1
  match each(1, 2, 3) {
    1 => undo(second)
    2 => correct(second, 1, "Vault")
    else => start_new_drill(second)
  }

  expect first.count(css("dialog")) == 0 and first.is_visible("Service log")
}

test "a tab that has missed a save corrects only the tap that it named, and still pauses" {
  (office, phones) = ("Power\nPhones\nVault", restored("Phones"))
  cases: List<(Str, List<Tap>, List<Text>)> = [
    (office, [phones, borrowed("Power", :key)], ["Power key borrowed", "Vault restored"]),
    (office, [phones, restored("Vault")], ["Vault restored", "Phones restored"]),
    (office, [], []),
    ("Power\nVault", [restored("Power")], ["Power restored"]),
    ("Power\nPhones", [phones], ["Phones restored"]),
  ]
  (typed, taps, log) = cases[each(0..5)]
  tab = open_tab("/")
  resume(tab, drill_of([phones]))
  open_line(tab, 1)
  save_unheard(tab, typed, taps)
  tab.click(choice("Vault"))
  expect tab.texts(css(".event")) == log and tab.texts(css("dialog p")) == ["Phones restored"]
  wait(500ms)
  expect tab.count(css("dialog")) == 0
}

test "a tap that brings in another tab's larger office scrolls to its system there" {
  tab = open_tab("/")
  tab.resize(390, 760)
  save_unheard(tab, "{List.filled_by(19, place => "Rack {place}").join("\n")}\nPower", [])
  restore(tab, ["Power"])
  name = tab.bounding_box(css(".part .name", text: "Power"))
  expect is_within(name, tab.bounding_box(css(".pane")))
}

test "whatever a tab has missed, and even if it can't save, it names a correction only if it made one" {
  (office, phones) = ("Power\nPhones\nVault", restored("Phones"))
  cases: List<(Str, List<Tap>, List<Text>)> = [
    (office, [phones, restored("Power")], ["Corrected from Phones to Vault"]),
    ("VAULT\nPHONES", [phones], ["Corrected from PHONES to VAULT"]),
    (office, [phones, restored("Vault")], []),
    (office, [], []),
    ("Power\nVault", [restored("Power")], []),
    ("Power\nPhones", [phones], []),
  ]
  (typed, taps, words) = cases[each(0..6)]
  tab = open_tab("/")
  resume(tab, drill_of([phones, restored("Email")]))
  correct(tab, 1, "Files")
  open_line(tab, 2)
  expect notices(tab) == ["Corrected from Email to Files"]
  save_unheard(tab, typed, taps)
  tab.set_storage_full(each(false, true))
  choose(tab, "Vault")
  expect notices(tab) == words
}
