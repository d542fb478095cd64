import test_tabs { css, open_tab, role }
import ./drills_and_offices { borrowed, drill_of, restored }
import ./page_steps { borrow, restore, save_elsewhere, save_office, scores, tap_at, undo }

with test_tabs

test "the drill in README.md goes as it says" {
  tab = open_tab("/")
  save_office(tab, "SAN / Hosts: SAN / Email: Hosts / Phones")
  tab.click("Systems")
  restore(tab, ["SAN", "Hosts", "Phones"])
  expect scores(tab) == ["3", "3"]
  borrow(tab, "Hosts", "Password")
  expect scores(tab) == ["3", "2"]
  expect tab.texts(css(".part:has(.strike) .name")) == ["Hosts", "Email"]
  for label in ["Fixes", "Copy the list"] { tab.click(label) }
  expect tab.copied() == """
    Restore drill, Mar 1, 2027
    3 of 4 systems running, and 2 would really have come back. The team borrowed once.

    Fixes, most damaging first:

    1. Hosts: password borrowed once
       Seal its passwords in a break-glass envelope held off site.
       Strikes out Hosts and Email.
       Real score after fix 1: 3 of 4.

    Not restored, so still unproven: Email.
    """
}

test "a system counts as really back only once all that it relies on is" {
  tab = open_tab("/")
  expect scores(tab) == ["0", "0"]
  restore(tab, ["Phones", "Power"])
  expect scores(tab) == ["2", "1"]
  expect tab.count(css(".score:first-child .lit")) == 2
  expect tab.count(css(".score:last-child .lit")) == 1
  expect tab.texts(css(".verdict"))[..4]
    == ["Really back", "Needs Power", "Needs nothing else", "Waiting for Network"]
  restore(tab, ["Network"])
  expect scores(tab) == ["3", "3"]
}

test "tapping restored twice counts once, and takes one undo" {
  tab = open_tab("/")
  restore(tab, ["Vault", "Vault"])
  expect scores(tab) == ["1", "1"]
  expect tab.attribute("Vault restored", "aria-pressed") == "true"
  undo(tab)
  expect scores(tab) == ["0", "0"]
  expect tab.attribute("Vault restored", "aria-pressed") == "false"
  expect tab.is_disabled(css(".undo"))
}

test "the drill and its undo outlast a reload" {
  tab = open_tab("/")
  restore(tab, ["Network", "Power"])
  tab.reload()
  expect scores(tab) == ["2", "2"]
  expect tab.texts(css(".undo small")) == ["Power restored"]
  undo(tab)
  expect scores(tab) == ["1", "0"]
}

test "two tabs keep one tally" {
  (first, second) = (open_tab("/"), open_tab("/"))
  restore(first, ["Power"])
  restore(second, ["Power", "Vault"])
  expect scores(first) == ["2", "2"]
  undo(first)
  expect scores(second) == ["1", "1"]
}

test "Undo in a tab that slept through a borrowing doesn't take back that borrowing unseen" {
  tab = open_tab("/")
  restore(tab, ["Power"])
  tab.hide()
  save_elsewhere(tab, drill_of([restored("Power"), borrowed("Power", :key)]), is_heard: false)
  tab.show()
  expect tab.texts(css(".undo small")) == ["Power restored"]
  undo(tab)
  expect scores(tab) == ["1", "0"]
  expect tab.texts(css(".undo small")) == ["Power key borrowed"]
  undo(tab)
  expect scores(tab) == ["1", "1"]
}

test "she's told if the saved drill is damaged, and can carry on" {
  tab = open_tab("/")
  tab.store(:unsent, "drill", "scorched")
  tab.reload()
  expect tab.is_visible("The saved drill couldn't be read, so this is a new one.")
  restore(tab, ["Power"])
  expect scores(tab) == ["1", "1"] and tab.count(role(:alert)) == 0
}

test "she's told if a tap can't be saved" {
  tab = open_tab("/")
  tab.set_storage_full(true)
  restore(tab, ["Power", "Vault"])
  expect tab.has_text(role(:alert), "saved")
  expect scores(tab) == ["2", "2"]
}

test "with storage full, Undo is still under her thumb, and the warning stays" {
  tab = open_tab("/")
  tab.resize(390, 760)
  tab.set_storage_full(true)
  restore(tab, ["Power", "Network"])
  button = tab.bounding_box(css(".undo"))
  tap_at(tab, css("html"), button.x + button.width * 0.7, button.y + 15)
  restore(tab, ["Vault"])
  expect (scores(tab), tab.has_text(role(:alert), "saved")) == (["2", "2"], true)
}

test "after any fumbling, the scores agree with the buttons and the diagram" {
  set_time_limit(120s)
  tab = open_tab("/")
  for _ in 0..4 {
    tab.run_random_steps(25)
    tab.visit("/")
    (running, real) = (tab.count(css(".restored.latched")), tab.count(css(".part.is-real")))
    expect scores(tab) == ["{running}", "{real}"]
  }
}
