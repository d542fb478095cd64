import json
import random
import test_tabs { BrowserTab, css, open_tab, role }
import ./drill { Drill }
import ./page_steps {
  borrow, cancel_sheet, choose, open_line, restore, save_office, scores, start_new_drill, undo,
}
import ./sample { Sample }
import ./wording

with test_tabs

type Step =
  | restore
  | borrow
  | undo
  | correct
  | new_drill
  | edit_office
  | dismiss
  | fill_storage
  | free_storage
  | reload

fn take_step(tab: BrowserTab, step: Step, system: Sample) {
  has_taps = tab.is_enabled(css(".undo"))
  match step {
    :restore => restore(tab, [system.label])
    :borrow => borrow(tab, system.label, "Key")
    :undo => if has_taps { undo(tab) }
    :correct => if has_taps {
      open_line(tab, 1)
      is_offered = tab.count(css("dialog :enabled b", text: system.label)) == 1
      if is_offered { choose(tab, system.label) } else { cancel_sheet(tab) }
    }
    :new_drill => if has_taps { start_new_drill(tab) }
    :edit_office => {
      others = Sample.all[..3].filter(other => other != system).map(other => "{other.label}")
      save_office(tab, "{system.label} / {others.join(" / ")}")
      tab.click("Systems")
    }
    // Our warnings have no such button, but Stet's own notice does, and then it never comes back.
    // This step is what fails if that notice is ever put in their place.
    :dismiss => if tab.is_visible("Dismiss") { tab.click("Dismiss") }
    :fill_storage => tab.set_storage_full(true)
    :free_storage => tab.set_storage_full(false)
    :reload => tab.reload()
  }
}

// The systems' names, and then the log.
fn saved_drill(tab: BrowserTab) -> List<Text> {
  text = tab.stored(:unsent, "drill") else panic("the walk begins with a tap that's saved")
  saved = json.decode<Drill>(text)
  log = saved.entries.reversed().map(entry => wording.tap_name(saved.office, entry.tap))
  saved.office.labels(saved.office.systems) + log
}

// It takes a few long walks, since a page is too slow to open for hundreds of short ones.
test "every section warns her for as long as a reload would change the drill" {
  set_time_limit(120s)
  var dice = random.new(each(1, 2, 3, 4))
  tab = open_tab("/")
  restore(tab, ["Power"])
  tab.set_storage_full(true)
  for _ in 0..35 {
    saved_before = saved_drill(tab)
    take_step(tab, Step.all[dice.below(Step.all.size)], Sample.all[dice.below(3)])
    tab.click("Log")
    is_at_risk = tab.texts(css(".part .name, .event")) != saved_drill(tab)
    has_just_saved = saved_drill(tab) != saved_before
    for section in ["Log", "Fixes", "Systems"] {
      tab.click(section)
      warnings = tab.texts(role(:alert)).count(text => text.contains("saved"))
      if is_at_risk { expect warnings == 1 }
      if has_just_saved { expect warnings == 0 }
    }
  }
}

type Trouble = unsaved_tap | unsaved_switch | damaged_drill

test "a warning is in sight wherever she has scrolled to, and covers or moves no button" {
  set_time_limit(120s)
  (width, height) = each((320, 568), (390, 760), (740, 340))
  tab = open_tab("/")
  tab.resize(width, height)
  restore(tab, ["Web shop"])
  tab.hover("Buttons under my left thumb")
  row_top = tab.bounding_box("Web shop restored").y
  trouble = each(Trouble.unsaved_tap, :unsaved_switch, :damaged_drill)
  tab.set_storage_full(trouble != :damaged_drill)
  match trouble {
    :unsaved_tap => borrow(tab, "Web shop", "Key")
    :unsaved_switch => tab.click("Buttons under my left thumb")
    :damaged_drill => tab.store(:unsent, "drill", "scorched")
  }

  warning = tab.bounding_box(role(:alert))
  expect warning.y >= 0 and warning.y + warning.height <= F64(height)
  for part in [".readout", "footer"] { expect not warning.overlaps(tab.bounding_box(css(part))) }
  expect tab.bounding_box("Web shop restored").y == row_top
}

test "if the saved drill is damaged while the page is open, hers isn't called a new one" {
  tab = open_tab("/")
  restore(tab, ["Power"])
  tab.store(:unsent, "drill", "scorched")
  expect tab.texts(role(:alert))
    == ["The saved drill couldn't be read. The next tap saves this one."]
  restore(tab, ["Vault"])
  tab.reload()
  expect scores(tab) == ["2", "2"] and tab.count(role(:alert)) == 0
}

test "a thumb that can't be kept is still used, and its warning gives way to the drill's" {
  tab = open_tab("/")
  tab.resize(390, 760)
  tab.set_storage_full(true)
  tab.click("Buttons under my left thumb")
  expect tab.bounding_box("Power restored").x < 20
  expect tab.texts(role(:alert)) == ["Your choice of thumb couldn't be kept for next time."]
  restore(tab, ["Power"])
  expect scores(tab) == ["1", "1"]
  expect tab.texts(role(:alert))
    == ["This drill isn't being saved. Copy the fixes before you leave the page."]
}
