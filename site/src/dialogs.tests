// Where the three dialogs land on a phone.
import test_tabs { BrowserTab, css, open_tab, wait }
import ./copier { Copier }
import ./helpers { LockedClipboard }
import ./thumb { borrow, cancel_picker, open_picker, restore }

with test_tabs
with Copier = LockedClipboard {}

fn expect_all_in_sight(tab: BrowserTab, height: Int) {
  wait(500ms)
  frame = tab.bounding_box(css("dialog"))
  expect frame.y >= 0 and frame.y + frame.height <= F64(height)
  for part in tab.bounding_boxes(css("dialog :is(h2, p, label, button)")) {
    expect part.y >= frame.y and part.y + part.height <= frame.y + frame.height
  }
}

test "each dialog shows all its words and buttons, and Clear it all isn't over New drill" {
  set_time_limit(120s)
  (width, height) = each((320, 568), (390, 760), (568, 280), (740, 340), (840, 390))
  tab = open_tab("/")
  tab.resize(width, height)

  // The warning about storage lifts New drill.
  tab.set_storage_full(each(false, true))
  restore(tab, ["Power"])
  open_picker(tab, "Database")
  expect_all_in_sight(tab, height)
  cancel_picker(tab)

  tab.click("Fixes")
  tab.click("Copy the list")
  expect_all_in_sight(tab, height)
  tab.click("Done")

  tab.click("Log")
  opener = tab.bounding_box("New drill")
  tab.click("New drill")
  expect_all_in_sight(tab, height)
  expect not tab.bounding_box("Clear it all").overlaps(opener)
}

// Where the button was, nothing must be left that a second tap could change the drill with.
fn expect_harmless_behind(tab: BrowserTab, label: Str) {
  wait(500ms)
  spot = tab.bounding_box(label)
  tab.click(label)
  wait(500ms)
  behind = tab.bounding_boxes(css(".system button, .undo")).count(box => box.overlaps(spot))
  expect (label, behind) == (label, 0)
}

test "however late it comes, a second tap on an answer to a dialog can't change the drill" {
  set_time_limit(120s)
  (width, height) = each((320, 568), (390, 760), (568, 280), (740, 340), (840, 390), (900, 450))
  tab = open_tab("/")
  tab.resize(width, height)
  if each(false, true) { tab.click("Buttons under my left thumb") }

  // Two fixes make the text to copy as tall as it gets.
  for item in ["Key", "Password"] { borrow(tab, "Power", item) }
  tab.click("Fixes")
  tab.click("Copy the list")
  expect_harmless_behind(tab, "Done")

  tab.click("Log")
  for answer in ["Keep this drill", "Clear it all"] {
    tab.click("New drill")
    expect_harmless_behind(tab, answer)
  }
}
