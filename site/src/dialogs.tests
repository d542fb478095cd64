// Where the four dialogs land on a phone.
import test_tabs { BrowserTab, css, open_tab, wait }
import ./copier { Copier }
import ./locked_clipboard { LockedClipboard }
import ./page_steps {
  borrow, cancel_sheet, double_tap, is_within, open_editor, open_picker, restore, scores, tap_at,
}

with test_tabs
with Copier = LockedClipboard {}

fn expect_all_in_sight(tab: BrowserTab, height: Int) {
  wait(500ms)
  frame = tab.bounding_box(css("dialog"))
  expect frame.y >= 0 and frame.y + frame.height <= F64(height)
  for part in tab.bounding_boxes(css("dialog :is(h2, p, label, button)")) {
    expect part.y >= frame.y and part.y + part.height <= frame.y + frame.height
  }
}

test "each dialog shows all its words and buttons, and Clear it all isn't over New drill" {
  set_time_limit(120s)
  (width, height) = each((320, 568), (390, 760), (568, 280), (740, 340), (840, 390))
  tab = open_tab("/")
  tab.resize(width, height)

  // The warning about storage lifts New drill.
  tab.set_storage_full(each(false, true))
  restore(tab, ["Power"])
  open_picker(tab, "Database")
  expect_all_in_sight(tab, height)
  cancel_sheet(tab)

  tab.click("Fixes")
  tab.click("Copy the list")
  expect_all_in_sight(tab, height)
  tab.click("Done")

  tab.click("Log")
  opener = tab.bounding_box("New drill")
  tab.click("New drill")
  expect_all_in_sight(tab, height)
  expect not tab.bounding_box("Clear it all").overlaps(opener)
}

// Where the button was, nothing must be left that a second tap could change the drill with.
fn expect_harmless_behind(tab: BrowserTab, label: Str) {
  wait(500ms)
  spot = tab.bounding_box(label)
  tab.click(label)
  wait(500ms)
  behind = tab.bounding_boxes(css(".system button, .undo")).count(box => box.overlaps(spot))
  expect (label, behind) == (label, 0)
}

test "however late it comes, a second tap on an answer to a dialog can't change the drill" {
  set_time_limit(120s)
  (width, height) = each((320, 568), (390, 760), (568, 280), (740, 340), (840, 390), (900, 450))
  tab = open_tab("/")
  tab.resize(width, height)
  if each(false, true) { tab.click("Buttons under my left thumb") }

  // Two fixes make the text to copy as tall as it gets.
  for item in ["Key", "Password"] { borrow(tab, "Power", item) }
  tab.click("Fixes")
  tab.click("Copy the list")
  expect_harmless_behind(tab, "Done")

  tab.click("Log")
  for answer in ["Keep this drill", "Clear it all"] {
    tab.click("New drill")
    expect_harmless_behind(tab, answer)
  }
}

test "the editor fits, holds its buttons still, and is safe from a double tap on any of them" {
  set_time_limit(120s)
  (width, height) = each((320, 568), (390, 760), (568, 280), (840, 390), (900, 520))
  tab = open_tab("/")
  tab.resize(width, height)
  is_left_handed = each(false, true)
  if is_left_handed { tab.click("Buttons under my left thumb") }

  // The warning about storage lifts Edit systems.
  tab.set_storage_full(true)
  restore(tab, ["Power"])
  tab.click("Log")
  opener = tab.bounding_box("Edit systems")
  tab.click("Edit systems")
  expect_all_in_sight(tab, height)
  buttons = tab.bounding_boxes(css("dialog button"))
  expect not buttons.any(button => button.overlaps(opener))
  expect (tab.bounding_box("Save").x < tab.bounding_box("Cancel").x) == is_left_handed

  tab.paste(css("textarea"), "{"\n".repeat(30)}SAN: {"no such thing ".repeat(50)}")
  tab.click("Save")
  expect tab.has_text(css(".refusal"), "no such thing no such thing")
  expect_all_in_sight(tab, height)
  expect tab.bounding_boxes(css("dialog button")) == buttons
  expect is_within(tab.bounding_box(css(".text-box > *")), tab.bounding_box(css(".text-box")))
  expect not tab.overflows_horizontally(css("dialog"))
  expect_harmless_behind(tab, "Cancel")
  tab.click("Edit systems")
  expect_harmless_behind(tab, "Save")
}

test "a double tap on Save or Cancel, quick or slow, neither scores nor undoes" {
  set_time_limit(120s)
  (width, height) = each((390, 760), (740, 340))
  tab = open_tab("/")
  tab.resize(width, height)
  restore(tab, ["Power"])
  tab.click("Log")
  for answer in ["Save", "Cancel"] {
    for gap in [100ms, 800ms] {
      tab.click("Edit systems")
      wait(500ms)
      double_tap(tab, answer, 40, 20, gap: gap)
      expect scores(tab) == ["1", "1"] and tab.count(css("dialog")) == 0
      expect tab.texts(css(".event")) == ["Power restored"]
    }
  }
}

test "a tap outside the editor keeps her text, and Escape closes it only once she has left the box" {
  tab = open_tab("/")
  tab.resize(390, 760)
  open_editor(tab)
  tab.type(css("textarea"), "SAN")
  tap_at(tab, css("dialog"), 195, 540)
  tab.press_in(css("textarea"), "escape")
  tab.press("tab")
  expect tab.value(css("textarea")) == "SAN" and tab.is_focused("Use the sample office")
  tab.press("escape")
  expect tab.count(css("dialog")) == 0 and tab.count(css(".part")) == 12
}
