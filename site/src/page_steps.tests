// What a person does on the page and reads from it, for the page tests to share.
import json
import test_tabs { BoundingBox, BrowserTab, css, wait }
import ./drill { Drill }
import ./sample { Sample }

// Returns the number of systems running, and then the real score.
pub fn scores(tab: BrowserTab) -> List<Text> { tab.texts(css(".score b")) }

// The words under the diagram, if there are any.
pub fn notices(tab: BrowserTab) -> List<Text> { tab.texts(css(".notice")) }

pub fn restore(tab: BrowserTab, labels: [Str]) {
  for label in labels { tab.click("{label} restored") }
}

pub fn undo(tab: BrowserTab) { tab.click(css(".undo")) }

pub fn restore_everything(tab: BrowserTab) {
  for system in Sample.all { restore(tab, [system.label]) }
}

pub fn open_picker(tab: BrowserTab, label: Str) {
  tab.click("Borrowed for {label}")
  wait(500ms)
}

pub fn borrow(tab: BrowserTab, label: Str, item: Str) {
  open_picker(tab, label)
  tab.click(item)
  wait(500ms)
}

// This closes the picker or the correction sheet, whichever is open.
pub fn cancel_sheet(tab: BrowserTab) {
  tab.click("Cancel")
  wait(500ms)
}

// The Log's lines count from 1, at the top.
pub fn log_line(number: Int) -> Text { css("li:nth-child({number}) > .line") }

pub fn choice(label: Str) -> Text { css(".corrector b", text: label) }

pub fn open_line(tab: BrowserTab, number: Int) {
  tab.click("Log")
  tab.click(log_line(number))
  wait(500ms)
}

pub fn choose(tab: BrowserTab, label: Str) {
  tab.click(choice(label))
  wait(500ms)
}

pub fn correct(tab: BrowserTab, number: Int, label: Str) {
  open_line(tab, number)
  choose(tab, label)
}

pub fn start_new_drill(tab: BrowserTab) {
  for label in ["Log", "New drill", "Clear it all"] { tab.click(label) }
}

pub fn open_editor(tab: BrowserTab) {
  for label in ["Log", "Edit systems"] { tab.click(label) }
}

// In `typed`, " / " stands for a new line.
pub fn save_office(tab: BrowserTab, typed: Str) {
  open_editor(tab)
  tab.type(css("textarea"), typed.replace(" / ", "\n"))
  tab.click("Save")
}

// Presses a point of the target, and leaves the browser to work out what's there.
pub fn tap_at(tab: BrowserTab, target: Str, x: F64, y: F64) {
  tab.point_at(target, x, y)
  tab.pointer_down()
  tab.pointer_up()
}

// The second tap lands on whatever has come under the first by then.
pub fn double_tap(tab: BrowserTab, target: Str, x: F64, y: F64, gap: Duration = 150ms) {
  tap_at(tab, target, x, y)
  wait(gap)
  tab.pointer_down()
  tab.pointer_up()
  wait(gap)
}

// Saves a drill as another tab would. This one misses that if it's asleep, or too busy.
pub fn save_elsewhere(tab: BrowserTab, saved: Drill, is_heard: Bool = true) {
  tab.store(:unsent, "drill", json.encode(saved), is_heard: is_heard)
}

// Opens the page on a drill that she saved earlier.
pub fn resume(tab: BrowserTab, saved: Drill) {
  save_elsewhere(tab, saved)
  tab.reload()
}

// A browser rounds its measurements, so this allows half a pixel.
pub fn is_within(inner: BoundingBox, outer: BoundingBox) -> Bool {
  inner.x >= outer.x - 0.5
    and inner.y >= outer.y - 0.5
    and inner.x + inner.width <= outer.x + outer.width + 0.5
    and inner.y + inner.height <= outer.y + outer.height + 0.5
}
