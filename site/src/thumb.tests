// What a person does on the page and reads from it, for the page tests to share.
import test_tabs { BrowserTab, css, wait }
import ./sample { Sample }

// Returns the number of systems running, and then the real score.
pub fn scores(tab: BrowserTab) -> List<Text> { tab.texts(css(".score b")) }

pub fn restore(tab: BrowserTab, labels: [Str]) {
  for label in labels { tab.click("{label} restored") }
}

pub fn undo(tab: BrowserTab) { tab.click(css(".undo")) }

pub fn restore_everything(tab: BrowserTab) {
  for system in Sample.all { restore(tab, [system.label]) }
}

pub fn open_picker(tab: BrowserTab, label: Str) {
  tab.click("Borrowed for {label}")
  wait(500ms)
}

pub fn borrow(tab: BrowserTab, label: Str, item: Str) {
  open_picker(tab, label)
  tab.click(item)
  wait(500ms)
}

pub fn cancel_picker(tab: BrowserTab) {
  tab.click("Cancel")
  wait(500ms)
}
