// What a person does on the page and reads from it, for the page tests to share.
import test_tabs { BrowserTab, css }

// Returns the number of systems running, and then the real score.
pub fn scores(tab: BrowserTab) -> List<Text> { tab.texts(css(".score b")) }

pub fn restore(tab: BrowserTab, labels: [Str]) {
  for label in labels { tab.click("{label} restored") }
}

pub fn undo(tab: BrowserTab) { tab.click(css(".undo")) }
