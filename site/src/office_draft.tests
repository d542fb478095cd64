// What becomes of text that she has typed in the editor and hasn't saved.
import test_tabs { BrowserTab, css, open_tab }
import ./office_text { text_of }
import ./sample { sample_office }
import ./thumb { open_editor }

with test_tabs

const unsaved = "These changes aren't saved yet."

// The phone's Back button asks a dialog to close just as this does.
fn press_back(tab: BrowserTab) {
  tab.press_in("Cancel", "escape")
  expect tab.count(css("dialog")) == 0
}

// What the box has, and whether it says that's unsaved.
fn reopen(tab: BrowserTab) -> (Text, Bool) {
  open_editor(tab)
  (tab.value(css("textarea")), tab.is_visible(unsaved))
}

test "Back saves nothing, and the box reopens with her text until she saves it" {
  tab = open_tab("/")
  open_editor(tab)
  tab.type(css("textarea"), "SAN\nHosts: SAN")
  press_back(tab)
  expect tab.count(css(".part")) == 12
  tab.click("Fixes")
  expect reopen(tab) == ("SAN\nHosts: SAN", true)
  tab.click("Save")
  expect tab.count(css(".part")) == 2
  expect reopen(tab) == ("SAN\nHosts: SAN", false)
}

test "Cancel drops her text, and Back with no change leaves none" {
  tab = open_tab("/")
  open_editor(tab)
  tab.type(css("textarea"), "SAN")
  press_back(tab)
  expect reopen(tab) == ("SAN", true)
  tab.click("Cancel")
  expect reopen(tab) == (text_of(sample_office), false)
  press_back(tab)
  expect reopen(tab) == (text_of(sample_office), false)
}
