// The line's words and place. test/offline.py tries whether they're true, with a real worker.
import test_tabs { BrowserTab, css, open_tab, wait }
import ./offline_copy { OfflineCopy }
import ./page_steps { restore, scores }

with test_tabs

const ready = "Ready to use with no signal."
const not_ready = "Not yet ready to use with no signal."

// The copy is made after ten seconds, and is lost after twenty.
data PassingCopy { opened: Moment }

PassingCopy is OfflineCopy {
  fn look(self) -> OfflineCopy.look {
    if 10s <= Clock.now() - @opened < 20s { :whole } else { :lacking }
  }
}

fn expect_line(tab: BrowserTab, words: Str) {
  for section in ["Log", "Systems"] {
    tab.click(section)
    expect tab.texts(css(".readiness")) == [words]
  }
}

test "the line follows the offline copy, with no reload"
    with OfflineCopy = PassingCopy { opened: Clock.now() } {
  tab = open_tab("/")
  expect_line(tab, not_ready)
  wait(12s)
  expect_line(tab, ready)
  wait(10s)
  expect_line(tab, not_ready)
}

test "the line is true as soon as she comes back to the page"
    with OfflineCopy = PassingCopy { opened: Clock.now() } {
  tab = open_tab("/")
  for words in [ready, not_ready] {
    tab.hide()
    wait(11s)
    tab.show()
    expect_line(tab, words)
  }
}

test "a browser with no service worker is never ready, and keeps score" {
  tab = open_tab("/")
  wait(1m)
  expect_line(tab, not_ready)
  restore(tab, ["Power"])
  expect scores(tab) == ["1", "1"]
}

test "the line fits, and its changing moves no button"
    with OfflineCopy = PassingCopy { opened: Clock.now() } {
  set_time_limit(120s)
  (width, height) = each((280, 568), (390, 760), (568, 280))
  tab = open_tab("/")
  tab.resize(width, height)
  tab.click(each("Systems", "Log"))
  wait(1s)
  expect tab.is_visible(not_ready) and not tab.overflows_horizontally(css(".readiness"))
  buttons = tab.bounding_boxes(css("button"))
  wait(11s)
  expect tab.is_visible(ready)
  expect tab.bounding_boxes(css("button")) == buttons
}
