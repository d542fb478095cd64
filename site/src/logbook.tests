import test_tabs { css, open_tab, wait }
import ./page_steps { borrow, double_tap, restore, scores }

with test_tabs

test "the log has each tap that counted, with its time and the newest first" {
  tab = open_tab("/")
  restore(tab, ["Power", "Power"])
  wait(25m)
  borrow(tab, "Network", "Password")
  tab.click("Log")
  expect tab.texts(css(".event")) == ["Network password borrowed", "Power restored"]

  // The simulated clock starts at nine.
  expect tab.texts(css("time")) == ["9:25 AM", "9:00 AM"]
}

test "a new drill begins only if she agrees, and leaves nothing to undo" {
  tab = open_tab("/")
  restore(tab, ["Power"])
  tab.click("Log")
  tab.click("New drill")
  tab.click("Keep this drill")
  expect scores(tab) == ["1", "1"]
  expect not tab.is_visible("Scoring begins under Systems.")
  tab.click("New drill")
  tab.click("Clear it all")
  expect tab.is_visible("Scoring begins under Systems.")
  expect not tab.is_visible("Borrowed for Power")
  tab.reload()
  expect scores(tab) == ["0", "0"] and tab.is_disabled(css(".undo"))
  tab.click("Log")
  expect tab.is_disabled("New drill") and tab.count(css(".event")) == 0
}

test "on a sideways phone, she can read the question before she clears the drill" {
  tab = open_tab("/")
  tab.resize(640, 280)
  restore(tab, ["Power"])
  tab.click("Log")
  tab.click("New drill")
  wait(500ms)
  expect tab.bounding_box(css("dialog h2")).y >= 0
}

test "a slow double tap on Clear it all leaves an empty drill" {
  set_time_limit(120s)
  (width, height) = each((390, 760), (740, 340))
  is_left_handed = each(false, true)
  tab = open_tab("/")
  tab.resize(width, height)
  if is_left_handed { tab.click("Buttons under my left thumb") }
  restore(tab, ["Power"])
  tab.click("Log")
  tab.click("New drill")
  wait(500ms)
  button = tab.bounding_box("Clear it all")
  double_tap(tab, "Clear it all", each(button.width - 10, 10), button.height / 2, gap: 800ms)
  expect scores(tab) == ["0", "0"]
  expect tab.is_visible("Service log") and tab.count(css(".event, dialog")) == 0
  expect tab.is_disabled(css(".undo"))
}
