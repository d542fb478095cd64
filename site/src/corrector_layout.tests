// Correcting a tap on a phone, among twenty of the longest names and thirty borrowings.
import test_tabs { BoundingBox, BrowserTab, css, open_tab, wait }
import ./drill { Item, Tap }
import ./drills_and_offices { drill_of, office_of }
import ./page_steps {
  cancel_sheet, choice, double_tap, is_within, log_line, notices, open_line, resume,
}

with test_tabs

const phones = [(390, 760), (320, 568), (568, 280)]

fn long_log(width: Int, height: Int, is_left_handed: Bool) -> BrowserTab {
  office = office_of(:unwired)
  taps = List.filled_by(30, place => Tap.borrowed(office.systems[place % 20], Item.all[place % 4]))
  tab = open_tab("/")
  tab.resize(width, height)
  if is_left_handed { tab.click("Buttons under my left thumb") }
  resume(tab, drill_of(taps, office: office))
  tab.click("Log")
  tab
}

test "every line opens its own sheet, which fits and leaves the scores and the dock clear" {
  set_time_limit(120s)
  (width, height) = phones[each(0..3)]
  screen = BoundingBox { x: 0, y: 0, width: F64(width), height: F64(height) }
  tab = long_log(width, height, each(false, true))
  expect tab.bounding_boxes(css(".line")).count(line => line.height >= 44) == 30
  clear = tab.bounding_boxes(css(".score, footer button"))
  for place, name in tab.texts(css(".event")) {
    tab.click(log_line(place + 1))
    wait(500ms)
    expect tab.texts(css("dialog p")) == [name]
    sheet = tab.bounding_box(css("dialog"))
    expect is_within(sheet, screen) and not clear.any(part => part.overlaps(sheet))
    cancel_sheet(tab)
  }
}

test "every system in the sheet can be reached by either thumb, and read whole" {
  set_time_limit(120s)
  (width, height) = phones[each(0..3)]
  is_left_handed = each(false, true)
  tab = long_log(width, height, is_left_handed)

  // This line has the widest of names.
  open_line(tab, 1)
  (sheet, list) = (tab.bounding_box(css("dialog")), tab.bounding_box(css(".choices")))
  expect if is_left_handed { sheet.x < 1 } else { sheet.x + sheet.width > F64(width - 1) }
  cancel = tab.bounding_box("Cancel")
  expect if is_left_handed { cancel.x < 30 } else { cancel.x + cancel.width > F64(width - 30) }
  for part in tab.bounding_boxes(css("dialog :is(p, h2, .choices, .cancel)")) {
    expect is_within(part, sheet)
  }

  office = office_of(:unwired)
  expect tab.texts(css("dialog b")) == office.labels(office.systems)
  for place, label in office.labels(office.systems) {
    target = css(".choices > :nth-child({place + 1})")
    tab.scroll_by(css(".choices"), 0, tab.bounding_box(target).y - list.y - 2)
    wait(300ms)
    button = tab.bounding_box(target)
    expect button.height >= 44 and is_within(button, list)
    expect is_within(tab.bounding_box(choice(label)), button)
  }
}

test "a double tap opens the sheet or makes one correction, and the Log stays where it was" {
  set_time_limit(120s)
  (width, height) = phones[each(0..3)]
  tab = long_log(width, height, each(false, true))
  var log = tab.texts(css(".event"))

  // Only part of line 20 shows, and it may get shorter. Neither may make the Log jump.
  (leaf, line) = (tab.bounding_box(css(".prose")), tab.bounding_box(log_line(20)))
  is_at_top = each(false, true)
  spot = if is_at_top { leaf.y + 10 } else { leaf.y + leaf.height - 10 }
  grip = if is_at_top { line.y + line.height - 30 } else { line.y + 10 }
  tab.scroll_by(css(".prose"), 0, grip - spot)
  wait(1s)
  top = tab.bounding_box(css(".prose h2")).y
  double_tap(tab, css("html"), leaf.x + 60, spot)
  wait(500ms)
  expect tab.texts(css("dialog p")) == [log[19]] and tab.texts(css(".event")) == log

  double_tap(tab, choice("Domain controller 02"), 5, 5)
  wait(500ms)
  log[19] = "Domain controller 02 document borrowed"
  expect tab.count(css("dialog")) == 0 and tab.texts(css(".event")) == log
  expect notices(tab)
    == ["Corrected from {office_of(:unwired).listings[10].label} to Domain controller 02"]
  expect tab.bounding_box(css(".prose h2")).y == top and tab.is_focused(log_line(20))
}
