import test_tabs { BoundingBox, BrowserTab, css, open_tab, wait }
import ./drills_and_offices { Shape, drill_of, office_of }
import ./office_text
import ./page_steps {
  borrow, correct, is_within, notices, open_picker, restore, resume, save_office, scores, undo,
}
import ./sample { Sample }

with test_tabs

expect distance_to_show(0, 40, 100) == 0 and distance_to_show(60, 40, 100) == 0
expect distance_to_show(-1, 40, 100) == -31 and distance_to_show(61, 40, 100) == 31

fn is_in_sight(tab: BrowserTab, label: Str) -> Bool {
  is_within(tab.bounding_box(css(".part .name", text: label)), tab.bounding_box(css(".pane")))
}

fn circuit(tab: BrowserTab) -> BoundingBox { tab.bounding_box(css(".circuit")) }

// System 1 to System 20, where each needs the one before.
fn open_chain(width: Int, height: Int) -> BrowserTab {
  lines = List.filled_by(19, place => "System {place + 2}: System {place + 1}")
  tab = open_tab("/")
  tab.resize(width, height)
  resume(tab, drill_of([], office: office_text.parse("System 1\n{lines.join("\n")}")))
  tab
}

test "Borrowed, a correction and Restored each bring their system's name into sight" {
  set_time_limit(120s)
  tab = open_chain(390, 760)
  tab.hover("Borrowed for System 18")
  rows = tab.bounding_boxes(css(".system"))
  expect not is_in_sight(tab, "System 18")
  open_picker(tab, "System 18")
  expect is_in_sight(tab, "System 18") and tab.bounding_boxes(css(".system")) == rows
  tab.click("Key")
  wait(500ms)
  expect tab.bounding_boxes(css(".system")) == rows and not is_in_sight(tab, "System 2")
  correct(tab, 1, "System 2")
  expect is_in_sight(tab, "System 2") and not is_in_sight(tab, "System 20")
  tab.click("Systems")
  restore(tab, ["System 20"])
  expect is_in_sight(tab, "System 20")
}

test "the diagram stays where she scrolled it, until she chooses a system that's out of sight" {
  set_time_limit(120s)
  tab = open_chain(390, 760)
  restore(tab, ["System 20"])
  tab.scroll_by(css(".pane"), -5000, 0)
  wait(1s)
  tab.scroll_by(css(".pane"), 30, 0)
  wait(1s)
  scrolled = circuit(tab)
  expect is_in_sight(tab, "System 7") and not is_in_sight(tab, "System 20")
  restore(tab, ["System 7"])
  undo(tab)
  correct(tab, 1, "System 20")
  expect circuit(tab) == scrolled

  // This is a repeat, so it isn't recorded.
  tab.click("Systems")
  restore(tab, ["System 20"])
  expect is_in_sight(tab, "System 20")
}

test "in the sample office the diagram never moves" {
  set_time_limit(120s)
  tab = open_tab("/")
  tab.resize(390, 760)
  start = circuit(tab)
  borrow(tab, "Web shop", "Key")
  for system in Sample.all {
    restore(tab, [system.label])
    expect circuit(tab) == start
  }

  correct(tab, 13, "Vault")
  expect circuit(tab) == start
}

test "each of the longest names comes into sight, from wherever she left the diagram" {
  set_time_limit(120s)
  (width, height) = each((390, 760), (320, 568), (568, 280))
  office = office_of(each(Shape.chain, :fully_wired))
  tab = open_tab("/")
  tab.resize(width, height)
  resume(tab, drill_of([], office: office))
  pane = tab.bounding_box(css(".pane"))
  for turn in 0..20 {
    if turn % 5 == 0 {
      tab.scroll_by(css(".pane"), 5000, 5000)
      wait(500ms)
    }

    label = office.label(office.systems[turn * 7 % 20])
    restore(tab, [label])
    expect (label, is_in_sight(tab, label)) == (label, true)
    expect tab.bounding_box(css(".pane")) == pane
  }
}

test "a name that's brought into sight has the boxes that it strikes out next beside it" {
  set_time_limit(120s)
  tab = open_chain(390, 760)
  expect not is_in_sight(tab, "System 15")
  borrow(tab, "System 15", "Password")
  for number in 15..=18 { expect is_in_sight(tab, "System {number}") }
}

test "the words about a correction don't hide the name that she chose, however long they are" {
  set_time_limit(120s)
  (width, height) = each((390, 760), (320, 568), (568, 280))

  // One office scrolls and the other fits. In each, the third system is in the bottom row.
  chain = office_of(:chain)
  office = each(chain, office_text.parse(chain.labels(chain.systems[3..6]).join("\n")))
  tab = open_tab("/")
  tab.resize(width, height)
  resume(tab, drill_of([:restored(office.systems[0])], office: office))
  pane = tab.bounding_box(css(".pane"))
  for place in [2, 0, 1, 2] {
    label = office.label(office.systems[place])
    correct(tab, 1, label)
    name = tab.bounding_box(css(".part .name", text: label))
    expect is_in_sight(tab, label) and not name.overlaps(tab.bounding_box(css(".notice")))
  }

  wait(5s)
  expect tab.bounding_box(css(".pane")) == pane and circuit(tab).y == pane.y
}

test "the diagram has its full height again as soon as other words replace the long ones" {
  set_time_limit(120s)
  (first, third) = ("{"W".repeat(19)}1", "{"W".repeat(19)}3")
  tab = open_tab("/")
  tab.resize(320, 568)
  save_office(tab, "{first} / B / {third}")
  tab.click("Systems")
  restore(tab, [first, "B"])
  pane = tab.bounding_box(css(".pane"))
  correct(tab, 2, third)
  (name, words) =
    (tab.bounding_box(css(".part .name", text: third)), tab.bounding_box(css(".notice")))
  expect is_in_sight(tab, third) and name.y + name.height <= words.y
  expect tab.bounding_box(css(".pane")).height < pane.height
  undo(tab)
  expect (scores(tab), notices(tab)) == (["1", "1"], ["Took back: B restored"])
  expect words.height == 2 * tab.bounding_box(css(".notice")).height
  expect tab.bounding_box(css(".pane")) == pane
}
