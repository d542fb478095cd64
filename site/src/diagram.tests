import test_tabs { BrowserTab, css, open_tab, wait }
import ./drill { Tap }
import ./drills_and_offices { Shape, drill_of, office_of }
import ./office_text
import ./page_steps { borrow, cancel_sheet, is_within, open_picker, restore, resume, undo }

with test_tabs

fn parts(tab: BrowserTab, selector: Str) -> List<Text> { tab.texts(css(".part{selector} .name")) }

test "the diagram shows where each system stands" {
  tab = open_tab("/")
  restore(tab, ["Power", "Network", "Email", "Database"])
  borrow(tab, "Logins", "Key")
  expect parts(tab, ".running") == ["Power", "Network", "Email", "Database"]
  expect parts(tab, ".is-real") == ["Power", "Network"]
  expect parts(tab, ".is-waiting") == ["Database"]
  expect parts(tab, ".is-borrowed") == ["Logins"]
  expect parts(tab, ":has(.strike)") == ["Logins", "Email", "Files", "Help desk", "Payroll"]
  expect tab.count(css(".is-real .wire")) == 4
  expect tab.count(css(".is-borrowed .wire, .is-struck .wire")) == 4
  undo(tab)
  expect tab.count(css(".strike")) == 0
}

test "the first wire to go live runs from Power down to Network" {
  tab = open_tab("/")
  expect tab.count(css(".wire")) == 15
  restore(tab, ["Power"])
  expect tab.attribute(css(".is-real .wire"), "points") == "35,36 35,47"
  borrow(tab, "Network", "Key")
  expect tab.attribute(css(".part.is-borrowed"), "transform") == "translate(0 47)"
}

test "while the picker is open, the diagram outlines what would be lost" {
  tab = open_tab("/")
  open_picker(tab, "Database")
  expect parts(tab, ".at-risk") == ["Database", "Payroll", "Web shop"]
  cancel_sheet(tab)
  expect parts(tab, ".at-risk") == []
}

test "a strike stays clear of its box's name" {
  tab = open_tab("/")
  tab.resize(390, 760)
  for label in ["Power", "Vault"] { borrow(tab, label, "Key") }
  strikes = tab.bounding_boxes(css(".strike"))
  expect strikes.size == 12
  for name in tab.bounding_boxes(css(".part .name")) {
    expect not strikes.any(strike => strike.overlaps(name))
  }
}

test "a system that's named as one of the sample's has its symbol, and the others a plain one" {
  tab = open_tab("/")
  phone = tab.attribute(css(".part:nth-child(4 of .part) .symbol"), "d") else panic("it's drawn")
  resume(tab, drill_of([], office: office_text.parse("SAN\nPHONES\nHosts")))
  expect parts(tab, ":has(.symbol[d='{phone}'])") == ["PHONES"]
  expect parts(tab, ":has(.symbol[d='{symbol(none)}'])") == ["SAN", "Hosts"]
}

// wiring.tests checks that no wire of the layout passes through a box.
fn expect_as_laid_out(tab: BrowserTab, layout: Layout) {
  wires = layout.wires.map(wire => ".wire[points='{wire.outline()}']") + ["nothing"]
  expect tab.count(css(wires.join(", "))) == layout.wires.size
  expect tab.count(css(".wire")) == layout.wires.size
  for place, frame in layout.frames {
    box = ".part[transform='translate({frame.x} {frame.y})']"
    size = "rect[width='{frame.width}'][height='{frame.height}']"
    expect tab.texts(css("{box}:has({size}) .part-number")) == ["{place + 1}"]
  }
}

test "an extreme office has the sample's room and lettering, and all of it comes into sight" {
  set_time_limit(120s)
  (width, height) = each((390, 760), (320, 568), (740, 340))
  tab = open_tab("/")
  tab.resize(width, height)
  room = tab.bounding_box(css("figure")).height
  lettering = tab.bounding_boxes(css(".name"))[0].height
  expect is_within(tab.bounding_box(css(".circuit")), tab.bounding_box(css(".pane")))

  for shape in [Shape.single, :unwired, :chain, :last_needs_all] {
    office = office_of(shape)
    resume(tab, drill_of(office.systems.map(it => Tap.borrowed(it, :key)), office: office))
    wait(1s)
    expect_as_laid_out(tab, Layout(office))
    expect parts(tab, "") == office.labels(office.systems)
    expect tab.bounding_box(css("figure")).height <= room
    (pane, start) = (tab.bounding_box(css(".pane")), tab.bounding_box(css(".circuit")))
    boxes = tab.bounding_boxes(css(".part rect"))
    strikes = tab.bounding_boxes(css(".strike"))
    expect strikes.size == boxes.size
    for place, name in tab.bounding_boxes(css(".name")) {
      expect name.height >= lettering - 0.01 and is_within(name, boxes[place])
      expect is_within(boxes[place], start) and boxes[place].width < pane.width
      expect not strikes.any(strike => strike.overlaps(name))
    }

    tab.scroll_by(css(".pane"), 5000, 5000)
    wait(1s)
    end = tab.bounding_box(css(".circuit"))
    expect start.x >= pane.x - 0.5 and start.y >= pane.y - 0.5
    expect end.x + end.width <= pane.x + pane.width + 1
    expect end.y + end.height <= pane.y + pane.height + 1
  }
}
