// How the rest of the page takes twenty systems with the longest names.
import test_tabs { BoundingBox, BrowserTab, css, open_tab, wait }
import ./drills_and_offices { Shape, drill_of, office_of, restore_all }
import ./page_steps { cancel_sheet, is_within, open_picker, resume, undo }

with test_tabs

fn expect_to_fit(tab: BrowserTab, screen: BoundingBox) {
  for part in ["html", ".leaf:not([hidden])", ".undo"] {
    expect (part, tab.overflows_horizontally(css(part))) == (part, false)
  }

  for part in tab.bounding_boxes(css(".score, .undo")) { expect is_within(part, screen) }
}

fn sizes(boxes: [BoundingBox]) -> List<(Text, Text)> {
  boxes.map(box => (box.width.to_fixed(1), box.height.to_fixed(1)))
}

test "the scores and Undo stay in sight, and the buttons keep their size, in any office" {
  set_time_limit(120s)
  (width, height) = each((390, 760), (320, 568), (568, 280))
  screen = BoundingBox { x: 0, y: 0, width: F64(width), height: F64(height) }
  tab = open_tab("/")
  tab.resize(width, height)
  (readout, button) =
    (tab.bounding_box(css(".readout")), sizes([tab.bounding_box("Power restored")])[0])
  diagram = tab.bounding_box(css("figure"))
  for shape in [Shape.single, :unwired, :chain, :last_needs_all] {
    office = office_of(shape)
    resume(tab, drill_of([], office: office))
    rows = sizes(tab.bounding_boxes(css(".system")))

    // Among twenty, this has the widest of names.
    widest = office.systems[min(9, office.systems.size - 1)]
    taps =
      restore_all(office: office) + [:borrowed(widest, :document), :borrowed(widest, :installer)]
    resume(tab, drill_of(taps, office: office))
    expect (tab.bounding_box(css(".readout")), tab.bounding_box(css("figure")))
      == (readout, diagram)
    expect sizes(tab.bounding_boxes(css(".system"))) == rows
    expect sizes(tab.bounding_boxes(css(".system button"))) == List.filled(2 * rows.size, button)
    expect tab.count(css(".gauge i")) == 2 * rows.size

    open_picker(tab, office.label(widest))
    for part in tab.bounding_boxes(css("dialog :is(h2, button)")) { expect is_within(part, screen) }
    expect not tab.overflows_horizontally(css("dialog"))
    cancel_sheet(tab)

    undo(tab)
    wait(500ms)
    expect not tab.overflows_horizontally(css(".notice"))
    for section in ["Systems", "Fixes", "Log"] {
      tab.click(section)
      expect_to_fit(tab, screen)
    }
  }
}
