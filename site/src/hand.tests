import test_tabs { BoundingBox, css, open_tab }
import ./page_steps { borrow, cancel_sheet, open_picker, restore }

with test_tabs

test "the buttons move to the left thumb, and stay there" {
  tab = open_tab("/")
  tab.resize(390, 760)
  expect tab.bounding_box("Power restored").x > 195 and tab.bounding_box(css(".undo")).x > 195
  tab.click("Buttons under my left thumb")
  tab.reload()
  expect tab.bounding_box("Power restored").x < 20 and tab.bounding_box(css(".undo")).x < 20
}

test "on a sideways phone, the buttons move to the left thumb too" {
  tab = open_tab("/")
  tab.resize(740, 340)
  tab.click("Buttons under my left thumb")
  expect tab.bounding_box("Web shop restored").x < 20
}

// How far the nearer side of the box is from the thumb's edge of the screen.
fn stretch(box: BoundingBox, width: Int, is_left: Bool) -> F64 {
  if is_left { box.x } else { F64(width) - box.x - box.width }
}

test "however she holds the phone, the buttons of each section and the picker are in reach" {
  set_time_limit(120s)
  (width, height) = each((320, 568), (390, 760), (640, 280), (840, 390))
  is_left_handed = each(false, true)
  tab = open_tab("/")
  tab.resize(width, height)
  if is_left_handed { tab.click("Buttons under my left thumb") }
  restore(tab, ["Power"])
  for box in tab.bounding_boxes(css("button.restored, .undo")) {
    expect stretch(box, width, is_left_handed) < 30
  }

  open_picker(tab, "Vault")
  var buttons = tab.bounding_boxes(css("button"))
  cancel_sheet(tab)
  for section in ["Fixes", "Log"] {
    tab.click(section)
    buttons += tab.bounding_boxes(css("button"))
  }

  // A thumb can cross an upright phone.
  for box in buttons { expect stretch(box, width, is_left_handed) < 390 }
}

test "on a phone the buttons are big, and hold still while the scores stay in sight" {
  set_time_limit(120s)
  (width, height) = each((320, 568), (390, 760), (740, 340))
  tab = open_tab("/")
  tab.resize(width, height)
  restore(tab, ["Web shop"])
  button = tab.bounding_box("Web shop restored")
  expect button.width >= 70 and button.height >= 54

  for item in ["Key", "Password", "Document", "Installer"] { borrow(tab, "Web shop", item) }
  for section in ["Fixes", "Log", "Systems"] {
    tab.click(section)
    expect not tab.overflows_horizontally(css("html"))
  }

  expect tab.bounding_box("Web shop restored") == button
  expect tab.bounding_box(css("dl")).y >= 0
  undo = tab.bounding_box(css(".undo"))
  expect undo.y + undo.height <= F64(height)
}
