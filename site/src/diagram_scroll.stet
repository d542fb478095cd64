// Scrolls the diagram to a system's name. `Window.scroll_into_view` would leave that at the edge,
// with all that relies on it still out of sight.
import browser
import ./office { System }
import ./session

// Long words lie over the diagram's foot. It gives up that many pixels for as long as they show, so
// that a name there can be scrolled clear of them.
data Cover { words: Text?, height: F64 }

var cover = Cover { words: none, height: 0 }
pub live covered = if @cover.words == session.notice { @cover.height } else { 0 }

// This much of the diagram's foot is only margin.
const spare_pixels = 4.0

fn height_under(notice: browser.Element) -> F64 {
  sheet = document.query_selector("figure > .sheet") else panic("it's drawn")
  overlap = sheet.get_bounding_client_rect().bottom - notice.get_bounding_client_rect().y
  if overlap > spare_pixels { overlap } else { 0 }
}

pub action bring_into_sight(system: System) {
  restart if running

  // Her tap may have brought in an office that another tab saved.
  await next_draw()
  if document.query_selector(".notice") is some(notice) {
    @cover = Cover { words: session.notice, height: height_under(notice) }
    await next_draw()
  }

  if not session.office.has(system) { return }

  // An office that fits has nothing to scroll.
  pane = document.query_selector("#diagram.scrolls") else return
  name = document.query_selector("#name-{session.office.number(system)}") else panic("it's drawn")
  (outer, inner) = (pane.get_bounding_client_rect(), name.get_bounding_client_rect())

  // The client sizes leave out a scroll bar, which would hide the name.
  pane.scroll_by(
    distance_to_show(inner.x - outer.x, inner.width, F64(pane.client_width)),
    distance_to_show(inner.y - outer.y, inner.height, F64(pane.client_height)),
  )
}

// A name that isn't all in sight goes to the middle.
fn distance_to_show(start: F64, length: F64, room: F64) -> F64 {
  if start >= 0 and start + length <= room { 0 } else { start + (length - room) / 2 }
}
