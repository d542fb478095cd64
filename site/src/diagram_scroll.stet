// Scrolls the diagram to a system's name. `Window.scroll_into_view` would leave that at the edge,
// with all that relies on it still out of sight.
import browser
import ./office { System }
import ./session

pub action bring_into_sight(system: System) {
  restart if running

  // Her tap may have brought in an office that another tab saved.
  await next_draw()
  if not session.office.has(system) { return }

  // An office that fits has nothing to scroll.
  pane = document.query_selector("#diagram.scrolls") else return
  name = document.query_selector("#name-{session.office.number(system)}") else panic("it's drawn")
  (outer, inner) = (pane.get_bounding_client_rect(), name.get_bounding_client_rect())

  // The client sizes leave out a scroll bar, which would hide the name.
  pane.scroll_by(
    distance_to_show(inner.x - outer.x, inner.width, F64(pane.client_width)),
    distance_to_show(inner.y - outer.y, inner.height, F64(pane.client_height)),
  )
}

// A name that isn't all in sight goes to the middle.
fn distance_to_show(start: F64, length: F64, room: F64) -> F64 {
  if start >= 0 and start + length <= room { 0 } else { start + (length - room) / 2 }
}
