// The pane that the diagram scrolls in, and scrolling it to a system's name.
// `Window.scroll_into_view` would leave that at the edge, with all that relies on it out of sight.
import browser
import ./notice
import ./office { System }
import ./session
import ./wiring { board_height, board_width }

// This much of the board's foot is only margin.
const spare_pixels = 4.0

// Long words lie over the board's foot. The pane gives up this many pixels to them, so that a name
// there can be scrolled clear.
var room_for_words = 0.0

task take_room_back {
  restart on session.notice

  @room_for_words = 0
}

// The board keeps its size, whatever the office. The pane fills it, but for any room for words.
pub view Pane(is_oversized: Bool, children: view()) {
  <div class="board" style.--board-width={board_width} style.--board-height={board_height}>
    <div
      class="pane"
      class.scrolls={is_oversized or @room_for_words > 0}
      style.--room-for-words="{@room_for_words}px"
    >
      children()
    </div>
  </div>
}

// Whatever draws in the pane gives each name this id, by its system's number.
pub fn name_id(number: Int) -> HtmlName { "name-{number}" }

pub action bring_into_sight(system: System) {
  restart if running

  // Her tap may have brought in an office that another tab saved.
  await next_draw()
  await make_room_for_words()
  if session.office.has(system) { scroll_to_name(session.office.number(system)) }
}

fn make_room_for_words() {
  words_top = notice.top() else return
  board = document.query_selector(".board") else panic("it's drawn")
  overlap = board.get_bounding_client_rect().bottom - words_top
  @room_for_words = if overlap > spare_pixels { overlap } else { 0 }
  await next_draw()
}

fn scroll_to_name(number: Int) {
  // An office that fits has nothing to scroll.
  pane = document.query_selector(".pane.scrolls") else return
  name = document.get_element_by_id(name_id(number)) else panic("it's drawn")
  (outer, inner) = (pane.get_bounding_client_rect(), name.get_bounding_client_rect())

  // The client sizes leave out a scroll bar, which would hide the name.
  pane.scroll_by(
    distance_to_show(inner.x - outer.x, inner.width, F64(pane.client_width)),
    distance_to_show(inner.y - outer.y, inner.height, F64(pane.client_height)),
  )
}

// A name that isn't all in sight goes to the middle.
fn distance_to_show(start: F64, length: F64, room: F64) -> F64 {
  if start >= 0 and start + length <= room { 0 } else { start + (length - room) / 2 }
}
