// Says what Undo or a correction did. A toast would cover buttons, so this lies over the diagram's
// legend.
import browser

pub view Notice(words: Text?) {
  // A screen reader announces only a change to a status that was already there.
  <div role="status">
    if words is some(said) { <p class="notice">{said}</p> }
  </div>
}

// How far down the window the words begin, if there are any.
pub fn top() -> F64? {
  (try document.query_selector(".notice")).get_bounding_client_rect().y
}
