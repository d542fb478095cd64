// Says what Undo or a correction did. A toast would cover buttons, so this lies over the diagram's
// legend.

pub view Notice(words: Text?) {
  // A screen reader announces only a change to a status that was already there.
  <div role="status">
    if words is some(said) { <p class="notice">{said}</p> }
  </div>
}
