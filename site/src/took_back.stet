// Says what Undo took back. A toast would cover buttons, so this lies over the diagram's legend.

pub view TookBack(tap_name: Text?) {
  // A screen reader announces only a change to a status that was already there.
  <div role="status">
    if tap_name is some(undone) {
      <p class="took-back">"Took back: {undone}"</p>
    }
  </div>
}
