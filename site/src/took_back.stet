// Says what Undo took back. A toast would cover buttons, so this lies over the diagram's legend.
import ./drill { Tap }
import ./wording

pub view TookBack(tap: Tap?) {
  // A screen reader announces only a change to a status that was already there.
  <div role="status">
    if tap is some(undone) {
      <p class="took-back">"Took back: {wording.tap_name(undone)}"</p>
    }
  </div>
}
