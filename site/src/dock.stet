// The bar along the bottom, where the thumb rests.
import icons { Icon }
import ./session
import ./wording

pub view Dock() {
  <footer><UndoButton/></footer>
}

view UndoButton() {
  live last = session.current.last_tap()

  <button class="push undo" disabled={@last is none} on.click={session.undo()}>
    <Icon name={icons.undo_2}/>
    <span>
      <b class="caps">"Undo "</b>
      <small>{@last.map(tap => wording.tap_name(tap)) else "No taps yet"}</small>
    </span>
  </button>
}
