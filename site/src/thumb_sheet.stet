// A sheet that asks her one question, under either thumb.
import widgets/dialog
import ./hand

// The sheet opens and closes right under the thumb. It pauses at both ends, so that the second half
// of a double tap can't choose something by accident, or land on a button behind it.
const pause = 300ms

pub helper pauses(on.close) {
  var has_settled = false
  pub live is_closing = close.running
  pub live is_listening = @has_settled and not @is_closing

  task settle {
    await sleep(pause)
    @has_settled = true
  }

  pub action close() {
    skip if running

    if not @has_settled { return }
    await sleep(pause)
    await on.close()
  }
}

pub view ThumbSheet(sheet: pauses, children: view(), ...dialog) {
  <dialog.Sheet
    side={:bottom}
    class="thumb-sheet"
    class.mirrored={hand.is_left}
    class.closing={sheet.is_closing}
    on.close={sheet.close()}
    ...
  >
    children()
  </dialog.Sheet>
}
