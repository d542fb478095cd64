// The box in which she types her own office.
import extra/code_view
import widgets/dialog
import ./hand
import ./office_text { text_of }
import ./refusal { Refusal }
import ./sample { sample_office }
import ./session

pub view OfficeEditor(on.close) {
  var typed = text_of(session.office)
  var refusal: Refusal? = none

  fn save() {
    session.save_office(@typed) catch reason {
      @refusal = reason
      return
    }

    on.close()
  }

  fn fill_with_sample() {
    @typed = text_of(sample_office)
    @refusal = none
  }

  // A tap outside doesn't close this kind of dialog, and so can't throw her text away.
  <dialog.AlertDialog class="editor" aria-label="Your office" on.close={on.close()}>
    <label for="office-text">
      "One system to a line, then a colon and what it needs, as in "
      <b>"Hosts: SAN, Core switch"</b>
    </label>
    // Its lines are numbered, since a refusal names one. Escape and then Tab is how a keyboard
    // leaves this field, so here Escape mustn't cancel.
    <div class="text-box" on.keydown.escape={event.prevent_default()}>
      <code_view.CodeField id="office-text" value={edit @typed}/>
    </div>
    if @refusal is some(refusal) { <p class="refusal" role="alert">{refusal.sentence()}</p> }
    <div class="answers" class.mirrored={hand.is_left}>
      <button class="ghost sample" on.click={fill_with_sample()}>"Use the sample office"</button>
      <button class="push caps" on.click={on.close()}>"Cancel"</button>
      <button class="push caps save" on.click={save()}>"Save"</button>
    </div>
  </dialog.AlertDialog>
}
