// The box in which she types her own office.
import extra/code_view
import widgets/dialog
import ./hand
import ./office_text { text_of }
import ./refusal { Refusal }
import ./sample { sample_office }
import ./session

// The changed text that Back left in the box. It's out here so that it outlasts the Log.
var draft: Text? = none

pub view OfficeEditor(on.close) {
  // This holds still, so that another tab's edit doesn't pass for a change of hers.
  var original = text_of(session.office)
  var typed = @draft else text_of(session.office)
  var refusal: Refusal? = none
  live is_changed = @typed != @original

  fn put_aside() {
    @draft = if @is_changed { @typed } else { none }
    on.close()
  }

  fn finish() {
    @draft = none
    on.close()
  }

  fn save() {
    session.save_office(@typed) catch reason {
      @refusal = reason
      return
    }

    finish()
  }

  fn fill_with_sample() {
    @typed = text_of(sample_office)
    @refusal = none
  }

  // A tap outside doesn't close this kind of dialog. Back and Escape do.
  <dialog.AlertDialog class="editor" aria-label="Your office" on.close={put_aside()}>
    <label for="office-text">
      "One system to a line, then a colon and what it needs, as in "
      <b>"Hosts: SAN, Core switch"</b>
    </label>
    // Its lines are numbered, since a refusal names one. Escape and then Tab is how a keyboard
    // leaves this field, so here Escape mustn't close the box.
    <div class="text-box" on.keydown.escape={event.prevent_default()}>
      <code_view.CodeField id="office-text" value={edit @typed}/>
    </div>
    if @draft is not none and @is_changed {
      <p class="unsaved" role="status">"These changes aren't saved yet."</p>
    }
    if @refusal is some(refusal) { <p class="refusal" role="alert">{refusal.sentence()}</p> }
    <div class="answers" class.mirrored={hand.is_left}>
      <button class="ghost sample" on.click={fill_with_sample()}>"Use the sample office"</button>
      <button class="push caps" on.click={finish()}>"Cancel"</button>
      <button class="push caps save" on.click={save()}>"Save"</button>
    </div>
  </dialog.AlertDialog>
}
