// The list of fixes, and the button that copies it.
import icons { Icon }
import locale
import widgets/dialog
import widgets/toasts
import ./copier { Copier }
import ./forecast { Advice }
import ./picker { ItemIcon }
import ./report { Report }
import ./session

pub view FixList() {
  live findings = Report(session.current)

  <div class="leaf prose">
    <h2 class="caps">"Fixes, most damaging first"</h2>
    if session.current.entries.is_empty() {
      <p>"Nothing to fix yet. Whatever the team borrows will be listed here, ready to copy."</p>
    } else {
      <p class="summary">{@findings.summary}</p>
      <ol>
        for advice in @findings.advice { <FixCard advice={advice}/> }
      </ol>
      if @findings.closing is some(sentence) { <p class="unrestored">{sentence}</p> }
    }
  </div>
  if session.current.entries.first() is some(first) {
    <CopyButton text={@findings.to_plain_text(session.office, locale.moment_date(first.at))}/>
  }
}

view FixCard(advice: Advice) {
  <li class="fix">
    <header>
      <span class="callout">"{advice.number}"</span>
      <h3 class="caps">{report.headline(advice, session.office)}</h3>
      <b class="damage caps">"{advice.struck_out.size} out"</b>
    </header>
    <p class="remedy"><ItemIcon item={advice.fix.item}/>{report.remedy(advice)}</p>
    <p class="loss">{report.loss(advice, session.office)}</p>
    <p class="outlook">{report.outlook(advice, session.office)}</p>
  </li>
}

view CopyButton(text: Text) {
  var was_refused = false

  action copy_text() {
    skip if running

    if await Copier.write(text) is :copied {
      toasts.show("Copied.", kind: :success, duration: 2s)
    } else {
      @was_refused = true
    }
  }

  <div class="leaf-buttons">
    <button class="push caps solid" on.click={copy_text()}>
      <Icon name={icons.clipboard_copy}/>"Copy the list"
    </button>
  </div>
  if @was_refused {
    <dialog.Dialog class="by-hand" aria-label="Copy by hand" on.close={@was_refused = false}>
      <label>
        "This browser wouldn't copy the list, so select it here."
        <textarea readonly value={text}></textarea>
      </label>
      <button class="push caps done" on.click={@was_refused = false}>"Done"</button>
    </dialog.Dialog>
  }
}
