// Every tap with its time, the newest first, and the ways to correct a tap, edit the office and
// start again.
import icons { Icon }
import locale
import ./corrector { Corrector }
import ./drill { Entry, LogLine }
import ./new_drill
import ./office_editor { OfficeEditor }
import ./picker { ItemIcon }
import ./readiness { Readiness }
import ./session
import ./wording

pub view Logbook() {
  var is_editing = false
  var correcting: LogLine? = none

  <div class="leaf prose">
    <h2 class="caps">"Service log"</h2>
    <Readiness/>
    if session.current.entries.is_empty() {
      <p>"Scoring begins under " <b>"Systems"</b> "."</p>
      <p>"Each tap will be listed here with its time. The log stays on this device."</p>
    } else {
      <p>"Tap a line to correct its system."</p>
    }
    <ol>
      for place, entry in reverse session.current.entries key place {
        <LogEntry entry={entry} on.open={@correcting = LogLine { place, entry }}/>
      }
    </ol>
  </div>

  // An edit or a new drill stays here. Among the systems, a second tap on its answer would score.
  <div class="leaf-buttons">
    <button class="push caps" aria-haspopup="dialog" on.click={@is_editing = true}>
      <Icon name={icons.pencil}/>"Edit systems"
    </button>
    <button
      class="push caps"
      disabled={session.current.entries.is_empty()}
      on.click={await new_drill.offer()}
    >
      <Icon name={icons.rotate_ccw}/>"New drill"
    </button>
  </div>
  if @is_editing { <OfficeEditor on.close={@is_editing = false}/> }
  if @correcting is some(line) { <Corrector line={line} on.close={@correcting = none}/> }
}

view LogEntry(entry: Entry, on.open) {
  <li class={if entry.tap is :restored(_) { "restored" } else { "borrowed" }}>
    <button class="line" aria-haspopup="dialog" on.click={on.open()}>
      match entry.tap {
        :restored(_) => <Icon name={icons.check}/>
        :borrowed(_, item) => <ItemIcon item={item}/>
      }
      <span class="event">{wording.tap_name(session.office, entry.tap)}</span>
      <time>{locale.moment_time(entry.at)}</time>
    </button>
  </li>
}
