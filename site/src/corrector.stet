// The sheet that asks which system a line of the Log was meant for.
import ./diagram_scroll
import ./drill { LogLine }
import ./office { System }
import ./session
import ./thumb_sheet { ThumbSheet, pauses }
import ./wording

pub view Corrector(line: LogLine, on.close) {
  live sheet = pauses(on.close: on.close())
  var chosen: System? = none

  // It's kept, since another tab may take the tap's system out of the office before this closes.
  var tap_name = wording.tap_name(session.office, line.entry.tap)

  task close_if_changed_elsewhere {
    run while not session.current.has_line(line) and not @sheet.is_closing

    on.close()
  }

  fn choose(system: System) {
    if not @sheet.is_listening { return }
    @chosen = system
    if session.correct(line, system) { diagram_scroll.bring_into_sight(system) }
    @sheet.close()
  }

  <ThumbSheet sheet={@sheet} class="corrector" aria-labelledby="tap question">
    <header>
      <p id="tap">{@tap_name}</p>
      <h2 id="question" class="caps">"Which system was it?"</h2>
    </header>
    <div class="choices">
      for system in session.office.systems {
        is_taken = @chosen != system and session.current.would_restore_twice(line.entry.tap, system)
        <button
          class="push"
          class.latched={system == (@chosen else line.entry.tap.system())}
          aria-current={system == line.entry.tap.system()}
          disabled={is_taken}
          on.click={choose(system)}
        >
          <b>{session.office.label(system)}</b>
          if is_taken { <small>" Already restored"</small> }
        </button>
      }
    </div>
    <button class="ghost cancel" on.click={@sheet.close()}>"Cancel"</button>
  </ThumbSheet>
}
