// The list of systems, with the buttons for each.
import icons { Icon }
import ./diagram_scroll
import ./drill { Drill }
import ./hand { HandSwitch }
import ./office { System }
import ./picker { Picker }
import ./readiness { Readiness }
import ./score
import ./session
import ./wording

// The system that she's being asked about, while the picker is open.
pub var borrower: System? = none

// Another tab may take that system out of the office meanwhile.
task forget_unlisted_borrower {
  run while @borrower is some(system) and not session.office.has(system)

  @borrower = none
}

pub view Checklist(is_shown: Bool) {
  // It's hidden and not removed, so that she comes back to the place where she left it.
  <div class="leaf" class.mirrored={hand.is_left} hidden={not is_shown}>
    <div class="briefing">
      <p>
        "The office has burned down. Tap " <b>"Restored"</b> " as each system comes up, and "
        <b>"Borrowed"</b> " whenever someone uses a thing that was inside. "
        "To score your own office, tap " <b>"Edit systems"</b> " on the Log."
      </p>
      <Readiness/>
    </div>
    <ol>
      for system in session.office.systems {
        <SystemRow
          drill={session.current}
          system={system}
          on.restore={
            session.record(:restored(system))
            diagram_scroll.bring_into_sight(system)
          }
          on.borrow={
            @borrower = system
            diagram_scroll.bring_into_sight(system)
          }
        />
      }
    </ol>
    <HandSwitch class="hand"/>
  </div>
  if @borrower is some(borrower) and session.office.has(borrower) {
    <Picker system={borrower} on.close={@borrower = none}/>
  }
}

view SystemRow(drill: Drill, system: System, on.restore, on.borrow) {
  live label = "{drill.office.label(system)}"
  live is_restored = drill.is_restored(system)

  <li class="system is-{score.standing(drill, system).name}">
    <span class="callout" aria-hidden="true">"{drill.office.number(system)}"</span>
    <div class="about">
      <h2 class="caps">{@label}</h2>
      <p class="verdict">{wording.verdict(drill, system)}</p>
    </div>
    <button
      class="push caps borrowed"
      aria-label="Borrowed for {@label}"
      aria-haspopup="dialog"
      on.click={on.borrow()}
    >
      <Icon name={icons.flame}/>
      "Borrowed"
    </button>
    <button
      class="push caps restored"
      class.latched={@is_restored}
      aria-label="{@label} restored"
      aria-pressed={@is_restored}
      on.click={on.restore()}
    >
      <Icon name={if @is_restored { icons.check } else { icons.power }}/>
      "Restored"
    </button>
  </li>
}
