// The list of systems, with the buttons for each.
import icons { Icon }
import ./drill { Drill }
import ./score
import ./session
import ./systems { System }
import ./wording

pub view Checklist() {
  <ol>
    for system in System.all {
      <SystemRow
        drill={session.current}
        system={system}
        on.restore={session.record(:restored(system))}
      />
    }
  </ol>
}

view SystemRow(drill: Drill, system: System, on.restore) {
  live is_restored = drill.is_restored(system)

  <li class="system is-{score.standing(drill, system).name}">
    <span class="callout" aria-hidden="true">"{system.number()}"</span>
    <div class="about">
      <h2 class="caps">{system.label}</h2>
      <p class="verdict">{wording.verdict(drill, system)}</p>
    </div>
    <button
      class="push caps restored"
      class.latched={@is_restored}
      aria-label="{system.label} restored"
      aria-pressed={@is_restored}
      on.click={on.restore()}
    >
      <Icon name={if @is_restored { icons.check } else { icons.power }}/>
      "Restored"
    </button>
  </li>
}
