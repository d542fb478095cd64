// The bar along the bottom, where the thumb rests.
import icons { Icon }
import widgets/tabs
import ./fixes
import ./hand
import ./session
import ./wording

pub table Section | label: Str {
  systems         | "Systems"
  fixes           | "Fixes"
  log             | "Log"
}

pub view Dock(edit section: Section) {
  live fix_count = fixes.ranked(session.current).size

  <footer class.mirrored={hand.is_left}>
    <tabs.Tabs
      id="sections"
      aria-label="Sections"
      items={Section.all}
      selected={@section}
      on.select={@section = value}
    >
      view label(tab) {
        <span class="caps">{tab.label}</span>
        if tab == :fixes and @fix_count > 0 {
          <span class="fix-count" aria-hidden="true">"{@fix_count}"</span>
        }
      }
    </tabs.Tabs>
    <UndoButton/>
  </footer>
}

view UndoButton() {
  live last = session.current.last_tap()

  <button
    class="push undo"
    disabled={@last is none}
    on.click={if @last is some(tap) { session.undo(tap) }}
  >
    <Icon name={icons.undo_2}/>
    <span>
      <b class="caps">"Undo "</b>
      <small>{@last.map(tap => wording.tap_name(session.office, tap)) else "No taps yet"}</small>
    </span>
  </button>
}
