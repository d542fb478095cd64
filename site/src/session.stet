// The drill that's under way. It's saved at each tap, and only this file can change it.
import storage
import widgets/dialog
import ./drill { Drill, Tap }

// A phone may kill its browser at any moment, and this area survives that.
live store = storage.slot("drill", Drill(), area: :unsent, shows_notice: false)

pub live current = @store.value
pub live is_unsaved = @store.has_failed
pub live is_unreadable = @store.is_unreadable

pub fn record(tap: Tap) {
  now = Clock.now()
  @store.change(it => it = it.after_tap(tap, now))
}

pub fn undo(named: Tap) { @store.change(it => it = it.after_undo(named)) }

// Returns whether she agreed.
pub fn offer_new_drill() -> Bool {
  has_agreed = await dialog.confirm(
    "Start a new drill?",
    detail: "This clears the scores, the fixes and the log, and Undo won't bring them back.",
    accept: "Clear it all",
    decline: "Keep this drill",
    is_destructive: true,
  )

  if has_agreed { erase() }
  has_agreed
}

fn erase() { @store.set(Drill()) }
