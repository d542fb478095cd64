// The drill that's under way. It's saved at each tap, and only this file can change it.
import storage
import ./drill { Drill, Tap }

// A phone may kill its browser at any moment, and this area survives that.
live store = storage.slot("drill", Drill(), area: :unsent)

pub live current = @store.value

pub fn record(tap: Tap) {
  now = Clock.now()
  @store.change(it => it = it.after_tap(tap, now))
}

pub fn undo() { @store.change(it => it = it.after_undo()) }
