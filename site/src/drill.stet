// A drill is an office, and the list of taps that were made in it. Everything else is worked out
// from those, so nothing can be left behind when a tap is taken back.
import json { Json }
import ./brief { has_taps, was_borrowed_for, was_restored }
import ./drill_v1 { DrillV1 }
import ./office { Office, System }
import ./refusal { Refusal }

// What can be borrowed, from the hardest to replace to the easiest.
pub table Item | label: Str {
  key          | "Key"
  password     | "Password"
  document     | "Document"
  installer    | "Installer"
}

pub type Tap = restored(System) | borrowed(System, Item)
pub data Entry { tap: Tap, at: Moment }

pub fn Tap.system(self) -> System {
  match self {
    :restored(system) | :borrowed(system, _) => system
  }
}

pub type Drill { pub readonly office: Office, pub readonly entries: List<Entry> }
  // Every tap is for a system in the office.
  // allow(slow-guard): an office has at most 20 systems.
  claim every entry in @entries { @office.systems.has(entry.tap.system()) }
  // No system is ever recorded as restored twice.
  // allow(slow-guard): an office has at most 20 systems.
  claim every system in @office.systems {
    @entries.count(entry => entry.tap == :restored(system)) <= 1
  }

pub Drill is Json {
  is_saved = true
  version = 2
  fn upgrade(take old: DrillV1) -> Drill { old.replayed() }
}

pub fn Drill.new(take office: Office) -> Drill {
  claim result.office == office and result.entries.is_empty()

  Drill { office, entries: [] }
}

pub fn Drill.times(self, tap: Tap) -> Int { @entries.count(entry => entry.tap == tap) }

pub fn Drill.is_restored(self, system: System) -> Bool {
  claim result == was_restored(self, system)

  @times(:restored(system)) > 0
}

pub fn Drill.has_borrowed(self, system: System) -> Bool {
  claim result == any item: Item { @times(:borrowed(system, item)) > 0 }
  claim result == was_borrowed_for(self, system)

  Item.all.any(item => @times(:borrowed(system, item)) > 0)
}

pub fn Drill.last_tap(self) -> Tap? { @entries.last()?.tap }

// Restoring a system that's running already leaves no entry, so Undo is never spent on a tap that
// did nothing. Nor does a tap for a system that another tab has just taken out of the office.
pub fn Drill.after_tap(self, tap: Tap, at: Moment) -> Drill {
  spec is_repeat = tap is :restored(_) and @entries.any(entry => entry.tap == tap)
  spec is_listed = @office.systems.has(tap.system())
  claim result.office == @office
  claim if is_repeat or not is_listed {
    result == self
  } else {
    result.entries == @entries + [Entry { tap, at }]
  }

  claim every system in @office.systems {
    result.is_restored(system) == (@is_restored(system) or tap == :restored(system))
  }

  claim every other: Tap { result.times(other) >= @times(other) }

  if not @office.has(tap.system()) { return self }
  if tap is :restored(system) and @is_restored(system) { return self }
  Drill { ..copy self, entries: copy @entries + [Entry { tap, at }] }
}

// `named` is the tap that she saw on the button. It may not be the last, if another tab has saved.
pub fn Drill.after_undo(self, named: Tap) -> Drill {
  claim result.office == @office

  if @last_tap() != named { return self }
  Drill { ..copy self, entries: @entries[..@entries.size - 1] }
}

// A tap knows its system by name, so the taps carry over just as they are.
pub fn Drill.after_edit(self, edited: Office) -> Drill fails Refusal {
  spec left_out =
    @office.systems.filter(system => has_taps(self, system) and not edited.systems.has(system))
  claim succeeds == left_out.is_empty()
  claim if succeeds { result.office == edited and result.entries == @entries }
  claim if fails refusal { refusal == :has_taps(@office.label(left_out[0])) }

  for system in @office.systems {
    if not edited.has(system) and @entries.any(entry => entry.tap.system() == system) {
      fail :has_taps(@office.label(system))
    }
  }

  Drill { office: edited, entries: copy @entries }
}

pub proof fn restoring_twice_is_restoring_once(
  before: Drill,
  system: System,
  at: Moment,
  later: Moment,
) {
  spec once = before.after_tap(:restored(system), at)
  claim once.after_tap(:restored(system), later) == once
}

// Undo puts back the very drill that there was before the tap, and so both of its scores.
pub proof fn undo_reverses_one_tap(before: Drill, tap: Tap, at: Moment) {
  spec after = before.after_tap(tap, at)
  claim if after != before { after.after_undo(tap) == before }
}

// The harm would be an Undo button that names one tap, and takes back some other. It may have been
// drawn from an older drill, so this covers any name.
pub proof fn undo_takes_back_the_tap_that_it_names(drill: Drill, named: Tap, tap: Tap) {
  spec taken_back = if tap == named and drill.last_tap() == tap { 1 } else { 0 }
  claim drill.after_undo(named).times(tap) == drill.times(tap) - taken_back
  claim (drill.last_tap() is none) == drill.entries.is_empty()
}
