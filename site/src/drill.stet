// A drill is an office, and the list of taps that were made in it. Everything else is worked out
// from those, so nothing can be left behind when a tap is taken back.
import json { Json }
import ./brief { has_taps, was_borrowed_for, was_restored }
import ./drill_v1 { DrillV1 }
import ./office { Office, System }
import ./refusal { Refusal }

// What can be borrowed, from the hardest to replace to the easiest.
pub table Item | label: Str {
  key          | "Key"
  password     | "Password"
  document     | "Document"
  installer    | "Installer"
}

pub type Tap = restored(System) | borrowed(System, Item)
pub data Entry { tap: Tap, at: Moment }

pub fn Tap.system(self) -> System {
  match self {
    :restored(system) | :borrowed(system, _) => system
  }
}

fn Tap.moved_to(self, system: System) -> Tap {
  match self {
    :restored(_) => :restored(system)
    :borrowed(_, item) => :borrowed(system, item)
  }
}

// A line of the Log as she saw it. Its place counts from the oldest, so later taps don't move it.
pub data LogLine { place: Int, entry: Entry }

pub type Drill { pub readonly office: Office, pub readonly entries: List<Entry> }
  // Every tap is for a system in the office.
  // allow(slow-guard): an office has at most 20 systems.
  claim every entry in @entries { @office.systems.has(entry.tap.system()) }
  // No system is ever recorded as restored twice.
  // allow(slow-guard): an office has at most 20 systems.
  claim every system in @office.systems {
    @entries.count(entry => entry.tap == :restored(system)) <= 1
  }

pub Drill is Json {
  is_saved = true
  version = 2
  fn upgrade(take old: DrillV1) -> Drill { old.replayed() }
}

pub fn Drill.new(take office: Office) -> Drill {
  claim result.office == office and result.entries.is_empty()

  Drill { office, entries: [] }
}

pub fn Drill.times(self, tap: Tap) -> Int { @entries.count(entry => entry.tap == tap) }

pub fn Drill.is_restored(self, system: System) -> Bool {
  claim result == was_restored(self, system)

  @times(:restored(system)) > 0
}

pub fn Drill.has_borrowed(self, system: System) -> Bool {
  claim result == any item: Item { @times(:borrowed(system, item)) > 0 }
  claim result == was_borrowed_for(self, system)

  Item.all.any(item => @times(:borrowed(system, item)) > 0)
}

pub fn Drill.last_tap(self) -> Tap? { @entries.last()?.tap }

// Restoring a system that's running already leaves no entry, so Undo is never spent on a tap that
// did nothing. Nor does a tap for a system that another tab has just taken out of the office.
pub fn Drill.after_tap(self, tap: Tap, at: Moment) -> Drill {
  spec is_repeat = tap is :restored(_) and @entries.any(entry => entry.tap == tap)
  spec is_listed = @office.systems.has(tap.system())
  claim result.office == @office
  claim if is_repeat or not is_listed {
    result == self
  } else {
    result.entries == @entries + [Entry { tap, at }]
  }

  claim every system in @office.systems {
    result.is_restored(system) == (@is_restored(system) or tap == :restored(system))
  }

  claim every other: Tap { result.times(other) >= @times(other) }

  if not @office.has(tap.system()) { return self }
  if tap is :restored(system) and @is_restored(system) { return self }
  Drill { ..copy self, entries: copy @entries + [Entry { tap, at }] }
}

// `named` is the tap that she saw on the button. It may not be the last, if another tab has saved.
pub fn Drill.after_undo(self, named: Tap) -> Drill {
  claim result.office == @office

  if @last_tap() != named { return self }
  Drill { ..copy self, entries: @entries[..@entries.size - 1] }
}

// It may not, if another tab has saved since the line was drawn.
pub fn Drill.has_line(self, line: LogLine) -> Bool { @entries.get(line.place) == line.entry }

// Whether moving the tap there would give that system a second Restored.
pub fn Drill.would_restore_twice(self, tap: Tap, system: System) -> Bool {
  claim result == (tap is :restored(own) and own != system and was_restored(self, system))

  tap is :restored(own) and own != system and @is_restored(system)
}

// Gives the line's tap to another system. It does nothing if that would restore the system twice,
// or if another tab has changed the line or taken the system out.
pub fn Drill.after_correction(self, line: LogLine, system: System) -> Drill {
  spec is_as_seen = 0 <= line.place < @entries.size and @entries[line.place] == line.entry
  spec is_repeat = line.entry.tap is :restored(_) and was_restored(self, system)
  claim if is_as_seen and @office.systems.has(system) and not is_repeat {
    match line.entry.tap {
      :restored(_) => result.entries[line.place].tap == :restored(system)
      :borrowed(_, item) => result.entries[line.place].tap == :borrowed(system, item)
    }
  } else {
    result == self
  }

  // It changes no other tap, and no tap's time.
  claim result.office == @office and result.entries.size == @entries.size
  claim every place, entry in @entries {
    result.entries[place].at == entry.at and (place == line.place or result.entries[place] == entry)
  }

  if not @has_line(line) or not @office.has(system) { return self }
  if @would_restore_twice(line.entry.tap, system) { return self }
  var entries = copy @entries
  entries[line.place].tap = line.entry.tap.moved_to(system)
  Drill { ..copy self, entries }
}

// A tap knows its system by name, so the taps carry over just as they are.
pub fn Drill.after_edit(self, edited: Office) -> Drill fails Refusal {
  spec left_out =
    @office.systems.filter(system => has_taps(self, system) and not edited.systems.has(system))
  claim succeeds == left_out.is_empty()
  claim if succeeds { result.office == edited and result.entries == @entries }
  claim if fails refusal { refusal == :has_taps(@office.label(left_out[0])) }

  for system in @office.systems {
    if not edited.has(system) and @entries.any(entry => entry.tap.system() == system) {
      fail :has_taps(@office.label(system))
    }
  }

  Drill { office: edited, entries: copy @entries }
}

pub proof fn restoring_twice_is_restoring_once(
  before: Drill,
  system: System,
  at: Moment,
  later: Moment,
) {
  spec once = before.after_tap(:restored(system), at)
  claim once.after_tap(:restored(system), later) == once
}

// Undo puts back the very drill that there was before the tap, and so both of its scores.
pub proof fn undo_reverses_one_tap(before: Drill, tap: Tap, at: Moment) {
  spec after = before.after_tap(tap, at)
  claim if after != before { after.after_undo(tap) == before }
}

// The harm would be an Undo button that names one tap, and takes back some other. It may have been
// drawn from an older drill, so this covers any name.
pub proof fn undo_takes_back_the_tap_that_it_names(drill: Drill, named: Tap, tap: Tap) {
  spec taken_back = if tap == named and drill.last_tap() == tap { 1 } else { 0 }
  claim drill.after_undo(named).times(tap) == drill.times(tap) - taken_back
  claim (drill.last_tap() is none) == drill.entries.is_empty()
}

// The harm would be a slip in the sheet that she can't put right, since Undo doesn't take it back.
pub proof fn a_correction_can_be_corrected_back(before: Drill, line: LogLine, system: System) {
  require before.has_line(line)

  spec after = before.after_correction(line, system)
  spec corrected = LogLine { place: line.place, entry: after.entries[line.place] }
  claim after.after_correction(corrected, line.entry.tap.system()) == before
}

pub proof fn choosing_its_own_system_changes_nothing(drill: Drill, line: LogLine) {
  claim drill.after_correction(line, line.entry.tap.system()) == drill
}
