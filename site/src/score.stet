// The two scores, and where each system stands in them.
import ./brief { depends_on, is_really_back, is_struck_out, was_borrowed_for, was_restored }
import ./drill { Drill, Item, LogLine, Tap }
import ./office { System }

pub type Standing =
  | down      // It isn't restored yet, and nothing has been borrowed that would count against it.
  | waiting   // It's restored, but something that it relies on isn't.
  | real      // It would really have come back.
  | borrowed  // Something was borrowed for it.
  | struck    // Something was borrowed for a system that it relies on.

fn is_clean(drill: Drill, system: System) -> Bool {
  drill.is_restored(system) and not drill.has_borrowed(system)
}

pub fn is_real(drill: Drill, system: System) -> Bool {
  claim result == is_really_back(drill, system)

  drill.office.foundations(system).all(other => is_clean(drill, other))
}

// The systems whose borrowing strikes this one out, which may include itself.
pub fn culprits(drill: Drill, system: System) -> List<System> {
  claim result == drill.office.systems.filter(
    other => depends_on(drill.office, system, other) and was_borrowed_for(drill, other)
  )

  bases = drill.office.foundations(system)
  drill.office.systems.filter(other => bases.has(other) and drill.has_borrowed(other))
}

// The systems that have to be restored before this one can count, which may include itself.
pub fn awaited(drill: Drill, system: System) -> List<System> {
  claim result == drill.office.systems.filter(
    other => depends_on(drill.office, system, other) and not was_restored(drill, other)
  )

  bases = drill.office.foundations(system)
  drill.office.systems.filter(other => bases.has(other) and not drill.is_restored(other))
}

// The rows and the diagram are drawn from this. They strike out a system that's borrowed or struck.
pub fn standing(drill: Drill, system: System) -> Standing {
  require drill.office.has(system)
  claim (result == :real) == is_real(drill, system)
  claim (result is :borrowed | :struck) == is_struck_out(drill, system)
  claim (result == :borrowed) == was_borrowed_for(drill, system)
  claim (result == :down) == (not was_restored(drill, system) and not is_struck_out(drill, system))

  if is_real(drill, system) { return :real }
  if drill.has_borrowed(system) { return :borrowed }
  if not culprits(drill, system).is_empty() { return :struck }
  if drill.is_restored(system) { :waiting } else { :down }
}

pub fn running(drill: Drill) -> Int {
  claim result == drill.office.systems.count(system => was_restored(drill, system))

  drill.office.systems.count(system => drill.is_restored(system))
}

pub fn real(drill: Drill) -> Int {
  claim result == drill.office.systems.count(system => is_really_back(drill, system))
  claim result <= running(drill)

  prove every system in drill.office.systems {
    if is_really_back(drill, system) { was_restored(drill, system) }
  }

  drill.office.systems.count(system => is_real(drill, system))
}

// This is the brief's rule, said one wire at a time and straight from the taps, so that it shares
// no helper with `is_real`. The wiring has no loops, so just one answer fits it.
pub proof fn counts_only_on_clean_foundations(drill: Drill, system: System) {
  require drill.office.has(system)

  spec is_honest = was_restored(drill, system) and not was_borrowed_for(drill, system)
  spec needs_are_real = every need in drill.office.needs(system) { is_real(drill, need) }
  claim is_real(drill, system) == (is_honest and needs_are_real)

  spec needs = drill.office.needs(system)
  prove every base in drill.office.systems {
    depends_on(drill.office, system, base)
      == (system == base or any need in needs { depends_on(drill.office, need, base) })
  }

  prove is_really_back(drill, system)
    == (is_honest and every need in needs { is_really_back(drill, need) })
}

// The real score at the top is the number of rows that say "Really back".
pub proof fn the_score_agrees_with_the_rows(drill: Drill) {
  claim real(drill) == drill.office.systems.count(system => standing(drill, system) == :real)
}

// A borrowing strikes out all that rests on its system, and nothing else.
pub proof fn borrowing_strikes_out(
  before: Drill,
  system: System,
  item: Item,
  at: Moment,
  other: System,
) {
  require before.office.has(system) and before.office.has(other)

  spec after = before.after_tap(:borrowed(system, item), at)
  claim is_real(after, other)
    == (is_real(before, other) and not depends_on(before.office, other, system))
  claim if depends_on(before.office, other, system) {
    standing(after, other) is :borrowed | :struck
  } else {
    standing(after, other) == standing(before, other)
  }
}

// One harm would be a team that's shown as having cheated when it was only slow.
pub proof fn an_honest_team_has_no_strikes(drill: Drill, system: System) {
  require drill.office.has(system)
  require every entry in drill.entries { entry.tap is :restored(_) }

  claim standing(drill, system) is :down | :waiting | :real
}

// Another would be a perfect drill that isn't given full marks, or full marks for one that wasn't.
pub proof fn full_marks_mean_a_perfect_drill(drill: Drill) {
  spec is_perfect = every system in drill.office.systems {
    was_restored(drill, system) and not was_borrowed_for(drill, system)
  }

  claim (real(drill) == drill.office.systems.size) == is_perfect
}

// A third would be a team that looks better for having cheated.
pub proof fn borrowing_never_helps(before: Drill, system: System, item: Item, at: Moment) {
  spec after = before.after_tap(:borrowed(system, item), at)
  claim running(after) == running(before)
  claim real(after) <= real(before)

  if not before.office.has(system) { return }
  prove every other in before.office.systems {
    not is_real(after, other) or is_real(before, other)
  } by {
    borrowing_strikes_out(before, system, item, at, other)
  }
}

// Nor can a borrowing be washed out by some later tap, such as restoring the system afterward.
pub proof fn no_tap_clears_a_borrowing(
  before: Drill,
  culprit: System,
  system: System,
  tap: Tap,
  at: Moment,
) {
  require before.has_borrowed(culprit) and depends_on(before.office, system, culprit)

  spec after = before.after_tap(tap, at)
  claim not is_real(after, system)
  claim standing(after, system) is :borrowed | :struck

  // A tap only ever adds an entry, so the borrowing is still on record.
  prove after.has_borrowed(culprit)
}

pub proof fn restoring_counts_once(before: Drill, system: System, at: Moment) {
  require before.office.has(system)

  spec gain = if before.is_restored(system) { 0 } else { 1 }
  spec after = before.after_tap(:restored(system), at)
  claim running(after) == running(before) + gain

  count_differs_at(
    before.office.systems,
    before.office.number(system) - 1,
    it => after.is_restored(it),
    it => before.is_restored(it),
  )
}

// A correction can't win or lose a running system, as it would if two Restored taps became one.
pub proof fn a_correction_keeps_the_number_running(before: Drill, line: LogLine, system: System) {
  spec after = before.after_correction(line, system)
  claim running(after) == running(before)

  :restored(mistaken) = line.entry.tap else {
    prove every it in before.office.systems { was_restored(after, it) == was_restored(before, it) }
    return
  }

  if after == before { return }

  // The mistaken system stops running, and the chosen one starts.
  prove every it in before.office.systems {
    was_restored(after, it) == (it == system or (was_restored(before, it) and it != mistaken))
  }

  count_differs_at(
    before.office.systems,
    before.office.number(mistaken) - 1,
    it => was_restored(before, it),
    it => was_restored(before, it) and it != mistaken,
  )

  count_differs_at(
    before.office.systems,
    before.office.number(system) - 1,
    it => was_restored(after, it),
    it => was_restored(before, it) and it != mistaken,
  )
}
