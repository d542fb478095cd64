// The harms that a forecast or its reason must never do, and the lemmas that rule them out.
import ./brief {
  adds_nothing, damage_of, depends_on, is_really_back, score_after, was_restored, would_be_back,
}
import ./drill { Drill }
import ./fixes { Fix }
import ./forecast { advise }
import ./office { System, a_foundation_loses_more }
import ./score

// One would be a forecast that promises more than was ever running, or that makes a fix look
// like a step backward, so that it's dropped.
pub proof fn forecasts_climb_from_the_real_score(drill: Drill, place: Int) {
  require 0 <= place < advise(drill).size

  spec advice = advise(drill)
  spec previous = if place == 0 { score.real(drill) } else { advice[place - 1].forecast }
  claim previous <= advice[place].forecast <= score.running(drill)

  spec ranked = fixes.ranked(drill)
  no_fixes_leave_the_real_score(drill, ranked[..place])
  more_fixes_never_hurt(drill, ranked[..place], ranked[..place + 1])
}

// Another would be a reason that leaves her with nothing to do, as "Still to restore: ." would.
pub proof fn a_reason_always_names_something(drill: Drill, place: Int) {
  require 0 <= place < advise(drill).size

  claim match advise(drill)[place].holdup {
    some(:other_fixes(numbers)) => not numbers.is_empty()
    some(:awaited(systems)) => not systems.is_empty()
    none => true
  }

  last_fix_of_a_restored_system_adds(drill, place)
}

proof fn last_fix_of_a_restored_system_adds(drill: Drill, place: Int) {
  require 0 <= place < fixes.ranked(drill).size

  spec ranked = fixes.ranked(drill)
  spec own = ranked[place].system
  spec is_last = every later in place + 1..ranked.size { ranked[later].system != own }
  spec is_restored = every base in drill.office.systems {
    if depends_on(drill.office, own, base) { was_restored(drill, base) }
  }

  claim if is_last and is_restored { not adds_nothing(drill, ranked, place) }

  if not is_last or not is_restored { return }

  prove ranked.has(ranked[place]) and drill.office.has(own)

  // What a system relies on does more damage than it does, so those fixes are all above.
  prove every fix: Fix {
    if fix.system != own and depends_on(drill.office, own, fix.system) {
      damage_of(drill.office, fix) > damage_of(drill.office, ranked[place])
    }
  } by {
    a_foundation_loses_more(drill.office, own, fix.system)
  }

  prove every later in place + 1..ranked.size {
    not depends_on(drill.office, own, ranked[later].system)
  }

  prove would_be_back(drill, ranked[..place + 1], own)
  prove not would_be_back(drill, ranked[..place], own)
  one_more_back_adds(drill, ranked[..place], ranked[..place + 1], own)
}

proof fn one_more_back_adds(drill: Drill, fewer: [Fix], more: [Fix], gained: System) {
  require drill.office.has(gained)
  require every fix in fewer { more.has(fix) }
  require would_be_back(drill, more, gained) and not would_be_back(drill, fewer, gained)

  claim score_after(drill, fewer) < score_after(drill, more)

  prove every system in drill.office.systems {
    if would_be_back(drill, fewer, system) or system == gained {
      would_be_back(drill, more, system)
    }
  }
}

pub proof fn no_fixes_leave_the_real_score(drill: Drill, made: [Fix]) {
  claim if made.is_empty() { score_after(drill, made) == score.real(drill) }

  prove if made.is_empty() {
    every system in drill.office.systems {
      would_be_back(drill, made, system) == is_really_back(drill, system)
    }
  }
}

proof fn more_fixes_never_hurt(drill: Drill, fewer: [Fix], more: [Fix]) {
  require every fix in fewer { more.has(fix) }

  claim score_after(drill, fewer) <= score_after(drill, more) <= score.running(drill)

  prove every system in drill.office.systems {
    if would_be_back(drill, fewer, system) { would_be_back(drill, more, system) }
  }

  prove every system in drill.office.systems {
    if would_be_back(drill, more, system) { was_restored(drill, system) }
  }
}
