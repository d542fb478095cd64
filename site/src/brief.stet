// The brief's rules, said straight from the taps and the wires. Only claims use these, and they
// share no helper with the code that they judge, so that one slip can't change both.
import ./drill { Drill, Item }
import ./systems { System, needs }

pub spec fn was_restored(drill: Drill, system: System) -> Bool {
  any entry in drill.entries { entry.tap == :restored(system) }
}

pub spec fn was_borrowed_for(drill: Drill, system: System) -> Bool {
  any item: Item {
    any entry in drill.entries { entry.tap == :borrowed(system, item) }
  }
}

// Whether `system` is `base`, or a chain of wires leads to it from there.
pub spec fn depends_on(system: System, base: System) -> Bool {
  decreases Int(system)

  system == base or any need in needs(system) { depends_on(need, base) }
}

// "One borrowed key strikes out everything that depends on that system."
pub spec fn is_struck_out(drill: Drill, system: System) -> Bool {
  any culprit: System {
    was_borrowed_for(drill, culprit) and depends_on(system, culprit)
  }
}

// "A system counts toward the real score only when it and everything it relies on were restored
// without borrowing."
pub spec fn is_really_back(drill: Drill, system: System) -> Bool {
  every base: System {
    if depends_on(system, base) {
      was_restored(drill, base) and not was_borrowed_for(drill, base)
    }
  }
}
