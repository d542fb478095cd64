// The brief's rules, said straight from the taps and the wires. Only claims use these, and they
// share no helper with the code that they judge, so that one slip can't change both.
import ./drill { Drill, Entry, Item }
import ./fixes { Fix }
import ./office { Office, System }

pub spec fn was_restored(drill: Drill, system: System) -> Bool {
  any entry in drill.entries { entry.tap == :restored(system) }
}

pub spec fn was_borrowed_for(drill: Drill, system: System) -> Bool {
  any item: Item {
    any entry in drill.entries { entry.tap == :borrowed(system, item) }
  }
}

pub spec fn has_taps(drill: Drill, system: System) -> Bool {
  was_restored(drill, system) or was_borrowed_for(drill, system)
}

// Whether `system` is `base`, or a chain of wires leads to it from there.
pub spec fn depends_on(office: Office, system: System, base: System) -> Bool {
  decreases office.systems.find(system) else 0

  // Wires only come from systems that are listed earlier.
  claim if result and system != base {
    office.systems.find(base) is some(from)
      and office.systems.find(system) is some(to)
      and from < to
  }

  place = office.systems.find(system) else return false
  system == base or any need in office.listings[place].needs { depends_on(office, need, base) }
}

// "One borrowed key strikes out everything that depends on that system."
pub spec fn is_struck_out(drill: Drill, system: System) -> Bool {
  any culprit in drill.office.systems {
    was_borrowed_for(drill, culprit) and depends_on(drill.office, system, culprit)
  }
}

// "A system counts toward the real score only when it and everything it relies on were restored
// without borrowing."
pub spec fn is_really_back(drill: Drill, system: System) -> Bool {
  every base in drill.office.systems {
    if depends_on(drill.office, system, base) {
      was_restored(drill, base) and not was_borrowed_for(drill, base)
    }
  }
}

pub spec fn damage_of(office: Office, fix: Fix) -> Int {
  office.systems.count(system => depends_on(office, system, fix.system))
}

// Written out here, so that reordering the picker's buttons can't quietly reorder the fixes.
pub spec fn ease_of_replacing(item: Item) -> Int {
  match item {
    :key => 1
    :password => 2
    :document => 3
    :installer => 4
  }
}

// Whether `one` was borrowed before `other` ever was. That goes by the order of the taps and not by
// their times, since a phone's clock can be put back.
pub spec fn was_borrowed_first(entries: [Entry], one: Fix, other: Fix) -> Bool {
  any at in 0..entries.size {
    entries[at].tap == :borrowed(one.system, one.item)
      and every earlier in 0..=at { entries[earlier].tap != :borrowed(other.system, other.item) }
  }
}

// "The most damaging first." The brief leaves ties open, and README.md settles them.
pub spec fn outranks(drill: Drill, one: Fix, other: Fix) -> Bool {
  (damage, other_damage) = (damage_of(drill.office, one), damage_of(drill.office, other))
  if damage != other_damage { return damage > other_damage }
  if one.item != other.item {
    return ease_of_replacing(one.item) < ease_of_replacing(other.item)
  }

  was_borrowed_first(drill.entries, one, other)
}

pub spec fn times_borrowed(drill: Drill, fix: Fix) -> Int {
  drill.entries.count(entry => entry.tap == :borrowed(fix.system, fix.item))
}

// Whether the system would really be back if the fixes in `made` had spared the team those
// borrowings, and all else had gone the same way.
pub spec fn would_be_back(drill: Drill, made: [Fix], system: System) -> Bool {
  every base in drill.office.systems {
    if depends_on(drill.office, system, base) {
      was_restored(drill, base) and every item: Item {
        times_borrowed(drill, Fix { system: base, item }) == 0
          or made.has(Fix { system: base, item })
      }
    }
  }
}

pub spec fn score_after(drill: Drill, made: [Fix]) -> Int {
  drill.office.systems.count(system => would_be_back(drill, made, system))
}

pub spec fn adds_nothing(drill: Drill, ranked: [Fix], place: Int) -> Bool {
  require 0 <= place < ranked.size

  score_after(drill, ranked[..place + 1]) <= score_after(drill, ranked[..place])
}
