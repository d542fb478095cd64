// Turns a drill's borrowings into a list of fixes, with the most damaging first.
import ./brief {
  damage_of, outranks, score_after, times_borrowed, was_borrowed_first, would_be_back,
}
import ./drill { Drill, Item, Tap }
import ./office { Office, System }

// There's one for each kind of thing that a system borrowed, however many times it did.
pub data Fix { system: System, item: Item }

// How many systems the borrowing strikes out. Those that weren't restored are counted too, since
// they'd be just as lost in a real disaster.
pub fn Fix.damage(self, office: Office) -> Int {
  claim result == damage_of(office, self)

  office.fallout(@system).size
}

// Of two that do the same damage, the thing that's harder to replace comes first, and after that
// the one that was borrowed first.
pub fn ranked(drill: Drill) -> List<Fix> {
  claim is_permutation(result, needed(drill))
  claim every i in 1..result.size {
    result[i - 1].damage(drill.office) >= result[i].damage(drill.office)
  }

  claim every later in 0..result.size {
    every earlier in 0..later { outranks(drill, result[earlier], result[later]) }
  }

  var fixes = needed(drill)
  fixes.sort_by(fix => (-fix.damage(drill.office), Int(fix.item)))
  fixes
}

fn needed(drill: Drill) -> List<Fix> {
  // No borrowing is left off the list, none is made up, and none is there twice.
  claim every fix: Fix {
    result.has(fix) == any entry in drill.entries { entry.tap == :borrowed(fix.system, fix.item) }
  }

  claim every later in 0..result.size {
    every earlier in 0..later { result[earlier] != result[later] }
  }

  // The sort is stable, so this order is what settles its last ties.
  claim every later in 0..result.size {
    every earlier in 0..later {
      was_borrowed_first(drill.entries, result[earlier], result[later])
    }
  }

  var fixes = List<Fix>()
  for entry in drill.entries {
    :borrowed(system, item) = entry.tap else continue
    fix = Fix { system, item }
    if not fixes.has(fix) { fixes.push(fix) }
  }

  fixes
}

// What the real score would have been if every fix had been made but the `remaining` ones.
pub fn score_with_only(drill: Drill, remaining: [Fix]) -> Int {
  drill.office.systems.count(system => survives(drill, remaining, system))
}

fn survives(drill: Drill, remaining: [Fix], system: System) -> Bool {
  drill.office.foundations(system).all(base => {
    drill.is_restored(base) and not remaining.any(fix => fix.system == base)
  })
}

// The code leaves the lower fixes undone, where the report speaks of making the upper ones.
pub proof fn forecast_is_the_score_after_fixing(drill: Drill, done: Int) {
  require 0 <= done <= ranked(drill).size

  spec made = ranked(drill)[..done]
  spec remaining = ranked(drill)[done..]
  claim score_with_only(drill, remaining) == score_after(drill, made)

  // That's the same, since each borrowing is in just one of the two parts.
  prove every fix: Fix {
    remaining.has(fix) == (times_borrowed(drill, fix) > 0 and not made.has(fix))
  }

  prove every system in drill.office.systems {
    survives(drill, remaining, system) == would_be_back(drill, made, system)
  } by {
    survivors_would_be_back(drill, made, remaining, system)
  }
}

proof fn survivors_would_be_back(drill: Drill, made: [Fix], remaining: [Fix], system: System) {
  require every fix: Fix {
    remaining.has(fix) == (times_borrowed(drill, fix) > 0 and not made.has(fix))
  }

  claim survives(drill, remaining, system) == would_be_back(drill, made, system)
}
