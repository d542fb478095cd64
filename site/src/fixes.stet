// Turns a drill's borrowings into a list of fixes, with the most damaging first.
import ./brief { damage_of, outranks, was_borrowed_first }
import ./drill { Drill, Item, Tap }
import ./office { Office, System }

// There's one for each kind of thing that a system borrowed, however many times it did.
pub data Fix { system: System, item: Item }

// How many systems the borrowing strikes out. Those that weren't restored are counted too, since
// they'd be just as lost in a real disaster.
fn Fix.damage(self, office: Office) -> Int {
  claim result == damage_of(office, self)

  office.fallout(@system).size
}

// Of two that do the same damage, the thing that's harder to replace comes first, and after that
// the one that was borrowed first.
pub fn ranked(drill: Drill) -> List<Fix> {
  claim is_permutation(result, needed(drill))
  claim every later in 0..result.size {
    every earlier in 0..later { outranks(drill, result[earlier], result[later]) }
  }

  var fixes = needed(drill)
  fixes.sort_by(fix => (-fix.damage(drill.office), Int(fix.item)))
  fixes
}

fn needed(drill: Drill) -> List<Fix> {
  // No borrowing is left off the list, none is made up, and none is there twice.
  claim every fix: Fix {
    result.has(fix) == any entry in drill.entries { entry.tap == :borrowed(fix.system, fix.item) }
  }

  claim every later in 0..result.size {
    every earlier in 0..later { result[earlier] != result[later] }
  }

  // The sort is stable, so this order is what settles its last ties.
  claim every later in 0..result.size {
    every earlier in 0..later {
      was_borrowed_first(drill.entries, result[earlier], result[later])
    }
  }

  var fixes = List<Fix>()
  for entry in drill.entries {
    :borrowed(system, item) = entry.tap else continue
    fix = Fix { system, item }
    if not fixes.has(fix) { fixes.push(fix) }
  }

  fixes
}
