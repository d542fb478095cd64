import ./drills_and_offices {
  Pick, Place, borrowed, drill_of, named, restore_all, restore_all_but, restored, taps_of,
}
import ./sample { sample_office }

fn scores(taps: [Tap]) -> (Int, Int) { (running(drill_of(taps)), real(drill_of(taps))) }

expect scores([]) == (0, 0)
expect scores(restore_all()) == (12, 12)
expect scores(restore_all() + [borrowed("Vault", :key)]) == (12, 3)
expect scores(restore_all() + [borrowed("Payroll", :installer)]) == (12, 11)

test "a system that's restored early waits for all that's beneath it" {
  drill = drill_of([restored("Phones"), restored("Network")])
  expect standing(drill, System("Phones")) == :waiting
  expect awaited(drill, System("Phones")) == named(["Power"])
}

test "a system is struck out even before it's restored" {
  drill = drill_of([borrowed("Logins", :password), borrowed("Phones", :document)])
  expect standing(drill, System("Logins")) == :borrowed
  expect standing(drill, System("Help desk")) == :struck
  expect standing(drill, System("Database")) == :down
  expect culprits(drill, System("Help desk")) == named(["Phones", "Logins"])
}

test "the scores match a tally that's kept by hand" (skipped: List<Place>, extra: List<Pick>) {
  taps = restore_all_but(skipped) + taps_of(extra)
  var up = Set<System>(), cheated = Set<System>(), back = Set<System>()
  for tap in taps {
    match tap {
      :restored(system) => up.add(system)
      :borrowed(system, _) => cheated.add(system)
    }
  }

  for system in sample_office.systems {
    is_supported = sample_office.needs(system).all(need => back.has(need))
    if is_supported and up.has(system) and not cheated.has(system) { back.add(system) }
  }

  expect scores(taps) == (up.size, back.size)
}
