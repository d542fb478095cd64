import ./helpers { drill_of, restore_all }

fn scores(taps: [Tap]) -> (Int, Int) { (running(drill_of(taps)), real(drill_of(taps))) }

expect scores([]) == (0, 0)
expect scores(restore_all()) == (12, 12)
expect scores(restore_all() + [Tap.borrowed(:vault, :key)]) == (12, 3)
expect scores(restore_all() + [Tap.borrowed(:payroll, :installer)]) == (12, 11)

test "a system that's restored early waits for all that's beneath it" {
  drill = drill_of([:restored(:phones), :restored(:network)])
  expect standing(drill, :phones) == :waiting
  expect awaited(drill, :phones) == [:power]
}

test "a system is struck out even before it's restored" {
  drill = drill_of([:borrowed(:logins, :password), :borrowed(:phones, :document)])
  expect standing(drill, :logins) == :borrowed
  expect standing(drill, :help_desk) == :struck
  expect standing(drill, :database) == :down
  expect culprits(drill, :help_desk) == [:phones, :logins]
}

test "the scores match a tally that's kept by hand" (skipped: List<System>, extra: List<Tap>) {
  taps =
    System.all.filter(system => not skipped.has(system)).map(system => Tap.restored(system)) + extra
  var restored = Set<System>(), cheated = Set<System>(), back = Set<System>()
  for tap in taps {
    match tap {
      :restored(system) => restored.add(system)
      :borrowed(system, _) => cheated.add(system)
    }
  }

  for system in System.all {
    is_supported = needs(system).all(need => back.has(need))
    if is_supported and restored.has(system) and not cheated.has(system) { back.add(system) }
  }

  expect scores(taps) == (restored.size, back.size)
}
