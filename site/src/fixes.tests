import ./helpers { drill_of, restore_all }

fn ranking(taps: [Tap]) -> List<Text> {
  ranked(drill_of(taps)).map(fix => "{fix.system.name} {fix.item.name} {fix.damage()}")
}

expect ranking(restore_all()) == []

test "an installer that stops ten systems outranks a key that stops one, however often" {
  taps: List<Tap> = [
    :borrowed(:payroll, :key), :borrowed(:payroll, :key), :borrowed(:network, :installer),
  ]
  expect ranking(taps) == ["network installer 10", "payroll key 1"]
}

test "a tie goes to what's harder to replace, and then to what was borrowed first" {
  taps: List<Tap> = [
    :borrowed(:logins, :document), :borrowed(:backups, :key), :borrowed(:logins, :key),
  ]
  expect ranking(taps) == ["backups key 5", "logins key 5", "logins document 5"]
}

test "tied fixes keep the order of their first borrowings, and not that of the systems" {
  taps: List<Tap> = [
    :borrowed(:payroll, :key), :borrowed(:web_shop, :key), :borrowed(:help_desk, :key),
    :borrowed(:help_desk, :key), :borrowed(:payroll, :key),
  ]
  expect ranking(taps) == ["payroll key 1", "web_shop key 1", "help_desk key 1"]
}

test "a forecast is the score of the same drill without those borrowings" (
  skipped: System?,
  extra: List<Tap>,
) {
  taps = restore_all().filter(tap => tap is :restored(system) and skipped != system) + extra
  fixes = ranked(drill_of(taps))
  for done in 0..=fixes.size {
    avoided = fixes[..done].map(fix => Tap.borrowed(fix.system, fix.item))
    rerun = drill_of(taps.filter(tap => not avoided.has(tap)))
    expect score_with_only(drill_of(taps), fixes[done..]) == score.real(rerun)
  }
}
