import ./drills_and_offices { borrowed, drill_of, restore_all }
import ./sample { sample_office }

fn ranking(taps: [Tap]) -> List<Text> {
  ranked(drill_of(taps))
    .map(fix => "{fix.system.name_key} {fix.item.name} {fix.damage(sample_office)}")
}

expect ranking(restore_all()) == []

test "an installer that stops ten systems outranks a key that stops one, however often" {
  taps: List<Tap> = [
    borrowed("Payroll", :key), borrowed("Payroll", :key), borrowed("Network", :installer),
  ]
  expect ranking(taps) == ["network installer 10", "payroll key 1"]
}

test "a tie goes to what's harder to replace, and then to what was borrowed first" {
  taps: List<Tap> = [
    borrowed("Logins", :document), borrowed("Backups", :key), borrowed("Logins", :key),
  ]
  expect ranking(taps) == ["backups key 5", "logins key 5", "logins document 5"]
}

test "tied fixes keep the order of their first borrowings, and not that of the systems" {
  taps: List<Tap> = [
    borrowed("Payroll", :key), borrowed("Web shop", :key), borrowed("Help desk", :key),
    borrowed("Help desk", :key), borrowed("Payroll", :key),
  ]
  expect ranking(taps) == ["payroll key 1", "web shop key 1", "help desk key 1"]
}
