import ./helpers { drill_of }

test "a second tap on restored leaves no trace" {
  drill = drill_of([:restored(:power), :restored(:vault), :restored(:power)])
  expect drill.entries.map(entry => entry.tap) == [:restored(:power), :restored(:vault)]
}

test "undo takes back one tap at a time, and stops at the start" {
  drill = drill_of([:restored(:power), :borrowed(:vault, :key)])
  expect drill.last_tap() == Tap.borrowed(:vault, :key)
  earlier = drill.after_undo(:borrowed(:vault, :key))
  expect earlier == drill_of([:restored(:power)])
  expect earlier.after_undo(:restored(:power)).after_undo(:restored(:power)) == Drill()
}

test "every borrowing is counted, and none of them restores the system" {
  drill = drill_of([:borrowed(:vault, :key), :borrowed(:vault, :key), :borrowed(:email, :key)])
  expect drill.times(:borrowed(:vault, :key)) == 2
  expect drill.has_borrowed(:vault) and not drill.has_borrowed(:power)
  expect not drill.is_restored(:vault)
}

test "a drill reads back as it was saved" (taps: List<Tap>) {
  drill = drill_of(taps)
  expect json.try_decode<Drill>(json.encode(drill)) == drill
}

test "saved text that restores a system twice is refused" {
  saved = json.encode(drill_of([:restored(:power), :restored(:vault)]))
  expect json.try_decode<Drill>(saved.replace("vault", "power")) is none
}
