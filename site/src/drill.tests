import ./drills_and_offices { Pick, borrowed, drill_of, restored, taps_of }
import ./office_text { parse }

test "a second tap on restored leaves no trace" {
  drill = drill_of([restored("Power"), restored("Vault"), restored("Power")])
  expect drill.entries.map(entry => entry.tap) == [restored("Power"), restored("Vault")]
}

test "undo takes back one tap at a time, and stops at the start" {
  drill = drill_of([restored("Power"), borrowed("Vault", :key)])
  expect drill.last_tap() == borrowed("Vault", :key)
  earlier = drill.after_undo(borrowed("Vault", :key))
  expect earlier == drill_of([restored("Power")])
  expect earlier.after_undo(restored("Power")).after_undo(restored("Power")) == drill_of([])
}

test "every borrowing is counted, and none of them restores the system" {
  drill = drill_of([borrowed("Vault", :key), borrowed("Vault", :key), borrowed("Email", :key)])
  expect drill.times(borrowed("Vault", :key)) == 2
  expect drill.has_borrowed(System("Vault")) and not drill.has_borrowed(System("Power"))
  expect not drill.is_restored(System("Vault"))
}

test "a drill reads back as it was saved" (picks: List<Pick>) {
  drill = drill_of(taps_of(picks))
  expect json.try_decode<Drill>(json.encode(drill)) == drill
}

test "saved text that restores a system twice, or one that isn't listed, is refused" {
  saved = json.encode(drill_of([restored("Power"), restored("Vault")]))
  for other in ["power", "tape"] {
    damaged = saved.replace(`"restored":{"name_key":"vault`, `"restored":{"name_key":"` + other)
    expect json.try_decode<Drill>(damaged) is none
  }
}

expect drill_of([restored("Tape"), borrowed("Tape", :key)]).entries.is_empty()

test "an edit may not leave out a system that has taps, and names the first in the old order" {
  drill = drill_of([restored("Email"), borrowed("Vault", :key), restored("Power")])
  expect drill.after_edit(parse("power")) fails Refusal.has_taps("Vault")
  expect drill.after_edit(parse("power\nvault")) fails Refusal.has_taps("Email")
  expect drill.after_edit(parse("EMAIL\npower: email\nvault")).entries == drill.entries
}

fn line_at(drill: Drill, place: Int) -> LogLine { LogLine { place, entry: drill.entries[place] } }

test "a correction moves just the tap on its line, even among taps that are alike" {
  key = borrowed("Vault", :key)
  drill = drill_of([key, restored("Power"), key, key])
  expect drill.after_correction(line_at(drill, 2), System("Power"))
    == drill_of([key, restored("Power"), borrowed("Power", :key), key])
  expect drill.after_correction(line_at(drill, 1), System("Vault"))
    == drill_of([key, restored("Vault"), key, key])
}

test "a Restored can't go to a system that has one, whether that's earlier or later" {
  drill = drill_of([restored("Power"), restored("Phones"), restored("Vault")])
  expect drill.after_correction(line_at(drill, 1), System(each("Power", "Phones", "Vault")))
    == drill
}

test "a correction does nothing if its line has changed or gone, or its system isn't listed" {
  drill = drill_of([borrowed("Vault", :key)])
  line = line_at(drill, 0)
  expect drill.after_correction(line, System("Tape")) == drill
  tapped_again = drill_of([]).after_tap(line.entry.tap, line.entry.at + 1s)
  for newer in [drill_of([]), drill_of([borrowed("Email", :key)]), tapped_again] {
    expect newer.after_correction(line, System("Power")) == newer
  }
}
