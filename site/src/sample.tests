import ./drills_and_offices { named }
import ./wording { in_words }

fn lost_with(label: Str) -> List<Text> {
  sample_office.labels(sample_office.fallout(System(label)))
}

test "a loss spreads down every wire, and never back up one" {
  expect lost_with("Backups") == ["Backups", "Files", "Database", "Payroll", "Web shop"]
  expect lost_with("Phones") == ["Phones", "Help desk"]
  expect lost_with("Payroll") == ["Payroll"]
  expect sample_office.systems.map(system => sample_office.fallout(system).size)
    == [11, 10, 9, 2, 5, 5, 2, 2, 3, 1, 1, 1]
}

test "systems are named as in a sentence" {
  expect in_words(sample_office, []) == ""
  expect in_words(sample_office, named(["Help desk"])) == "Help desk"
  expect in_words(sample_office, named(["Power", "Vault"])) == "Power and Vault"
  expect in_words(sample_office, named(["Power", "Network", "Vault"])) == "Power, Network and Vault"
}
