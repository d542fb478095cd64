test "a loss spreads down every wire, and never back up one" {
  expect System.backups.fallout() == [:backups, :files, :database, :payroll, :web_shop]
  expect System.phones.fallout() == [:phones, :help_desk]
  expect System.payroll.fallout() == [:payroll]
  expect System.all.map(system => system.fallout().size) == [11, 10, 9, 2, 5, 5, 2, 2, 3, 1, 1, 1]
}

test "systems are named as in a sentence" {
  expect in_words([]) == ""
  expect in_words([:help_desk]) == "Help desk"
  expect in_words([:power, :vault]) == "Power and Vault"
  expect in_words([:power, :network, :vault]) == "Power, Network and Vault"
}
