fn line(label: Str, needs: [Str]) -> Listing { Listing(label, needs.map(need => System(need))) }

expect System("Système") == System("SYSTE\u{300}ME")
expect System("Système") != System("Systeme")

test "each turn takes the first line that's ready, though it may have been passed over before" {
  lines = [line("Mail", ["dns", "SAN"]), line("SAN", []), line("DNS", []), line("Phones", [])]
  office = Office.arranged(lines) else panic("it has no loop")
  expect office.labels(office.systems) == ["SAN", "DNS", "Mail", "Phones"]
  expect office.labels(office.needs(System("mail"))) == ["SAN", "DNS"]
  expect office.number(System("mail")) == 3
}

expect Office.arranged([]) is none
expect Office.arranged([line("DNS", []), line("dns", [])]) is none
expect Office.arranged([line("DNS", ["SAN"])]) is none
expect Office.arranged([line("DNS", ["SAN"]), line("SAN", ["DNS"])]) is none

test "an office with every wire that it could have is quick to follow" {
  names = List.filled_by(20, place => "S{place}")
  lines = List.filled_by(20, place => Listing(names[place], names[..place].map(it => System(it))))
  office = Office.arranged(lines) else panic("it has no loop")
  for place, system in office.systems {
    expect office.labels(office.foundations(system)) == names[..=place]
    expect office.labels(office.fallout(system)) == names[place..]
  }
}

test "a saved office is refused if it has a loop, a name twice or a need that isn't listed" {
  office = Office.arranged([line("SAN", []), line("DNS", [])]) else panic("it has no loop")
  saved = json.encode(office)
  expect json.try_decode<Office>(saved) == office
  for damaged in [
    saved.replace(`"needs":[]`, `"needs":[{"name_key":"dns"}]`),
    saved.replace(`"needs":[]`, `"needs":[{"name_key":"tape"}]`),
    saved.replace("DNS", "san"),
    saved.replace("DNS", "san").replace("dns", "san"),
  ] {
    expect json.try_decode<Office>(damaged) is none
  }
}
