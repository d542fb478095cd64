import random
import ./drills_and_offices { random_office }
import ./wording { joined_by_and }

// What the box would open with next time, or else the refusal. " / " stands for a new line.
fn outcome(typed: Str) -> Text {
  office = parse(typed.replace(" /", "\n")) catch refusal { return refusal.sentence() }
  text_of(office).replace("\n", " / ")
}

fn numbered(count: Int) -> Text { List.filled_by(count, place => "S{place}").join(" / ") }

test "the lines are put in order, whatever their case, spaces and repeats" {
  typed = """
    ERP: SQL, domain controller
    SAN

    Hosts: Core switch , SAN
    Core switch:
    Domain controller: Hosts
    Tape library: Hosts
    SQL: Tape library, TAPE LIBRARY,
    Phones: Core switch
    """
  expect text_of(parse(typed)) == """
    SAN
    Core switch
    Hosts: SAN, Core switch
    Domain controller: Hosts
    Tape library: Hosts
    SQL: Tape library
    ERP: Domain controller, SQL
    Phones: Core switch
    """
}

expect outcome("Phones: Network, vault / VAULT / Network: Power / Power")
  == "VAULT / Power / Network: Power / Phones: VAULT, Network"

expect outcome("\u{a0}Été\t\r\n\u{a0}\r\nB: ,e\u{301}TÉ\u{a0},, ") == "Été / B: Été"

test "an office has 1 to 20 systems, and that's checked first" {
  for typed in ["", " / / ", numbered(21), "{numbered(19)} / , / S0"] {
    expect outcome(typed) == "List 1 to 20 systems."
  }

  expect outcome(" / {numbered(20)} / ") == numbered(20)
  expect outcome("A") == "A"
}

expect outcome("{numbered(20)} / Hosts; S0") == "List 1 to 20 systems."
expect outcome("A,B / SAN / Hosts; SAN, DNS") == "Line 3: use a plain colon (:) after the name."
expect outcome("SAN / DNS / Hosts: SAN; DNS") == "Line 3: SAN; DNS isn't listed."
expect outcome("SAN / Hosts SAN") == "SAN / Hosts SAN"

test "a name has 1 to 20 characters as a reader counts them, and no comma" {
  for name in ["SAN, Hosts", ": DNS", ":", "Certificate authority"] {
    expect outcome("DNS: SNA / {name} / dns / ,")
      == "Line 2: a name has 1 to 20 characters, and no comma."
  }

  for name in ["Système téléphonique", "Syste\u{300}me te\u{301}le\u{301}phonique"] {
    expect outcome(name) == name
  }
}

expect outcome("DNS: SNA / SAN / / dns / san") == "Line 4: dns is already listed."
expect outcome("SAN: SAN / Hosts: SNA, Swich") == "Line 2: SNA isn't listed."
expect outcome("SAN / Hosts: SAN: SAN") == "Line 2: SAN: SAN isn't listed."
expect outcome("DNS: dns") == "Line 1: DNS relies on itself."

expect outcome("ERP: DNS / DNS: Hosts / Hosts: SAN, Power / SAN: DNS / Power")
  == "Line 2: DNS relies on itself, through Hosts and SAN."

// What lies between two loops is in neither.
expect outcome("M: A / X: Y, M / Y: X / A: A") == "Line 2: X relies on itself, through Y."
expect outcome("A: A, D / B: A / C: B / D: C") == "Line 1: A relies on itself, through B, C and D."

// What README.md asks for, if line `n` of the text is the system "Sn", and needs `wires[n]`.
fn expected_outcome(wires: [List<Int>]) -> Text {
  all = List.filled_by(wires.size, place => place)
  var relies = wires.map(needs => all.map(other => needs.has(other)))
  for middle in all {
    for from in all {
      for to in all {
        if relies[from][middle] and relies[middle][to] { relies[from][to] = true }
      }
    }
  }

  if all.first_where(one => relies[one][one]) is some(one) {
    ring = all.filter(other => other != one and relies[one][other] and relies[other][one])
    through = joined_by_and(ring.map(other => "S{other}"))
    return "Line {one + 1}: S{one} relies on itself{if ring.is_empty() { "" } else { ", through " }}{through}."
  }

  var taken = List<Int>(), left = copy all
  while left.find_where(one => wires[one].all(need => taken.has(need))) is some(place) {
    taken.push(left.remove(place))
  }

  taken
    .map(one => {
      needs = taken.filter(need => wires[one].has(need)).map(need => "S{need}")
      if needs.is_empty() { "S{one}" } else { "S{one}: {needs.join(", ")}" }
    })
    .join(" / ")
}

type Strays = Int where 0 <= it <= 3

test "any wiring is put in order or has its first loop named, and the box's text saves as it is" (
  seed: u32,
  strays: Strays,
) {
  var dice = random.new(seed)
  var ranks = List.filled_by(1 + dice.below(20), place => place)
  dice.shuffle(edit ranks)
  var wires = List.filled(ranks.size, List<Int>())
  for rank in 1..ranks.size {
    for _ in 0..dice.below(4) { wires[ranks[rank]].push(ranks[dice.below(rank)]) }
  }

  // These may go the wrong way, and close a loop.
  for _ in 0..strays { wires[dice.below(ranks.size)].push(dice.below(ranks.size)) }

  lines = List.filled_by(wires.size, one => "S{one}:{wires[one].map(it => " s{it},").join("")}")
  expected = expected_outcome(wires)
  expect outcome(lines.join(" / ")) == expected
  if not expected.starts_with("Line") { expect outcome(expected) == expected }
}

// The harm would be a wire that she typed and that isn't there, since the real score would be too
// high. Whatever else is wrong with her text, she's sent to the first line that would lose one.
test "no slip of the colon, on any lines of any office, saves without its wires" (seed: u32) {
  var dice = random.new(seed), typed = List<Text>()
  var first_slip: Int? = none
  meant = text_of(random_office(seed))
  for line in meant.lines() {
    if dice.below(4) == 0 { typed.push("") }
    if not line.has(':') or dice.below(4) > 0 {
      typed.push(line)
      continue
    }

    slip = ["; ", ";", " ; ", "；", "； ", "：", " ： ", ";: ", "：:"][dice.below(9)]
    typed.push(line.replace(": ", slip))
    first_slip = first_slip else typed.size
  }

  if first_slip is some(number) {
    first = typed.find_where(line => not line.is_empty()) else panic("it has a slip")
    if dice.below(2) == 0 { typed[first] = "A,B{typed[first]}" }
    expect outcome(typed.join("\n")) == "Line {number}: use a plain colon (:) after the name."
  } else {
    expect text_of(parse(typed.join("\n"))) == meant
  }
}

test "any text at all is read or refused" (typed: Text) { expect not outcome(typed).is_empty() }
