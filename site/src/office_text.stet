// An office as she types it, with a line such as "Hosts: SAN, Core switch" for each system.
import unicode
import ./office { Listing, Office, System, most_systems }
import ./refusal { Refusal }

pub const longest_name = 20

data Line { number: Int, name: Str, needs: List<Str> }

pub fn text_of(office: Office) -> Text {
  lines = office.listings.map(listing => {
    needs = listing.needs.map(need => "{office.label(need)}")
    if needs.is_empty() { "{listing.label}" } else { "{listing.label}: {needs.join(", ")}" }
  })

  lines.join("\n")
}

// Each check goes through the whole text before the next begins.
pub fn parse(text: Str) -> Office fails Refusal {
  lines = filled_lines(text)
  if not 1 <= lines.size <= most_systems { fail :wrong_count }
  if lines.first_where(line => has_false_colon(line.name)) is some(line) {
    fail :false_colon(line.number)
  }

  if lines.first_where(line => not is_name(line.name)) is some(line) { fail :bad_name(line.number) }

  listings = lines.map(line => Listing(line.name, line.needs.map(need => System(need))))
  listed = listings.map(listing => listing.system)
  for place, line in lines {
    if listed[..place].has(listed[place]) { fail :listed_twice(line.number, line.name) }
  }

  for line in lines {
    if line.needs.first_where(need => not listed.has(System(need))) is some(need) {
      fail :unlisted_need(line.number, need)
    }
  }

  Office.arranged(listings) else fail first_loop(lines, listings)
}

fn filled_lines(text: Str) -> List<Line> {
  var lines = List<Line>()
  for index, typed in text.lines() {
    if unicode.trim(typed).is_empty() { continue }
    (name, rest) = typed.cut(':')
    needs = (rest else "").split(',').list().map(need => unicode.trim(need))
    lines.push(Line {
      number: index + 1,
      name: unicode.trim(name),
      needs: needs.filter(need => not need.is_empty()),
    })
  }

  lines
}

// Taken for part of the name, one of these would cost the system all of its wires.
fn has_false_colon(name: Str) -> Bool { [";", "；", "："].any(mark => name.contains(mark)) }

fn is_name(name: Str) -> Bool {
  1 <= unicode.grapheme_count(name) <= longest_name and not name.has(',')
}

fn first_loop(lines: [Line], listings: [Listing]) -> Refusal {
  beneath = listings.map(listing => relied_on(listings, listing))
  for place, looped in listings {
    if not beneath[place].has(looped.system) { continue }
    var through = List<Text>()
    for at, other in listings {
      if at != place and beneath[place].has(other.system) and beneath[at].has(looped.system) {
        through.push(other.label)
      }
    }

    return :circular(lines[place].number, looped.label, through)
  }

  panic("only a loop is left to keep the lines from being put in order")
}

// All that's reached from `start` along one wire or more.
fn relied_on(listings: [Listing], start: Listing) -> Set<System> {
  var reached = Set.of(start.needs), unvisited = listings.list()
  while unvisited.find_where(listing => reached.has(listing.system)) is some(place) {
    for need in unvisited.remove(place).needs { reached.add(need) }
  }

  reached
}
