// An office's systems, and how they rely on each other.
import json { Json }
import unicode
import ./brief { depends_on }

pub const most_systems = 20

// A system is known by its name, however that's spelled, so it's the same one after an edit.
pub data System { key name_key: Text }

pub fn System.new(name: Str) -> System { System { name_key: unicode.name_key(name) } }

// `needs` has the systems that this one is wired to directly.
pub type Listing {
  pub readonly system: System,
  pub readonly label: Text,
  pub readonly needs: List<System>,
}

// This is the only way to make one, so its system is always the one that its label names. That
// can't be the type's claim, since the prover can't work out the names in `sample_office`.
pub fn Listing.new(label: Str, take needs: List<System>) -> Listing {
  claim result.system == System(label) and result.label == label and result.needs == needs

  Listing { system: System(label), label, needs }
}

pub data SavedListing { label: Text, needs: List<System> }

pub Listing is StandIn {
  fn stand_in(self) -> SavedListing { SavedListing { label: @label, needs: @needs } }
  fn from_stand_in(take saved: SavedListing) -> Listing? { Listing(saved.label, saved.needs) }
}

// The systems are in an order in which they can be restored, and each has the listing at its place.
pub type Office { pub readonly systems: List<System>, pub readonly listings: List<Listing> }
  claim 1 <= @systems.size <= most_systems and @listings.size == @systems.size
  claim every place, listing in @listings { listing.system == @systems[place] }
  // No two systems have one name.
  // allow(slow-guard): the first claim limits the size.
  claim every place, system in @systems { not @systems[..place].has(system) }
  // A system needs only earlier ones, so all of its needs are listed and the wiring has no loops.
  // allow(slow-guard): the first claim limits the size.
  claim every place, listing in @listings {
    every need in listing.needs { @systems[..place].has(need) }
  }

pub Office is Json

// Repeatedly takes the first remaining line whose needs have all been taken. It gives none if that
// can't take them all.
pub fn Office.arranged(lines: [Listing]) -> Office? {
  // No two listings have one name, so this leaves no line out.
  claim if result is some(office) {
    office.listings.size == lines.size and every listing in office.listings {
      any line in lines { is_as_written(listing, line) }
    }
  }

  // No system is taken ahead of an earlier line that was ready.
  claim if result is some(office) {
    every place in 0..office.systems.size {
      is_next(lines, office.systems[..place], office.systems[place])
    }
  }

  if not 1 <= lines.size <= most_systems { return none }
  var systems = List<System>(), listings = List<Listing>()
  for _ in lines {
    invariant every listing in listings {
      any line in lines { is_as_written(listing, line) }
    }

    next = try lines.first_where(line => {
      not systems.has(line.system) and line.needs.all(need => systems.has(need))
    })

    listings.push(Listing { ..next, needs: systems.filter(system => next.needs.has(system)) })
    systems.push(next.system)
  }

  Office { systems, listings }
}

spec fn is_as_written(listing: Listing, line: Listing) -> Bool {
  listing.system == line.system
    and listing.label == line.label
    and every need: System { listing.needs.has(need) == line.needs.has(need) }
}

spec fn is_next(lines: [Listing], taken: [System], next: System) -> Bool {
  any at in 0..lines.size {
    lines[at].system == next and every line in lines[..at] {
      taken.has(line.system) or any need in line.needs { not taken.has(need) }
    }
  }
}

pub fn Office.has(self, system: System) -> Bool { @systems.has(system) }

fn Office.place(self, system: System) -> Int {
  require @has(system)

  @systems.find(system) else panic("it's listed")
}

// The part number that's printed beside the system.
pub fn Office.number(self, system: System) -> Int { @place(system) + 1 }

pub fn Office.label(self, system: System) -> Str { @listings[@place(system)].label }

pub fn Office.needs(self, system: System) -> [System] { @listings[@place(system)].needs }

pub fn Office.labels(self, named: [System]) -> List<Text> { named.map(it => "{@label(it)}") }

// The systems that are lost if this one is, including itself.
pub fn Office.fallout(self, base: System) -> List<System> {
  claim result == @systems.filter(system => depends_on(self, system, base))

  var lost = List<System>()
  for place, listing in @listings {
    invariant lost == @systems[..place].filter(system => depends_on(self, system, base))

    proof one_wire_at_a_time(self, place, base)
    if listing.system == base or listing.needs.any(need => lost.has(need)) {
      lost.push(listing.system)
    }
  }

  lost
}

// This system and all that it relies on. It takes one pass, since a well-wired office has too many
// chains of wires to follow each.
pub fn Office.foundations(self, system: System) -> List<System> {
  claim result == @systems.filter(base => depends_on(self, system, base))
  claim never panics
  claim terminates

  var found: List<System> = [system]
  for place, listing in reverse @listings {
    invariant found.size <= 1 + most_systems * (@listings.size - place)

    // What's found leads only to foundations, and each that's missing is behind one that's to come.
    invariant every near in found {
      every base in @systems {
        if depends_on(self, near, base) { depends_on(self, system, base) }
      }
    }

    invariant every base in @systems {
      if depends_on(self, system, base) {
        found.has(base)
          or any near in @systems[..place] { found.has(near) and depends_on(self, near, base) }
      }
    }

    // So what's behind this system is behind one of its needs, and those are still to come.
    prove every base in @systems {
      depends_on(self, listing.system, base)
        == (listing.system == base or any need in listing.needs { depends_on(self, need, base) })
    }

    if found.has(listing.system) {
      found += @systems.filter(need => not found.has(need) and listing.needs.has(need))
    }
  }

  @systems.filter(base => found.has(base))
}

proof fn one_wire_at_a_time(office: Office, place: Int, base: System) {
  require 0 <= place < office.listings.size

  spec listing = office.listings[place]
  claim depends_on(office, listing.system, base)
    == (listing.system == base or any need in listing.needs { depends_on(office, need, base) })
}

// What rests on a system rests on all that the system does.
proof fn reliance_carries(office: Office, top: System, middle: System, base: System) {
  require depends_on(office, top, middle) and depends_on(office, middle, base)
  decreases office.systems.find(top) else 0

  claim depends_on(office, top, base)

  if top == middle { return }
  spec needs = office.needs(top)
  if needs.first_where(need => depends_on(office, need, middle)) is some(need) {
    reliance_carries(office, need, middle, base)
  }
}

// The harm would be a loop, in which a system could never be the first to come back.
pub proof fn no_system_relies_on_itself(office: Office, system: System) {
  require office.has(system)

  claim every need in office.needs(system) {
    office.has(need) and not depends_on(office, need, system)
  }
}

// More is lost with what a system relies on than with that system.
pub proof fn a_foundation_loses_more(office: Office, system: System, base: System) {
  require system != base and depends_on(office, system, base)

  claim office.systems.count(it => depends_on(office, it, base))
    > office.systems.count(it => depends_on(office, it, system))

  prove every it in office.systems {
    if depends_on(office, it, system) { depends_on(office, it, base) }
  } by {
    reliance_carries(office, it, system, base)
  }
}
