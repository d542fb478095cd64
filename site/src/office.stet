// An office's systems, and how they rely on each other.
import json { Json }
import unicode
import ./brief { depends_on }

pub const most_systems = 20

// A system is known by its name, however that's spelled, so it's the same one after an edit.
pub data System { key name_key: Text }

pub fn System.new(name: Str) -> System { System { name_key: unicode.name_key(name) } }

// `needs` has the systems that this one is wired to directly.
pub data Listing { system: System, label: Text, needs: List<System> } where system == System(label)

pub fn Listing.new(label: Str, take needs: List<System>) -> Listing {
  Listing { system: System(label), label, needs }
}

// The systems are in an order in which they can be restored, and each has the listing at its place.
pub type Office { pub readonly systems: List<System>, pub readonly listings: List<Listing> }
  claim 1 <= @systems.size <= most_systems and @listings.size == @systems.size
  claim every place, listing in @listings { listing.system == @systems[place] }
  // No two systems have one name.
  // allow(slow-guard): the first claim limits the size.
  claim every place, system in @systems { not @systems[..place].has(system) }
  // A system needs only earlier ones, so all of its needs are listed and the wiring has no loops.
  // allow(slow-guard): the first claim limits the size.
  claim every place, listing in @listings {
    every need in listing.needs { @systems[..place].has(need) }
  }

pub Office is Json

// Repeatedly takes the first remaining line whose needs have all been taken. It gives none if that
// can't take them all.
pub fn Office.arranged(lines: [Listing]) -> Office? {
  claim if result is some(office) {
    office.listings.size == lines.size and every listing in office.listings {
      any line in lines { is_as_written(listing, line) }
    }
  }

  if not 1 <= lines.size <= most_systems { return none }
  var systems = List<System>(), listings = List<Listing>()
  for _ in lines {
    next = try lines.first_where(line => {
      not systems.has(line.system) and line.needs.all(need => systems.has(need))
    })

    listings.push(Listing { ..next, needs: systems.filter(system => next.needs.has(system)) })
    systems.push(next.system)
  }

  Office { systems, listings }
}

spec fn is_as_written(listing: Listing, line: Listing) -> Bool {
  listing.label == line.label
    and every need: System { listing.needs.has(need) == line.needs.has(need) }
}

pub fn Office.has(self, system: System) -> Bool { @systems.has(system) }

fn Office.place(self, system: System) -> Int {
  require @has(system)

  @systems.find(system) else panic("it's listed")
}

// The part number that's printed beside the system.
pub fn Office.number(self, system: System) -> Int { @place(system) + 1 }

pub fn Office.label(self, system: System) -> Str { @listings[@place(system)].label }

pub fn Office.needs(self, system: System) -> [System] { @listings[@place(system)].needs }

pub fn Office.labels(self, named: [System]) -> List<Text> { named.map(it => "{@label(it)}") }

// The systems that are lost if this one is, including itself.
pub fn Office.fallout(self, base: System) -> List<System> {
  claim result == @systems.filter(system => depends_on(self, system, base))

  var lost = List<System>()
  for place, listing in @listings {
    invariant lost == @systems[..place].filter(system => depends_on(self, system, base))

    proof one_wire_at_a_time(self, place, base)
    if listing.system == base or listing.needs.any(need => lost.has(need)) {
      lost.push(listing.system)
    }
  }

  lost
}

// This system and all that it relies on. It takes one pass, since a well-wired office has too many
// chains of wires to follow each.
pub fn Office.foundations(self, system: System) -> List<System> {
  claim result == @systems.filter(base => depends_on(self, system, base))

  var found: List<System> = [system]
  for place, listing in reverse @listings {
    // What's found leads only to foundations, and each that's missing is behind one that's to come.
    invariant every near in found {
      every base in @systems {
        if depends_on(self, near, base) { depends_on(self, system, base) }
      }
    }

    invariant every base in @systems {
      if depends_on(self, system, base) {
        found.has(base)
          or any near in @systems[..place] { found.has(near) and depends_on(self, near, base) }
      }
    }

    prove every base in @systems {
      depends_on(self, listing.system, base)
        == (listing.system == base or any need in listing.needs { depends_on(self, need, base) })
    } by {
      one_wire_at_a_time(self, place, base)
    }

    if found.has(listing.system) { found += listing.needs.filter(need => not found.has(need)) }
  }

  @systems.filter(base => found.has(base))
}

proof fn one_wire_at_a_time(office: Office, place: Int, base: System) {
  require 0 <= place < office.listings.size

  spec listing = office.listings[place]
  claim depends_on(office, listing.system, base)
    == (listing.system == base or any need in listing.needs { depends_on(office, need, base) })

  prove office.systems.find(listing.system) == place
}
