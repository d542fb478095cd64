// The scorecard as she would keep it on paper, to compare the page with. It calls none of the
// page's rules, and has its own copy of the sample's wiring, which every claim takes on trust.
import ./drill { Item, Tap }
import ./office { Listing, System }
import ./sample { Sample }

table lost_in_sample(system: Sample) -> List<Sample> {
  :power     => Sample.all.filter(other => other != :vault)
  :network   => Sample.all.filter(other => other is not :power | :vault)
  :vault     => Sample.all.filter(other => other is not :power | :network | :phones)
  :phones    => [:phones, :help_desk]
  :logins    => [:logins, :email, :files, :help_desk, :payroll]
  :backups   => [:backups, :files, :database, :payroll, :web_shop]
  :email     => [:email, :help_desk]
  :files     => [:files, :payroll]
  :database  => [:database, :payroll, :web_shop]
  :help_desk => [:help_desk]
  :payroll   => [:payroll]
  :web_shop  => [:web_shop]
}

// An office's systems in their order, each with its name and all that would be lost with it.
pub data Plan {
  systems: List<System>,
  labels: Map<System, Text>,
  losses: Map<System, List<System>>,
}

pub fn sample_plan() -> Plan {
  Plan {
    systems: Sample.all.map(it => it.system()),
    labels: Map.of(Sample.all, it => (it.system(), "{it.label}")),
    losses: Map.of(Sample.all, it => (it.system(), lost_in_sample(it).map(lost => lost.system()))),
  }
}

// For any other office, it spreads each loss along the wires until nothing more is lost.
pub fn plan_of(listings: [Listing]) -> Plan {
  systems = listings.map(listing => listing.system)
  losses = Map.of(systems, first => {
    var lost = Set.of([first]), size_before = 0
    while lost.size > size_before {
      size_before = lost.size
      for listing in reverse listings {
        if listing.needs.any(need => lost.has(need)) { lost.add(listing.system) }
      }
    }

    (first, systems.filter(system => lost.has(system)))
  })

  Plan { systems, labels: Map.of(listings, it => (it.system, it.label)), losses }
}

pub fn Plan.label(self, system: System) -> Text { @labels.get(system) else panic("it's listed") }

fn Plan.lost_with(self, system: System) -> List<System> {
  @losses.get(system) else panic("it's listed")
}

pub data Tally {
  running: List<System>,
  borrowed: List<System>,
  struck_out: List<System>,
  waiting: List<System>,
  real: List<System>,
}

pub fn Plan.tally(self, taps: [Tap]) -> Tally {
  running = @systems.filter(system => taps.has(:restored(system)))
  borrowed = @systems.filter(system => Item.all.any(item => taps.has(:borrowed(system, item))))
  lost = borrowed.flat_map(it => @lost_with(it))
  held_up = @systems.filter(system => not running.has(system)).flat_map(it => @lost_with(it))
  Tally {
    struck_out: @systems.filter(system => lost.has(system)),
    waiting: running.filter(system => not lost.has(system) and held_up.has(system)),
    real: running.filter(system => not lost.has(system) and not held_up.has(system)),
    running,
    borrowed,
  }
}

// Whichever of the system and all that it relies on aren't restored.
pub fn Plan.still_to_restore(self, taps: [Tap], system: System) -> List<System> {
  @systems.filter(base => @lost_with(base).has(system) and not taps.has(:restored(base)))
}

pub data Line { system: System, item: Item, times: Int, lost: List<System>, forecast: Int }

// It takes the fixes out in order, a pass for each damage and kind, so it needs no sort.
pub fn Plan.fix_lines(self, taps: [Tap]) -> List<Line> {
  var lines = List<Line>(), unfixed: List<Tap> = copy taps
  for damage in reverse 1..=@systems.size {
    for kind in [Item.key, :password, :document, :installer] {
      for tap in taps {
        :borrowed(system, item) = tap else continue
        if item != kind or @lost_with(system).size != damage or not unfixed.has(tap) { continue }
        unfixed.retain(other => other != tap)
        times = taps.count(other => other == tap)
        forecast = @tally(unfixed).real.size
        lines.push(Line { system, item, times, lost: @lost_with(system), forecast })
      }
    }
  }

  lines
}
