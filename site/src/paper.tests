// The scorecard as she would keep it on paper, to compare the page with. It calls none of the
// page's rules, and has its own copy of the wiring, which every claim takes on trust from `needs`.
import ./drill { Item, Tap }
import ./systems { System }

table lost_with(system: System) -> List<System> {
  :power     => System.all.filter(other => other != :vault)
  :network   => System.all.filter(other => other is not :power | :vault)
  :vault     => System.all.filter(other => other is not :power | :network | :phones)
  :phones    => [:phones, :help_desk]
  :logins    => [:logins, :email, :files, :help_desk, :payroll]
  :backups   => [:backups, :files, :database, :payroll, :web_shop]
  :email     => [:email, :help_desk]
  :files     => [:files, :payroll]
  :database  => [:database, :payroll, :web_shop]
  :help_desk => [:help_desk]
  :payroll   => [:payroll]
  :web_shop  => [:web_shop]
}

pub data Tally {
  running: List<System>,
  borrowed: List<System>,
  struck_out: List<System>,
  waiting: List<System>,
  real: List<System>,
}

pub fn tally(taps: [Tap]) -> Tally {
  running = System.all.filter(system => taps.has(:restored(system)))
  borrowed = System.all.filter(system => Item.all.any(item => taps.has(:borrowed(system, item))))
  lost = borrowed.flat_map(lost_with)
  held_up = System.all.filter(system => not running.has(system)).flat_map(lost_with)
  Tally {
    struck_out: System.all.filter(system => lost.has(system)),
    waiting: running.filter(system => not lost.has(system) and held_up.has(system)),
    real: running.filter(system => not lost.has(system) and not held_up.has(system)),
    running,
    borrowed,
  }
}

// Whichever of the system and all that it relies on aren't restored.
pub fn still_to_restore(taps: [Tap], system: System) -> List<System> {
  System.all.filter(base => lost_with(base).has(system) and not taps.has(:restored(base)))
}

pub data Line { system: System, item: Item, times: Int, lost: List<System>, forecast: Int }

// It takes the fixes out in order, a pass for each damage and kind, so it needs no sort.
pub fn fix_lines(taps: [Tap]) -> List<Line> {
  var lines = List<Line>(), unfixed: List<Tap> = copy taps
  for damage in reverse 1..=12 {
    for kind in [Item.key, :password, :document, :installer] {
      for tap in taps {
        :borrowed(system, item) = tap else continue
        if item != kind or lost_with(system).size != damage or not unfixed.has(tap) { continue }
        unfixed.retain(other => other != tap)
        times = taps.count(other => other == tap)
        forecast = tally(unfixed).real.size
        lines.push(Line { system, item, times, lost: lost_with(system), forecast })
      }
    }
  }

  lines
}
