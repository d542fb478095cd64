// Taps, drills and offices, both fixed and generated, for the tests to share.
import random
import ./drill { Drill, Item, Tap }
import ./office { Listing, Office, System }
import ./sample { sample_office }

fn any_time() -> Moment { Moment.checked_from_ms(0) else panic("1970 is in range") }

pub fn drill_of(taps: [Tap], office: Office = sample_office) -> Drill {
  var played = Drill(office)
  for tap in taps { played = played.after_tap(tap, any_time()) }
  played
}

pub fn named(labels: [Str]) -> List<System> { labels.map(label => System(label)) }

pub fn restored(label: Str) -> Tap { :restored(System(label)) }

pub fn borrowed(label: Str, item: Item) -> Tap { :borrowed(System(label), item) }

pub fn restore_all(office: Office = sample_office) -> List<Tap> {
  office.systems.map(system => Tap.restored(system))
}

// A generated name would be in no office, so a generated tap picks its system by place.
pub type Place = Int where 0 <= it < 20
pub type Pick = restored(Place) | borrowed(Place, Item)

pub fn system_at(place: Place, office: Office = sample_office) -> System {
  office.systems[place % office.systems.size]
}

pub fn taps_of(picks: [Pick], office: Office = sample_office) -> List<Tap> {
  picks.map(pick => match pick {
    :restored(place) => Tap.restored(system_at(place, office: office))
    :borrowed(place, item) => Tap.borrowed(system_at(place, office: office), item)
  })
}

pub fn restore_all_but(down: [Place], office: Office = sample_office) -> List<Tap> {
  skipped = down.map(place => system_at(place, office: office))
  restore_all(office: office).filter(tap => not skipped.has(tap.system()))
}

fn arranged(lines: [Listing]) -> Office { Office.arranged(lines) else panic("it has no loop") }

// The extremes of an office's size and wiring.
pub type Shape = single | unwired | chain | last_needs_all | fully_wired

// Each name has 20 characters, and some are as wide as letters get.
fn long_name(place: Int) -> Text {
  stem = ["Domain controller ", "WMWMWMWMWMWMWMWMWM", "Système téléphone ", "ЖШЩЮЖШЩЮЖШЩЮЖШЩЮЖШ"]
  "{stem[place / 3 % 4]}{(place + 1).zero_pad(2)}"
}

pub fn office_of(shape: Shape) -> Office {
  arranged(List.filled_by(if shape == :single { 1 } else { 20 }, place => {
    earlier = List.filled_by(place, other => System(long_name(other)))
    Listing(long_name(place), match shape {
      :chain => earlier.last_items(1)
      :last_needs_all if place == 19 => earlier
      :fully_wired => earlier
      else => []
    })
  }))
}

// It has 1 to 20 systems, and anything from no wires to nearly all.
pub fn random_office(seed: u32) -> Office {
  var dice = random.new(seed), lines = List<Listing>()
  percent = [10, 20, 50, 100][dice.below(4)]
  for place in 0..=dice.below(20) {
    chance = dice.below(percent + 1)
    needs = lines.map(line => line.system).filter(_ => dice.below(100) < chance)
    lines.push(Listing("{"x".repeat(dice.below(18))}S{place}", needs))
  }

  dice.shuffle(edit lines)
  arranged(lines)
}
