import ./copier { Copier }
import ./drill { Drill, Item, Tap }
import ./office { Office, System }
import ./sample { sample_office }

fn any_time() -> Moment { Moment.checked_from_ms(0) else panic("1970 is in range") }

pub fn drill_of(taps: [Tap], office: Office = sample_office()) -> Drill {
  var played = Drill(office)
  for tap in taps { played = played.after_tap(tap, any_time()) }
  played
}

pub fn named(labels: [Str]) -> List<System> { labels.map(label => System(label)) }

pub fn restored(label: Str) -> Tap { :restored(System(label)) }

pub fn borrowed(label: Str, item: Item) -> Tap { :borrowed(System(label), item) }

pub fn restore_all(office: Office = sample_office()) -> List<Tap> {
  office.systems.map(system => Tap.restored(system))
}

// A generated name would be in no office, so a generated tap picks its system by place.
pub type Place = Int where 0 <= it < 20
pub type Pick = restored(Place) | borrowed(Place, Item)

pub fn system_at(place: Place, office: Office = sample_office()) -> System {
  office.systems[place % office.systems.size]
}

pub fn taps_of(picks: [Pick], office: Office = sample_office()) -> List<Tap> {
  picks.map(pick => match pick {
    :restored(place) => Tap.restored(system_at(place, office: office))
    :borrowed(place, item) => Tap.borrowed(system_at(place, office: office), item)
  })
}

pub fn restore_all_but(down: [Place], office: Office = sample_office()) -> List<Tap> {
  skipped = down.map(place => system_at(place, office: office))
  restore_all(office: office).filter(tap => not skipped.has(tap.system()))
}

pub data LockedClipboard {}

pub LockedClipboard is Copier {
  fn write(self, _text: Str) -> Copier.write { :refused }
}
