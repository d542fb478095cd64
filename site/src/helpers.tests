import ./copier { Copier }
import ./drill { Drill, Tap }
import ./systems { System }

fn any_time() -> Moment { Moment.checked_from_ms(0) else panic("1970 is in range") }

pub fn drill_of(taps: [Tap]) -> Drill {
  var played = Drill()
  for tap in taps { played = played.after_tap(tap, any_time()) }
  played
}

pub fn restore_all() -> List<Tap> { System.all.map(system => Tap.restored(system)) }

pub data LockedClipboard {}

pub LockedClipboard is Copier {
  fn write(self, _text: Str) -> Copier.write { :refused }
}
