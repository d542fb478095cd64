// A drill as it was saved before the office could be edited, when it was always the sample.
import json { Json }
import ./drill { Drill, Item, Tap }
import ./sample { Sample, sample_office }

pub type TapV1 = restored(Sample) | borrowed(Sample, Item)
pub data EntryV1 { tap: TapV1, at: Moment }

pub type DrillV1 { entries: List<EntryV1> }
  claim every system in Sample.all { @entries.count(entry => entry.tap == :restored(system)) <= 1 }

pub DrillV1 is Json

pub fn DrillV1.replayed(self) -> Drill {
  var replay = Drill(sample_office)
  for entry in @entries {
    tap: Tap = match entry.tap {
      :restored(named) => :restored(named.system())
      :borrowed(named, item) => :borrowed(named.system(), item)
    }

    replay = replay.after_tap(tap, entry.at)
  }

  replay
}
