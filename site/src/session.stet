// The drill that's under way, with its office. Only this file can change it, and each change is
// saved at once. Two things follow from those changes, and so are here too: the words that say what
// Undo or a correction did, and Undo's pause.
import storage
import ./drill { Drill, LogLine, Tap }
import ./office { System }
import ./office_text
import ./refusal { Refusal }
import ./sample { sample_office }
import ./wording

const undo_pause = 500ms
const reading_time = 5s

// A phone may kill its browser at any moment, and this area survives that.
live store = storage.slot(
  "drill",
  Drill(sample_office),
  area: :unsent,
  shows_notice: false,
  on.outside_change: announce.stop(),
)

pub live current = @store.value
pub live office = @current.office
pub live is_unsaved = @store.has_failed
pub live is_unreadable = @store.is_unreadable

var announced = ""

// What Undo or a correction has just done. The words end when she's had time to read them, when the
// drill changes in this tab or another, and at any Save that works.
pub live notice: Text? = if announce.running { @announced } else { none }

action announce(words: Text) {
  restart if running

  @announced = words
  await sleep(reading_time)
}

// While this runs, a tap on Undo is taken for a thumb that bounced.
action pause_undo() {
  skip if running

  await sleep(undo_pause)
}

// Takes a step from the newest saved drill, which may have taps that this tab hasn't heard of.
// Returns whether that changed it.
fn change<E>(step: pure fn(Drill) -> Drill fails E) -> ignorable Bool fails E {
  has_changed = @store.change(it => {
    after = step(it)
    is_different = after != it
    it = after
    is_different
  })

  if has_changed { announce.stop() }
  has_changed
}

pub fn record(tap: Tap) {
  now = Clock.now()
  if change(it => it.after_tap(tap, now)) { pause_undo.stop() }
}

pub fn undo(named: Tap) {
  if pause_undo.running { return }
  if change(it => it.after_undo(named)) {
    pause_undo()
    announce("Took back: {wording.tap_name(@office, named)}")
  }
}

// Returns whether the drill changed.
pub fn correct(line: LogLine, system: System) -> Bool {
  from = line.entry.tap.system()

  // Even a save that changes nothing could raise a warning.
  if system == from { return false }
  has_corrected = change(it => it.after_correction(line, system))
  if has_corrected {
    announce("Corrected from {@office.label(from)} to {@office.label(system)}")
  }

  has_corrected
}

pub fn save_office(typed: Str) fails Refusal {
  edited = office_text.parse(typed)
  change(it => it.after_edit(edited))

  // The words end even if the office is as it was.
  announce.stop()
}

// A claim in app.stet allows this only after she has said yes.
pub fn erase() { change(it => Drill(it.office)) }
