// The drill that's under way, with its office. It's saved at each tap, correction and edit, and
// only this file can change it.
import storage
import widgets/dialog
import ./drill { Drill, LogLine, Tap }
import ./office { System }
import ./office_text
import ./refusal { Refusal }
import ./sample { sample_office }
import ./wording

const undo_pause = 500ms
const reading_time = 5s

// A phone may kill its browser at any moment, and this area survives that.
live store = storage.slot(
  "drill",
  Drill(sample_office),
  area: :unsent,
  shows_notice: false,
  on.outside_change: @notice = none,
)

pub live current = @store.value
pub live office = @current.office
pub live is_unsaved = @store.has_failed
pub live is_unreadable = @store.is_unreadable

// What Undo or a correction has just done, until she's had time to read that or the drill changes
// again.
pub var notice: Text? = none

pub fn record(tap: Tap) {
  now = Clock.now()
  has_counted = @store.change(it => {
    size_before = it.entries.size
    it = it.after_tap(tap, now)
    it.entries.size > size_before
  })

  if has_counted {
    pause_undo.stop()
    @notice = none
  }
}

pub fn undo(named: Tap) {
  if pause_undo.running { return }
  has_undone = @store.change(it => {
    size_before = it.entries.size
    it = it.after_undo(named)
    it.entries.size < size_before
  })

  if has_undone {
    pause_undo()
    announce("Took back: {wording.tap_name(@office, named)}")
  }
}

// While this runs, a tap on Undo is taken for a thumb that bounced.
action pause_undo() {
  skip if running

  await sleep(undo_pause)
}

action announce(words: Text) {
  restart if running

  @notice = words
  await sleep(reading_time)
  @notice = none
}

// Returns whether the drill changed.
pub fn correct(line: LogLine, system: System) -> Bool {
  from = line.entry.tap.system()

  // Even a save that changes nothing could raise a warning.
  if system == from { return false }
  has_corrected = @store.change(it => {
    corrected = it.after_correction(line, system)
    has_changed = corrected != it
    it = corrected
    has_changed
  })

  if has_corrected {
    announce("Corrected from {@office.label(from)} to {@office.label(system)}")
  }

  has_corrected
}

// It's judged against the newest saved drill, which may have taps that this tab hasn't heard of.
pub fn save_office(typed: Str) fails Refusal {
  edited = office_text.parse(typed)
  @store.change(it => it = it.after_edit(edited))
  @notice = none
}

pub fn offer_new_drill() {
  has_agreed = await dialog.confirm(
    "Start a new drill?",
    detail: "This clears the scores, the fixes and the log, and Undo won't bring them back.",
    accept: "Clear it all",
    decline: "Keep this drill",
    is_destructive: true,
  )

  if has_agreed { erase() }
}

fn erase() {
  @store.change(it => it = Drill(it.office))
  @notice = none
}
