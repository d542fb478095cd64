// Undo's pause, and the words that say what Undo or a correction did.
import random
import test_tabs { BrowserTab, css, open_tab, role, wait }
import ./drills_and_offices { borrowed, drill_of, restored }
import ./page_steps {
  borrow, choice, correct, log_line, notices, restore, save_elsewhere, save_office, scores,
  start_new_drill, undo,
}

with test_tabs

test "a thumb that bounces on Undo leaves the borrowing before the mistake" {
  tab = open_tab("/")
  restore(tab, ["Power", "Network", "Vault", "Backups"])
  borrow(tab, "Vault", "Key")
  restore(tab, ["Phones"])
  expect scores(tab) == ["5", "3"]
  undo(tab)
  wait(150ms)
  undo(tab)
  expect (scores(tab), notices(tab)) == (["4", "2"], ["Took back: Phones restored"])
  expect tab.texts(css(".undo small")) == ["Vault key borrowed"]
  wait(450ms)
  undo(tab)
  expect (scores(tab), notices(tab)) == (["4", "4"], ["Took back: Vault key borrowed"])
  wait(6s)
  expect notices(tab) == []
}

test "a Restored that counts ends the pause, and a repeat doesn't, even if nothing can be saved" {
  tab = open_tab("/")
  tab.set_storage_full(each(false, true))
  restore(tab, ["Power", "Network"])
  undo(tab)
  wait(100ms)
  restore(tab, ["Vault"])
  expect notices(tab) == []
  wait(100ms)
  undo(tab)
  expect (scores(tab), notices(tab)) == (["1", "1"], ["Took back: Vault restored"])
  restore(tab, ["Power"])
  undo(tab)
  expect (scores(tab), notices(tab)) == (["1", "1"], ["Took back: Vault restored"])
}

test "the words go when another tab changes the drill" {
  (first, second) = (open_tab("/"), open_tab("/"))
  restore(first, ["Power"])
  undo(first)
  expect notices(first) == ["Took back: Power restored"]
  restore(second, ["Power"])
  expect notices(first) == []
}

test "a refused Save leaves the words, and one that works ends them even if it changes nothing" {
  tab = open_tab("/")
  restore(tab, ["Power", "Vault"])
  undo(tab)
  save_office(tab, "SAN")
  expect tab.texts(role(:alert)) == ["Power has taps in this drill, so it must stay."]
  expect notices(tab) == ["Took back: Vault restored"]
  tab.click("Use the sample office")
  expect tab.count(role(:alert)) == 0 and notices(tab) == ["Took back: Vault restored"]
  tab.click("Save")
  expect (scores(tab), notices(tab)) == (["1", "1"], [])
}

test "keeping the drill leaves the words, and clearing it ends them at once" {
  tab = open_tab("/")
  restore(tab, ["Power"])
  correct(tab, 1, "Vault")
  for label in ["New drill", "Keep this drill"] { tab.click(label) }
  expect (scores(tab), notices(tab)) == (["1", "1"], ["Corrected from Power to Vault"])
  start_new_drill(tab)
  expect (scores(tab), notices(tab)) == (["0", "0"], [])
}

test "a tab that has missed a save says that it took a tap back only if it did" {
  cases: List<(Str, List<Text>)> = [("Vault", []), ("Power", ["Took back: Power restored"])]
  (newest, words) = cases[each(0, 1)]
  tab = open_tab("/")
  restore(tab, ["Power"])
  save_elsewhere(tab, drill_of([restored("Network"), restored(newest)]), is_heard: false)
  undo(tab)
  expect notices(tab) == words
}

test "the longest words are in sight in each section, and cover or move no button" {
  set_time_limit(120s)
  (width, height) = each((320, 568), (390, 760), (568, 280), (840, 390))
  tab = open_tab("/")
  tab.resize(width, height)
  if each(false, true) { tab.click("Buttons under my left thumb") }
  save_elsewhere(tab, drill_of(List.filled(4, borrowed("Web shop", :document))))
  for section in ["Systems", "Fixes", "Log"] {
    tab.click(section)
    var buttons = tab.bounding_boxes(css("button"))

    // Each line of the Log is a button, and Undo leaves one fewer.
    if section == "Log" {
      lowest = tab.bounding_box(css("li:last-child > .line"))
      buttons.retain(button => button != lowest)
    }

    undo(tab)
    wait(1s)
    words = tab.bounding_box(css(".notice"))
    expect words.y >= 0 and words.y + words.height <= F64(height)
    expect not tab.overflows_horizontally(css(".notice"))
    for box in tab.bounding_boxes(css(".controls, .score, .part")) {
      expect not words.overlaps(box)
    }

    expect tab.bounding_boxes(css("button")) == buttons
    wait(5s)
  }
}

// A correction's line counts from the top, and goes round if the Log is shorter.
type Step = undo | restore(Literal) | borrow(Literal) | correct(line: Int, to: Literal) | new_drill

// README.md's rules, with a stopwatch. It calls none of the page's code.
data Expected {
  log: List<Text> = [],
  words: List<Text> = [],
  is_paused: Bool = false,
  since_undo: Duration = 0s,
  since_words: Duration = 0s,
}

fn Expected.let_pass(edit self, time: Duration) {
  @since_undo += time
  @since_words += time
  if @since_undo >= 500ms { @is_paused = false }
  if @since_words >= 5s { @words = [] }
}

fn Expected.record(edit self, name: Str) {
  if name.ends_with("restored") and @log.has(name) { return }
  @log.push(name)
  @is_paused = false
  @words = []
}

fn Expected.undo(edit self) {
  if @is_paused { return }
  name = @log.pop() else return
  @words = ["Took back: {name}"]
  @is_paused = true
  @since_undo = 0s
  @since_words = 0s
}

// Returns whether the sheet offers that system.
fn Expected.correct(edit self, place: Int, to: Str) -> Bool {
  name = copy @log[place]
  (from, rest) = name.cut(' ')
  if from == to { return true }
  corrected = "{to} {rest else panic("a tap says what happened")}"
  if name.ends_with("restored") and @log.has(corrected) { return false }
  @log[place] = corrected
  @words = ["Corrected from {from} to {to}"]
  @since_words = 0s
  true
}

fn take_step(tab: BrowserTab, step: Step, edit expected: Expected) {
  match step {
    :undo => if not expected.log.is_empty() {
      undo(tab)
      expected.undo()
    }
    :restore(label) => {
      tab.click("Systems")
      restore(tab, [label])
      expected.record("{label} restored")
    }
    :borrow(label) => {
      tab.click("Systems")
      tab.click("Borrowed for {label}")
      wait(300ms)
      tab.click("Key")
      wait(300ms)
      expected.record("{label} key borrowed")
    }
    :correct(line, label) => if not expected.log.is_empty() {
      number = line % expected.log.size + 1
      tab.click(log_line(number))
      wait(300ms)
      expected.let_pass(300ms)
      is_offered = expected.correct(expected.log.size - number, label)
      tab.click(if is_offered { choice(label) } else { "Cancel" })
      wait(300ms)
      expected.let_pass(300ms)
    }
    :new_drill => if not expected.log.is_empty() {
      start_new_drill(tab)
      expected = Expected {}
    }
  }
}

// The gaps fall on both sides of half a second and of five, by themselves and added together.
test "at any rhythm, a bounce takes nothing back, and all that's taken back or moved is named" {
  set_time_limit(120s)
  var dice = random.new(each(1, 2, 3, 4)), expected = Expected {}
  gaps = [0s, 1ms, 150ms, 150ms, 349ms, 499ms, 500ms, 4499ms, 4699ms, 4999ms]
  labels: List<Literal> = ["Power", "Network", "Vault"]
  tab = open_tab("/")
  for _ in 0..130 {
    label = labels[dice.below(labels.size)]
    step: Step = match dice.below(32) {
      0 => :new_drill
      1..=4 => :borrow(label)
      5..=12 => :restore(label)
      13..=19 => :correct(dice.below(3), label)
      else => :undo
    }

    take_step(tab, step, edit expected)
    gap = gaps[dice.below(gaps.size)]
    wait(gap)
    expected.let_pass(gap)
    tab.click("Log")
    expect tab.texts(css(".event")) == expected.log.reversed()
    expect notices(tab) == expected.words
  }
}
