// Undo's pause, and its word on what it took back.
import random
import test_tabs { BrowserTab, css, open_tab, wait }
import ./thumb { borrow, restore, scores, undo }

with test_tabs

fn took_back(tab: BrowserTab) -> List<Text> { tab.texts(css(".took-back")) }

test "a thumb that bounces on Undo leaves the borrowing before the mistake" {
  tab = open_tab("/")
  restore(tab, ["Power", "Network", "Vault", "Backups"])
  borrow(tab, "Vault", "Key")
  restore(tab, ["Phones"])
  expect scores(tab) == ["5", "3"]
  undo(tab)
  wait(150ms)
  undo(tab)
  expect scores(tab) == ["4", "2"]
}

type Step = undo | restore(Literal) | borrow(Literal) | new_drill

// The ticket's rules, with a stopwatch. It calls none of the page's code.
data Expected {
  log: List<Text> = [],
  words: List<Text> = [],
  is_paused: Bool = false,
  since_undo: Duration = 0s,
}

fn Expected.let_pass(edit self, time: Duration) {
  @since_undo += time
  if @since_undo >= 500ms { @is_paused = false }
  if @since_undo >= 5s { @words = [] }
}

fn Expected.record(edit self, name: Str) {
  if name.ends_with("restored") and @log.has(name) { return }
  @log.push(name)
  @is_paused = false
  @words = []
}

fn Expected.undo(edit self) {
  if @is_paused { return }
  name = @log.pop() else return
  @words = ["Took back: {name}"]
  @is_paused = true
  @since_undo = 0s
}

fn take_step(tab: BrowserTab, step: Step, edit expected: Expected) {
  match step {
    :undo => if not expected.log.is_empty() {
      undo(tab)
      expected.undo()
    }
    :restore(label) => {
      tab.click("Systems")
      restore(tab, [label])
      expected.record("{label} restored")
    }
    :borrow(label) => {
      tab.click("Systems")
      tab.click("Borrowed for {label}")
      wait(300ms)
      tab.click("Key")
      wait(300ms)
      expected.record("{label} key borrowed")
    }
    :new_drill => if not expected.log.is_empty() {
      for label in ["New drill", "Clear it all"] { tab.click(label) }
      expected = Expected {}
    }
  }
}

// The gaps fall on both sides of half a second and of five, by themselves and added together.
test "at any rhythm, a bounce takes nothing back, and all that's taken back is named" {
  set_time_limit(120s)
  var dice = random.new(each(1, 2, 3, 4)), expected = Expected {}
  gaps = [0s, 1ms, 150ms, 150ms, 349ms, 499ms, 500ms, 4499ms, 4999ms]
  labels: List<Literal> = ["Power", "Network", "Vault"]
  tab = open_tab("/")
  for _ in 0..100 {
    label = labels[dice.below(labels.size)]
    step: Step = match dice.below(25) {
      0 => :new_drill
      1..=4 => :borrow(label)
      5..=12 => :restore(label)
      else => :undo
    }

    take_step(tab, step, edit expected)
    gap = gaps[dice.below(gaps.size)]
    wait(gap)
    expected.let_pass(gap)
    tab.click("Log")
    expect tab.texts(css(".event")) == expected.log.reversed()
    expect took_back(tab) == expected.words
  }
}
