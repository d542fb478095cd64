// No claim says what a view draws, so these read the whole page back, and compare it with paper.
import random
import test_tabs { BrowserTab, css, open_tab }
import ./drill { Drill, Item, Tap }
import ./drills_and_offices {
  Pick, Place, borrowed, drill_of, office_of, random_office, restore_all, restore_all_but, restored,
  taps_of,
}
import ./office { Listing, Office, System }
import ./office_text
import ./page_steps {
  borrow, cancel_sheet, choose, correct, open_line, restore, resume, save_office, scores, undo,
}
import ./paper { Line, Plan }
import ./sample { Sample }

with test_tabs

fn labels(plan: Plan, named: [System]) -> List<Text> { named.map(system => plan.label(system)) }

fn expect_systems(tab: BrowserTab, plan: Plan, taps: [Tap]) {
  tally = plan.tally(taps)
  tab.click("Systems")
  expect scores(tab) == ["{tally.running.size}", "{tally.real.size}"]
  for (row, part, expected) in [
    (":has(.latched)", ".running", tally.running),
    (".is-real", ".is-real", tally.real),
    (".is-waiting", ".is-waiting", tally.waiting),
    (".is-borrowed", ".is-borrowed", tally.borrowed),
    (":is(.is-borrowed, .is-struck)", ":has(.strike)", tally.struck_out),
  ] {
    expect tab.texts(css(".system{row} h2")) == labels(plan, expected)
    expect tab.texts(css(".part{part} .name")) == labels(plan, expected)
  }
}

fn counted(times: Int) -> Text { ["once", "twice"].get(times - 1) else "{times} times" }

fn listed(names: [Text]) -> Text {
  others = if names.size == 1 { "" } else { "{names[..names.size - 1].join(", ")} and " }
  "{others}{names[names.size - 1]}"
}

// The report's summary, and then its list of what wasn't restored, if there is one.
fn totals(plan: Plan, taps: [Tap]) -> List<Text> {
  tally = plan.tally(taps)
  times = taps.count(tap => tap is :borrowed(_, _))
  borrowing = if times == 0 { "Nothing was borrowed" } else { "The team borrowed {counted(times)}" }
  real = "{tally.real.size} would really have come back"
  var said: List<Text> = [
    "{tally.running.size} of {plan.systems.size} systems running, and {real}. {borrowing}.",
  ]
  down = plan.systems.filter(system => not tally.running.has(system))
  if not down.is_empty() {
    said.push("Not restored, so still unproven: {listed(labels(plan, down))}.")
  }

  said
}

fn outlook(plan: Plan, taps: [Tap], lines: [Line], place: Int) -> Text {
  line = lines[place]
  made = ["fix 1", "fixes 1 and 2"].get(place) else "fixes 1 to {place + 1}"
  said = "Real score after {made}: {line.forecast} of {plan.systems.size}."
  above = if place == 0 { plan.tally(taps).real.size } else { lines[place - 1].forecast }
  if line.forecast > above { return said }

  var numbers = List<Text>()
  for at, other in lines {
    if at > place and other.system == line.system { numbers.push("{at + 1}") }
  }

  match numbers {
    [] =>
      "{said} Still to restore: {listed(labels(plan, plan.still_to_restore(taps, line.system)))}."
    [only] => "{said} {plan.label(line.system)} also needs fix {only}."
    else => "{said} {plan.label(line.system)} also needs fixes {listed(numbers)}."
  }
}

fn sentences(plan: Plan, taps: [Tap], lines: [Line], place: Int) -> List<Text> {
  line = lines[place]
  [
    "{plan.label(line.system)}: {line.item.name} borrowed {counted(line.times)}",
    "Strikes out {listed(labels(plan, line.lost))}.",
    outlook(plan, taps, lines, place),
  ]
}

fn expect_fixes(tab: BrowserTab, plan: Plan, taps: [Tap]) {
  lines = plan.fix_lines(taps)
  cards = List.filled_by(lines.size, place => sentences(plan, taps, lines, place))
  tab.click("Fixes")
  expect tab.texts(css(".fix h3, .loss, .outlook")) == cards.flat_map(card => card)
  expect tab.texts(css(".damage")) == lines.map(line => "{line.lost.size} out")
  expect tab.texts(css(".summary, .unrestored")) == totals(plan, taps)
  tab.click("Copy the list")
  copied = tab.copied() else ""
  expect totals(plan, taps).all(sentence => copied.contains("\n{sentence}"))
  if lines.is_empty() { return }

  remedies = tab.texts(css(".remedy"))
  var expected = "Fixes, most damaging first:"
  for place, said in cards {
    expected += "\n\n{place + 1}. {said[0]}\n   {remedies[place]}\n   {said[1]}\n   {said[2]}"
  }

  expect copied.contains(expected)
}

// A drill in which most systems are up is the likeliest to tell the standings apart.
type Few = List<Place> where it.size <= 3

test "any drill is shown as it is on paper, before an undo and after it" (
  down: Few,
  extra: List<Pick>,
) {
  set_time_limit(120s)
  plan = paper.sample_plan()
  saved = drill_of(restore_all_but(down) + taps_of(extra))
  taps = saved.entries.map(entry => entry.tap)
  tab = open_tab("/")
  resume(tab, saved)
  expect_systems(tab, plan, taps)
  expect_fixes(tab, plan, taps)
  undo(tab)
  expect_fixes(tab, plan, taps[..taps.size - 1])
  expect_systems(tab, plan, taps[..taps.size - 1])
}

// The same names in another order, with other wires.
fn rewired(office: Office, seed: u32) -> Office {
  var dice = random.new(seed), names = office.labels(office.systems)
  dice.shuffle(edit names)
  lines = List.filled_by(names.size, place => {
    needs = names[..place].filter(_ => dice.below(place + 1) < 2)
    Listing(names[place], needs.map(need => System(need)))
  })

  Office.arranged(lines) else panic("it has no loop")
}

test "a drill in any office is shown as it is on paper, before an edit, after it and after an undo" {
  set_time_limit(120s)
  seed = u32(each(0..12))
  var dice = random.new(seed)
  office = random_office(seed)
  picks = List.filled_by(1 + dice.below(6), _ => {
    Pick.borrowed(dice.below(20), Item.all[dice.below(4)])
  })

  taps = restore_all_but([dice.below(20)], office: office) + taps_of(picks, office: office)
  tab = open_tab("/")
  resume(tab, drill_of(taps, office: office))
  expect_systems(tab, paper.plan_of(office.listings), taps)
  expect_fixes(tab, paper.plan_of(office.listings), taps)

  edited = rewired(office, seed)
  plan = paper.plan_of(edited.listings)
  save_office(tab, office_text.text_of(edited))
  expect_systems(tab, plan, taps)
  expect_fixes(tab, plan, taps)
  undo(tab)
  expect_systems(tab, plan, taps[..taps.size - 1])
}

fn line_of(plan: Plan, tap: Tap) -> Text {
  match tap {
    :restored(system) => "{plan.label(system)} restored"
    :borrowed(system, item) => "{plan.label(system)} {item.name} borrowed"
  }
}

test "after each correction and undo, the Log, the scores and the fixes are as they are on paper" {
  set_time_limit(120s)
  seed = u32(each(0..6))
  var dice = random.new(seed)
  office = random_office(seed)
  plan = paper.plan_of(office.listings)
  picks = List.filled_by(5, _ => Pick.borrowed(dice.below(20), Item.all[dice.below(4)]))
  var taps =
    restore_all(office: office).filter(_ => dice.below(4) > 0) + taps_of(picks, office: office)
  dice.shuffle(edit taps)

  // The times are out of order, as they are when a phone's clock is put back.
  var saved = Drill(office)
  for tap in taps {
    saved = saved.after_tap(tap, Clock.now() + 1m * dice.below(600))
  }

  tab = open_tab("/")
  resume(tab, saved)
  tab.click("Log")
  times = tab.texts(css("time")).reversed()
  for round in 1..=8 {
    (place, system) = (dice.below(taps.size), plan.systems[dice.below(plan.systems.size)])
    meant: Tap = match taps[place] {
      :restored(_) => :restored(system)
      :borrowed(_, item) => :borrowed(system, item)
    }

    open_line(tab, taps.size - place)
    if meant is :restored(_) and meant != taps[place] and taps.has(meant) {
      expect tab.texts(css("dialog :disabled b")).has(plan.label(system))
      cancel_sheet(tab)
    } else {
      choose(tab, plan.label(system))
      taps[place] = meant
    }

    if round % 3 == 0 {
      undo(tab)
      _ = taps.pop()
    }

    expect tab.texts(css(".event")).reversed() == taps.map(tap => line_of(plan, tap))
    expect tab.texts(css("time")).reversed() == times[..taps.size]
    expect_systems(tab, plan, taps)
    expect_fixes(tab, plan, taps)
  }
}

test "the largest drill is shown as it is on paper: every wire, and all 80 fixes" {
  set_time_limit(120s)
  office = office_of(:fully_wired)
  borrowings = office.systems.flat_map(system => Item.all.map(item => Tap.borrowed(system, item)))
  taps = restore_all(office: office) + borrowings
  tab = open_tab("/")
  resume(tab, drill_of(taps, office: office))
  expect_systems(tab, paper.plan_of(office.listings), taps)
  expect_fixes(tab, paper.plan_of(office.listings), taps)
  expect tab.texts(css(".fix-count")) == ["80"]

  // The newest tap was an installer for the last system.
  first = office.systems[0]
  correct(tab, 1, office.label(first))
  corrected = taps[..taps.size - 1] + [Tap.borrowed(first, :installer)]
  expect_fixes(tab, paper.plan_of(office.listings), corrected)
}

test "every button makes its own tap, up to a list of all 48 fixes" {
  set_time_limit(120s)
  tab = open_tab("/")
  plan = paper.sample_plan()
  var taps = List<Tap>()
  for system in Sample.all.reversed() {
    restore(tab, [system.label])
    taps.push(restored(system.label))
    expect_systems(tab, plan, taps)
    for item in Item.all.reversed() {
      borrow(tab, system.label, item.label)
      taps.push(borrowed(system.label, item))
    }

    expect_systems(tab, plan, taps)
  }

  expect_fixes(tab, plan, taps)
  expect tab.texts(css(".fix-count")) == ["48"]
}
