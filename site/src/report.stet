// The list of fixes in words. The screen and the clipboard are both filled from one Report.
import ./brief {
  adds_nothing, damage_of, depends_on, is_really_back, score_after, times_borrowed, was_restored,
  would_be_back,
}
import ./drill { Drill }
import ./fixes { Fix }
import ./office { Office, System, a_foundation_loses_more }
import ./score
import ./spares { spare_name }
import ./wording { in_words, joined_by_and }

// Why a fix adds nothing to the forecast.
pub type Holdup =
  | other_fixes(numbers: List<Int>)    // Its system has these fixes further down.
  | unrestored(systems: List<System>)  // Its system is among these, or relies on them.

pub data Advice {
  key fix: Fix,
  number: Int,
  borrowings: Int,
  struck_out: List<System>,
  // The real score if this fix and all those above it had been made.
  forecast: Int,
  holdup: Holdup?,
}

pub data Report { summary: Text, advice: List<Advice>, unrestored: Text? }

pub fn Report.new(drill: Drill) -> Report {
  claim result.advice.map(advice => advice.fix) == fixes.ranked(drill)
  claim every advice in result.advice { advice.borrowings == times_borrowed(drill, advice.fix) }
  claim every advice in result.advice {
    advice.struck_out
      == drill.office.systems.filter(system => depends_on(drill.office, system, advice.fix.system))
  }

  claim every place, advice in result.advice {
    advice.forecast == score_after(drill, fixes.ranked(drill)[..place + 1])
  }

  claim every place, advice in result.advice { advice.number == place + 1 }

  // A fix gives a reason exactly when it adds nothing.
  claim every place, advice in result.advice {
    if adds_nothing(drill, fixes.ranked(drill), place) {
      advice.holdup == holdup_at(drill, fixes.ranked(drill), place)
    } else {
      advice.holdup is none
    }
  }

  ranked = fixes.ranked(drill)
  proof no_fixes_leave_the_real_score(drill, ranked[..0])
  var advice = List<Advice>()
  for place, fix in ranked {
    proof fixes.forecast_is_the_score_after_fixing(drill, place + 1)
    forecast = fixes.score_with_only(drill, ranked[place + 1..])
    above = advice.last()?.forecast else score.real(drill)
    advice.push(Advice {
      fix,
      number: place + 1,
      borrowings: drill.times(:borrowed(fix.system, fix.item)),
      struck_out: drill.office.fallout(fix.system),
      forecast,
      holdup: if forecast > above { none } else { holdup_at(drill, ranked, place) },
    })
  }

  Report { summary: summary(drill), advice, unrestored: unrestored(drill) }
}

fn holdup_at(drill: Drill, ranked: [Fix], place: Int) -> Holdup {
  require 0 <= place < ranked.size

  spec own = ranked[place].system
  spec further_down =
    range_list(place + 2, ranked.size + 1).filter(number => ranked[number - 1].system == own)
  claim (result is :other_fixes(_))
    == any later in place + 1..ranked.size { ranked[later].system == own }
  claim match result {
    :other_fixes(named) => named == further_down and not named.is_empty()
    :unrestored(named) => named == drill.office.systems.filter(
      base => depends_on(drill.office, own, base) and not was_restored(drill, base)
    )
  }

  system = ranked[place].system
  var numbers = List<Int>()
  for later in place + 1..ranked.size {
    if ranked[later].system == system { numbers.push(later + 1) }
  }

  if numbers.is_empty() { :unrestored(score.awaited(drill, system)) } else { :other_fixes(numbers) }
}

fn summary(drill: Drill) -> Text {
  borrowing = match drill.entries.count(entry => entry.tap is :borrowed(_, _)) {
    0 => "Nothing was borrowed."
    times => "The team borrowed {how_often(times)}."
  }

  running = "{score.running(drill)} of {drill.office.systems.size} systems running"
  "{running}, and {score.real(drill)} would really have come back. {borrowing}"
}

pub fn Advice.headline(self, office: Office) -> Text {
  "{office.label(@fix.system)}: {@fix.item.name} borrowed {how_often(@borrowings)}"
}

pub fn Advice.loss(self, office: Office) -> Text { "Strikes out {in_words(office, @struck_out)}." }

fn how_often(times: Int) -> Text {
  match times {
    1 => "once"
    2 => "twice"
    else => "{times} times"
  }
}

// She records only the kind of thing, so the particular one is given as an example, if any.
pub fn Advice.remedy(self) -> Text {
  example = spare_name(@fix.system, @fix.item).map(name => ", such as the {name},") else ""
  things = "its {@fix.item.name}s{example}"
  match @fix.item {
    :key => "Keep spares of {things} in an off-site safe."
    :password => "Seal {things} in a break-glass envelope held off site."
    :document => "Print {things} for the off-site recovery binder."
    :installer => "Copy {things} to an offline disk kept off site."
  }
}

fn unrestored(drill: Drill) -> Text? {
  down = drill.office.systems.filter(system => not drill.is_restored(system))
  if down.is_empty() {
    none
  } else {
    "Not restored, so still unproven: {in_words(drill.office, down)}."
  }
}

// Plain text, which reads as well in a ticket as in an email or a chat.
pub fn Report.to_plain_text(self, office: Office, date: Str) -> Text {
  var paragraphs: List<Text> = ["Restore drill, {date}\n{@summary}"]
  if not @advice.is_empty() { paragraphs.push("Fixes, most damaging first:") }
  for advice in @advice {
    paragraphs.push("{advice.number}. {advice.lines(office).join("\n   ")}")
  }

  if @unrestored is some(sentence) { paragraphs.push(sentence) }
  paragraphs.join("\n\n")
}

fn Advice.lines(self, office: Office) -> List<Text> {
  [@headline(office), @remedy(), @loss(office), @outlook(office)]
}

pub fn Advice.outlook(self, office: Office) -> Text {
  made = match @number {
    1 => "fix 1"
    2 => "fixes 1 and 2"
    else => "fixes 1 to {@number}"
  }

  forecast = "Real score after {made}: {@forecast} of {office.systems.size}."
  match @holdup {
    none => forecast
    some(:other_fixes(numbers)) =>
      "{forecast} {office.label(@fix.system)} also needs {fix_names(numbers)}."
    some(:unrestored(awaited)) => "{forecast} Still to restore: {in_words(office, awaited)}."
  }
}

fn fix_names(numbers: [Int]) -> Text {
  noun = if numbers.size == 1 { "fix" } else { "fixes" }
  "{noun} {joined_by_and(numbers.map(number => "{number}"))}"
}

// The harm would be a forecast that promises more than was ever running, or that makes a fix look
// like a step backward, so that it's dropped.
pub proof fn forecasts_climb_from_the_real_score(drill: Drill, place: Int) {
  require 0 <= place < Report(drill).advice.size

  spec advice = Report(drill).advice
  spec previous = if place == 0 { score.real(drill) } else { advice[place - 1].forecast }
  claim previous <= advice[place].forecast <= score.running(drill)

  spec ranked = fixes.ranked(drill)
  no_fixes_leave_the_real_score(drill, ranked[..place])
  more_fixes_never_hurt(drill, ranked[..place], ranked[..place + 1])
}

// Another would be a reason that leaves her with nothing to do, as "Still to restore: ." would.
pub proof fn a_reason_always_names_something(drill: Drill, place: Int) {
  require 0 <= place < Report(drill).advice.size

  claim match Report(drill).advice[place].holdup {
    some(:other_fixes(numbers)) => not numbers.is_empty()
    some(:unrestored(awaited)) => not awaited.is_empty()
    none => true
  }

  last_fix_of_a_restored_system_adds(drill, place)
}

proof fn last_fix_of_a_restored_system_adds(drill: Drill, place: Int) {
  require 0 <= place < fixes.ranked(drill).size

  spec ranked = fixes.ranked(drill)
  spec own = ranked[place].system
  spec is_last = every later in place + 1..ranked.size { ranked[later].system != own }
  spec is_restored = every base in drill.office.systems {
    if depends_on(drill.office, own, base) { was_restored(drill, base) }
  }

  claim if is_last and is_restored { not adds_nothing(drill, ranked, place) }

  if not is_last or not is_restored { return }

  prove ranked.has(ranked[place]) and drill.office.has(own)

  // What a system relies on does more damage than it does, so those fixes are all above.
  prove every fix: Fix {
    if fix.system != own and depends_on(drill.office, own, fix.system) {
      damage_of(drill.office, fix) > damage_of(drill.office, ranked[place])
    }
  } by {
    a_foundation_loses_more(drill.office, own, fix.system)
  }

  prove every later in place + 1..ranked.size {
    not depends_on(drill.office, own, ranked[later].system)
  }

  prove would_be_back(drill, ranked[..place + 1], own)
  prove not would_be_back(drill, ranked[..place], own)
  one_more_back_adds(drill, ranked[..place], ranked[..place + 1], own)
}

proof fn one_more_back_adds(drill: Drill, fewer: [Fix], more: [Fix], gained: System) {
  require drill.office.has(gained)
  require every fix in fewer { more.has(fix) }
  require would_be_back(drill, more, gained) and not would_be_back(drill, fewer, gained)

  claim score_after(drill, fewer) < score_after(drill, more)

  prove every system in drill.office.systems {
    if would_be_back(drill, fewer, system) or system == gained {
      would_be_back(drill, more, system)
    }
  }
}

proof fn no_fixes_leave_the_real_score(drill: Drill, made: [Fix]) {
  claim if made.is_empty() { score_after(drill, made) == score.real(drill) }

  prove if made.is_empty() {
    every system in drill.office.systems {
      would_be_back(drill, made, system) == is_really_back(drill, system)
    }
  }
}

proof fn more_fixes_never_hurt(drill: Drill, fewer: [Fix], more: [Fix]) {
  require every fix in fewer { more.has(fix) }

  claim score_after(drill, fewer) <= score_after(drill, more) <= score.running(drill)

  prove every system in drill.office.systems {
    if would_be_back(drill, fewer, system) { would_be_back(drill, more, system) }
  }

  prove every system in drill.office.systems {
    if would_be_back(drill, more, system) { was_restored(drill, system) }
  }
}
