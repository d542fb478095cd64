// The list of fixes in words. The screen and the clipboard are both filled from one Report.
import ./drill { Drill }
import ./forecast { Advice, advise }
import ./office { Office }
import ./score
import ./spares { spare_name }
import ./wording { in_words, joined_by_and }

// The summary comes before the fixes, and `closing` after them, if any system isn't restored.
pub data Report { summary: Text, advice: List<Advice>, closing: Text? }

pub fn Report.new(drill: Drill) -> Report {
  claim result.advice == advise(drill)

  Report { summary: summary(drill), advice: advise(drill), closing: closing(drill) }
}

fn summary(drill: Drill) -> Text {
  borrowing = match drill.entries.count(entry => entry.tap is :borrowed(_, _)) {
    0 => "Nothing was borrowed."
    times => "The team borrowed {how_often(times)}."
  }

  running = "{score.running(drill)} of {drill.office.systems.size} systems running"
  "{running}, and {score.real(drill)} would really have come back. {borrowing}"
}

pub fn headline(advice: Advice, office: Office) -> Text {
  "{office.label(advice.fix.system)}: {advice.fix.item.name} borrowed {how_often(advice.borrowings)}"
}

pub fn loss(advice: Advice, office: Office) -> Text {
  "Strikes out {in_words(office, advice.struck_out)}."
}

fn how_often(times: Int) -> Text {
  match times {
    1 => "once"
    2 => "twice"
    else => "{times} times"
  }
}

// She records only the kind of thing, so the particular one is given as an example, if any.
pub fn remedy(advice: Advice) -> Text {
  example =
    spare_name(advice.fix.system, advice.fix.item).map(name => ", such as the {name},") else ""
  things = "its {advice.fix.item.name}s{example}"
  match advice.fix.item {
    :key => "Keep spares of {things} in an off-site safe."
    :password => "Seal {things} in a break-glass envelope held off site."
    :document => "Print {things} for the off-site recovery binder."
    :installer => "Copy {things} to an offline disk kept off site."
  }
}

fn closing(drill: Drill) -> Text? {
  down = drill.office.systems.filter(system => not drill.is_restored(system))
  if down.is_empty() {
    none
  } else {
    "Not restored, so still unproven: {in_words(drill.office, down)}."
  }
}

// Plain text, which reads as well in a ticket as in an email or a chat.
pub fn Report.to_plain_text(self, office: Office, date: Str) -> Text {
  var paragraphs: List<Text> = ["Restore drill, {date}\n{@summary}"]
  if not @advice.is_empty() { paragraphs.push("Fixes, most damaging first:") }
  for advice in @advice {
    paragraphs.push("{advice.number}. {lines(advice, office).join("\n   ")}")
  }

  if @closing is some(sentence) { paragraphs.push(sentence) }
  paragraphs.join("\n\n")
}

fn lines(advice: Advice, office: Office) -> List<Text> {
  [headline(advice, office), remedy(advice), loss(advice, office), outlook(advice, office)]
}

pub fn outlook(advice: Advice, office: Office) -> Text {
  made = match advice.number {
    1 => "fix 1"
    2 => "fixes 1 and 2"
    else => "fixes 1 to {advice.number}"
  }

  forecast = "Real score after {made}: {advice.forecast} of {office.systems.size}."
  match advice.holdup {
    none => forecast
    some(:other_fixes(numbers)) =>
      "{forecast} {office.label(advice.fix.system)} also needs {fix_names(numbers)}."
    some(:awaited(systems)) => "{forecast} Still to restore: {in_words(office, systems)}."
  }
}

fn fix_names(numbers: [Int]) -> Text {
  noun = if numbers.size == 1 { "fix" } else { "fixes" }
  "{noun} {joined_by_and(numbers.map(number => "{number}"))}"
}
