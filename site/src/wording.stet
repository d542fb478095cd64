// What the page says about taps and systems.
import ./drill { Drill, Item, Tap }
import ./score
import ./systems { System, in_words, needs }

pub fn tap_name(tap: Tap) -> Text {
  match tap {
    :restored(system) => "{system.label} restored"
    :borrowed(system, item) => "{system.label} {item.name} borrowed"
  }
}

// Says what a borrowing for this system would cost.
pub fn stakes(system: System) -> Text {
  match system.fallout().size - 1 {
    0 => "That strikes it out. Nothing else relies on it."
    1 => "That strikes it out, with the 1 system that relies on it."
    others => "That strikes it out, with the {others} systems that rely on it."
  }
}

// Says where a system stands, and why.
pub fn verdict(drill: Drill, system: System) -> Text {
  match score.standing(drill, system) {
    :down if needs(system).is_empty() => "Needs nothing else"
    :down => "Needs {in_words(needs(system))}"
    :waiting => "Waiting for {in_brief(score.awaited(drill, system))}"
    :real => "Really back"
    :borrowed => "Borrowed {borrowings(drill, system).join(", ")}"
    :struck => "Struck out by {in_brief(score.culprits(drill, system))}"
  }
}

fn borrowings(drill: Drill, system: System) -> List<Text> {
  Item.all.filter_map(item => match drill.times(:borrowed(system, item)) {
    0 => none
    1 => "{item.name}"
    times => "{item.name} ×{times}"
  })
}

// A row has room for only two names.
fn in_brief(named: [System]) -> Text {
  if named.size <= 2 { in_words(named) } else { "{named[0].label} and {named.size - 1} more" }
}
