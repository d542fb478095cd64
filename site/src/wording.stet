// What the page says about taps and systems.
import ./drill { Drill, Item, Tap }
import ./office { Office, System }
import ./score

pub fn tap_name(office: Office, tap: Tap) -> Text {
  match tap {
    :restored(system) => "{office.label(system)} restored"
    :borrowed(system, item) => "{office.label(system)} {item.name} borrowed"
  }
}

// Says what a borrowing for this system would cost.
pub fn stakes(office: Office, system: System) -> Text {
  match office.fallout(system).size - 1 {
    0 => "That strikes it out. Nothing else relies on it."
    1 => "That strikes it out, with the 1 system that relies on it."
    others => "That strikes it out, with the {others} systems that rely on it."
  }
}

// Says where a system stands, and why.
pub fn verdict(drill: Drill, system: System) -> Text {
  office = drill.office
  match score.standing(drill, system) {
    :down if office.needs(system).is_empty() => "Needs nothing else"
    :down => "Needs {in_words(office, office.needs(system))}"
    :waiting => "Waiting for {in_brief(office, score.awaited(drill, system))}"
    :real => "Really back"
    :borrowed => "Borrowed {borrowings(drill, system).join(", ")}"
    :struck => "Struck out by {in_brief(office, score.culprits(drill, system))}"
  }
}

fn borrowings(drill: Drill, system: System) -> List<Text> {
  Item.all.filter_map(item => match drill.times(:borrowed(system, item)) {
    0 => none
    1 => "{item.name}"
    times => "{item.name} ×{times}"
  })
}

// A row has room for only two names.
fn in_brief(office: Office, named: [System]) -> Text {
  if named.size <= 2 { return in_words(office, named) }
  "{office.label(named[0])} and {named.size - 1} more"
}

// Names the systems as a sentence would, as in "Power, Network and Vault".
pub fn in_words(office: Office, named: [System]) -> Text { joined_by_and(office.labels(named)) }

pub fn joined_by_and(names: [Text]) -> Text {
  last = names.last() else return ""
  if names.size == 1 { return last }
  "{names[..names.size - 1].join(", ")} and {last}"
}
