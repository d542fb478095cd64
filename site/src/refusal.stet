// Why an edit of the office isn't saved.
import ./office { most_systems }
import ./office_text { longest_name }
import ./wording { joined_by_and }

// Lines are counted from 1, including the blank ones.
pub type Refusal =
  | wrong_count
  | false_colon(line: Int)
  | bad_name(line: Int)
  | listed_twice(line: Int, name: Text)
  | unlisted_need(line: Int, name: Text)
  | circular(line: Int, name: Text, through: List<Text>)
  | has_taps(name: Text)

pub fn Refusal.sentence(self) -> Text {
  match self {
    :wrong_count => "List 1 to {most_systems} systems."
    :false_colon(line) => "Line {line}: use a plain colon (:) after the name."
    :bad_name(line) => "Line {line}: a name has 1 to {longest_name} characters, and no comma."
    :listed_twice(line, name) => "Line {line}: {name} is already listed."
    :unlisted_need(line, name) => "Line {line}: {name} isn't listed."
    :circular(line, name, through) if through.is_empty() => "Line {line}: {name} relies on itself."
    :circular(line, name, through) =>
      "Line {line}: {name} relies on itself, through {joined_by_and(through)}."
    :has_taps(name) => "{name} has taps in this drill, so it must stay."
  }
}
