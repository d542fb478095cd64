// The question that she answers before a drill is erased.
import widgets/dialog
import ./session

pub fn offer() {
  has_agreed = await dialog.confirm(
    "Start a new drill?",
    detail: "This clears the scores, the fixes and the log, and Undo won't bring them back.",
    accept: "Clear it all",
    decline: "Keep this drill",
    is_destructive: true,
  )

  if has_agreed { session.erase() }
}

// `offer` asks in this, which the page draws once.
pub view NewDrillQuestion() { <dialog.ConfirmDialog/> }
