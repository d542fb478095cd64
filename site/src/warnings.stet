// What has gone wrong with saving. Stet's own notice would lie over Undo, and can be dismissed for
// good. This one stays above the dock in every section, where it covers no button and moves no row.
import ./drill { Drill }
import ./hand
import ./sample { sample_office }
import ./session

pub view Warnings() {
  if session.is_unsaved {
    <p role="alert">"This drill isn't being saved. Copy the fixes before you leave the page."</p>
  } else if session.is_unreadable and session.current == Drill(sample_office) {
    <p role="alert">"The saved drill couldn't be read, so this is a new one."</p>
  } else if session.is_unreadable {
    <p role="alert">"The saved drill couldn't be read. The next tap saves this one."</p>
  } else if hand.is_unsaved {
    <p role="alert">"Your choice of thumb couldn't be kept for next time."</p>
  }
}
