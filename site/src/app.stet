import site
import widgets/dialog
import widgets/tabs
import widgets/toasts
import ./checklist { Checklist }
import ./copier { BrowserCopier, Copier }
import ./corrector
import ./diagram { Diagram }
import ./dock { Dock, Section }
import ./fix_list { FixList }
import ./logbook { Logbook }
import ./new_drill { NewDrillQuestion }
import ./notice { Notice }
import ./offline_copy { BrowserOfflineCopy, OfflineCopy }
import ./scoreboard { Scoreboard }
import ./session
import ./hand
import ./warnings { Warnings }

// There's seldom any signal among the racks, so after one visit the page opens without a network.
const config = site.Config { base: "./", offline: site.Offline { files: ["icon.svg"] } }

// `erase` is never called unless she has said yes.
claim before session.erase() { dialog.confirm returned true }

// A handler can't go around that by saving for itself, or by calling Undo until nothing is left.
// What the exceptions themselves save is only tested. `cached` just reads the offline copy, but
// the compiler counts any use of the browser's cache as a write.
claim never uses Storage.set except [
  session.record,
  session.undo,
  session.correct,
  session.save_office,
  session.erase,
  hand.choose,
  offline_copy.cached,
]

claim never uses session.undo except [dock.UndoButton]
claim never uses session.correct except [corrector.Corrector]

with Copier = BrowserCopier {}
with OfflineCopy = BrowserOfflineCopy {}

view Page() {
  var section = Section.systems

  <main class.mirrored={hand.is_left}>
    <div class="readout">
      <Scoreboard drill={session.current}/>
      <Diagram drill={session.current} at_risk={checklist.borrower}/>
      <Notice words={session.notice}/>
    </div>
    <div class="controls">
      <tabs.Panel id="sections" class="section">
        <Checklist is_shown={@section == :systems}/>
        match @section {
          :systems => {}
          :fixes => <FixList/>
          :log => <Logbook/>
        }
      </tabs.Panel>
      <Warnings/>
      <Dock section={edit @section}/>
    </div>
    <toasts.ToastList/>
    <NewDrillQuestion/>
  </main>
}
