import ./checklist { Checklist }
import ./diagram { Diagram }
import ./dock { Dock }
import ./scoreboard { Scoreboard }
import ./session

view Page() {
  <main>
    <div class="readout">
      <Scoreboard drill={session.current}/>
      <Diagram drill={session.current} at_risk={checklist.borrower}/>
    </div>
    <div class="controls">
      <div class="leaf"><Checklist/></div>
      <Dock/>
    </div>
  </main>
}
