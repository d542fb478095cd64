import ./checklist { Checklist }
import ./dock { Dock }
import ./scoreboard { Scoreboard }
import ./session

view Page() {
  <main>
    <div class="readout"><Scoreboard drill={session.current}/></div>
    <div class="controls">
      <div class="leaf"><Checklist/></div>
      <Dock/>
    </div>
  </main>
}
