import ./drill { Drill }
import ./score
import ./systems { System }

pub view Scoreboard(drill: Drill) {
  <header>
    <h1 class="caps">"Restore Drill Scorecard"</h1>
    <dl aria-live="polite" aria-atomic="true">
      <Score label="Systems running" count={score.running(drill)}/>
      <Score label="Would really be back" count={score.real(drill)}/>
    </dl>
  </header>
}

view Score(label: Str, count: Int) {
  <div class="score">
    <dt class="caps">{label}</dt>
    <dd>
      // A new key replays the counter's roll.
      <b key={count}>"{count}"</b>
      <small>" of {System.all.size}"</small>
      <span class="gauge" aria-hidden="true">
        for bar in 0..System.all.size { <i class.lit={bar < count}></i> }
      </span>
    </dd>
  </div>
}
