import ./drill { Drill }
import ./score

pub view Scoreboard(drill: Drill) {
  <header>
    <h1 class="caps">"Restore Drill Scorecard"</h1>
    <dl aria-live="polite" aria-atomic="true">
      <Score
        label="Systems running"
        count={score.running(drill)}
        total={drill.office.systems.size}
      />
      <Score
        label="Would really be back"
        count={score.real(drill)}
        total={drill.office.systems.size}
      />
    </dl>
  </header>
}

view Score(label: Str, count: Int, total: Int) {
  <div class="score">
    <dt class="caps">{label}</dt>
    <dd>
      // A new key replays the counter's roll.
      <b key={count}>"{count}"</b>
      <small>" of {total}"</small>
      // Three rows of pips are as tall as the number.
      <span class="gauge" style.--columns={max(6, total.ceil_div(3))} aria-hidden="true">
        for bar in 0..total { <i class.lit={bar < count}></i> }
      </span>
    </dd>
  </div>
}
