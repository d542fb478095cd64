// The wiring diagram. Current flows out of each system that would really be back.
import ./diagram_scroll { Pane, name_id }
import ./drill { Drill }
import ./office { System }
import ./sample { Sample, namesake }
import ./score
import ./wiring { Frame, Layout, Wire, board_height, board_width, margin, row_height, top_margin }
import ./wording

// Whatever rests on `at_risk` is outlined, to show what a borrowing there would cost.
pub view Diagram(drill: Drill, at_risk: System?) {
  live layout = Layout(drill.office)
  live is_oversized = @layout.width > board_width or @layout.height > board_height

  <figure>
    <Pane is_oversized={@is_oversized}>
      <Circuit drill={drill} layout={@layout} at_risk={at_risk}/>
    </Pane>
    <Legend/>
  </figure>
}

view Circuit(drill: Drill, layout: Layout, at_risk: System?) {
  live threatened = at_risk.map(base => drill.office.fallout(base)) else []

  <svg
    class="circuit"
    viewBox="{-margin} {-top_margin} {layout.width} {layout.height}"
    style.--width={layout.width}
    style.--height={layout.height}
    role="img"
    aria-label="Wiring diagram. The list of systems says the same in words."
  >
    for source in drill.office.systems {
      harness = layout.wires.filter(wire => wire.from == source)
      <g class="harness is-{score.standing(drill, source).name}">
        for wire in harness { <polyline class="clearance" points={wire.outline()}/> }
        for wire in harness { <Lead wire={wire}/> }
      </g>
    }
    for frame in layout.frames {
      // Boxes further along are struck later, so the damage is seen to spread.
      <Part
        drill={drill}
        frame={frame}
        is_at_risk={@threatened.has(frame.system)}
        strike_delay_ms={frame.x * 750 / layout.width}
      />
    }
  </svg>
}

view Lead(wire: Wire) {
  [.., before, end] = wire.points else return

  <polyline class="wire" points={wire.outline()}/>
  <path
    class="solder"
    d="M0 0l-6 -3v6z"
    transform="translate({end.x} {end.y}) rotate({if before.x == end.x { 90 } else { 0 }})"
  />
  for at, junction in wire.junctions key at {
    <circle class="solder" cx={junction.x} cy={junction.y} r="2.5"/>
  }
}

view Part(drill: Drill, frame: Frame, is_at_risk: Bool, strike_delay_ms: Int) {
  system = frame.system
  number = drill.office.number(system)
  standing = score.standing(drill, system)
  middle = frame.width / 2

  <g
    class="part is-{standing.name}"
    class.running={drill.is_restored(system)}
    class.at-risk={is_at_risk}
    transform="translate({frame.x} {frame.y})"
  >
    <title>"{drill.office.label(system)}: {wording.verdict(drill, system)}"</title>
    <rect width={frame.width} height={frame.height} rx="2"/>
    <g transform="translate(0 {(frame.height - row_height) / 2})">
      <text class="part-number" x="5" y="12">"{number}"</text>
      <path class="symbol" d={symbol(namesake(system))} transform="translate({middle} 11)"/>
      <text id={name_id(number)} class="name caps" x={middle} y="31">
        {drill.office.label(system)}
      </text>
      if standing is :borrowed | :struck {
        // It stays above the name.
        <path
          class="strike"
          d="M3 17L{frame.width - 3} 3"
          pathLength="1"
          style.animation-delay="{strike_delay_ms}ms"
        />
      }
      <g transform="translate({frame.width - 9} 9)"><Lamp/></g>
    </g>
  </g>
}

view Lamp() {
  <circle class="lamp" r="4.5"/>
  <path class="lamp" d="M-3 -3l6 6m0 -6l-6 6"/>
}

view Legend() {
  <figcaption class="caps">
    <b>"Fig. 1"</b>
    <span class="running">
      <svg viewBox="-6 -6 12 12" aria-hidden="true"><Lamp/></svg>"Running"
    </span>
    <span class="is-real"><i></i>"Real"</span>
    <span class="is-waiting"><i></i>"Waiting"</span>
    <span class="is-borrowed"><i></i>"Borrowed"</span>
    <span class="is-struck"><i></i>"Struck"</span>
  </figcaption>
}

// Each system's schematic symbol, as an SVG path round the origin. Her own systems get a plain one.
table symbol(system: Sample?) -> Literal {
  some(:power)     => "M-11 0h6m0 -6v12m3.5 -9v6m3.5 -9v12m3.5 -9v6m0 -3h6"
  some(:network)   => "M-2.5 -6h5v4h-5zM0 -2v8M-7 6v-4h14v4"
  some(:vault)     => "M-2 0a3.5 3.5 0 1 0 0 .1zh11v4m-3.5 -4v3"
  some(:phones)    => "M-8 -1v-2q8 -5 16 0v2h-4v-2h-8v2zM-3 0h6l3 6h-12z"
  some(:logins)    => "M3 -3a3 3 0 1 0 0 .1zM-6 6c0 -6 12 -6 12 0z"
  some(:backups)   => "M-2 0a4 4 0 1 0 0 .1zM10 0a4 4 0 1 0 0 .1zM-6 4h12"
  some(:email)     => "M-8 -5h16v11h-16zl8 6l8 -6"
  some(:files)     => "M-8 -6h6l2 2h8v10h-16z"
  some(:database)  => "M-6 -4a6 2 0 0 1 12 0a6 2 0 0 1 -12 0v8a6 2 0 0 0 12 0v-8M-6 0a6 2 0 0 0 12 0"
  some(:help_desk) => "M-9 6h18M-7 3a7 7 0 0 1 14 0zM0 -4v-2m-2 0h4"
  some(:payroll)   => "M-9 -5h18v10h-18zM2.5 0a2.5 2.5 0 1 0 0 .1z"
  some(:web_shop)  => "M-9 -6h3l2 8h10l2 -6h-13.5M-3 5h2m4 0h2"
  none             => "M-10 0h5m0 -4h10v8h-10zm10 4h5"
}
