// The drawing of a creature, layer by layer from the back.
import ./anatomy { TubePlan }
import ./bodies { Body }
import ./controls
import ./drawing
import ./help
import ./hints
import ./layout { Track }
import ./organs
import ./session
import ./tube { Color }

pub view Stage() {
  <svg
    class="stage"
    viewBox="0 0 {layout.width} {layout.height}"
    role="group"
    aria-label="Circulation"
  >
    <Paints/>
    <Body creature={session.creature} mood={drawing.mood}/>
    if session.creature == :mudpip { <help.MudpipLabels/> }
    for index, plan in session.anatomy.tubes key index { <Tube index={index} plan={plan}/> }
    for index, plan in session.anatomy.chambers key index {
      <controls.Chamber index={index} plan={plan}/>
    }
    for index, plan in session.anatomy.tubes key index {
      if plan.latch != :missing {
        <controls.Latch index={index} track={layout.track(session.anatomy, index)}/>
      }
    }
    <Beads/>
    <Forecast/>
  </svg>
}

view Tube(index: Size, plan: TubePlan) {
  live track = layout.track(session.anatomy, index)
  live meals = drawing.pose.heart().tubes[index].meals

  <g class="tube" class.foreseen={hints.forecast.any(flow => flow.tube == index)}>
    if plan.lining is :organ(organ) { <organs.Stalk track={@track} organ={organ}/> }
    <path class="tube-wall" d={@track.arc.svg()}/>
    <path class="tube-bore" d={@track.arc.svg()}/>
    if plan.lining is :gill(slot) { <organs.Gill track={@track} slot={slot}/> }
    if plan.lining is :organ(organ) {
      <organs.OrganBulb track={@track} organ={organ} meals={@meals}/>
    }
    <Valve
      track={@track}
      rank={session.start.tie_rank(index)}
      is_open={drawing.pose.route == index}
    />
  </g>
}

view Valve(track: Track, rank: Int?, is_open: Bool) {
  <g class="valve" class.open={is_open} transform={track.placement(track.valve_distance())}>
    for side in [1, -1] {
      <g transform="scale(1 {side}) translate(-7 -13)">
        <path class="flap" d="M 0 0 Q 4 9 14 13"/>
      </g>
    }
  </g>
  if rank is some(number) {
    <g class="rank" transform="translate({track.beside_valve(24.0).svg()})">
      <circle r="11"/>
      <text>"{number}"</text>
    </g>
  }
}

// This is set on each bead, where it outranks the style sheets and a test can read it.
table paint(color: Color) -> Literal {
  :red  => "url(#red-bead)"
  :blue => "url(#blue-bead)"
}

view Beads() {
  for spot in layout.spots(session.anatomy, drawing.pose) {
    <circle
      class="bead {spot.color.name}"
      style.fill={paint(spot.color)}
      transform="translate({spot.point.svg()})"
      r={layout.bead_radius}
    />
  }
}

// A badge beside each chamber that the considered squeeze would send beads to.
view Forecast() {
  for flow in hints.forecast key flow.tube {
    center = layout.badge(session.anatomy.chambers[flow.to])
    <g class="forecast" transform="translate({center.svg()})">
      <circle r={layout.badge_radius}/>
      <text>"+{flow.beads}"</text>
    </g>
  }
}

// Blue beads are dark in the middle and red ones are bright, so they differ in more than hue.
view Paints() {
  <defs>
    <radialGradient id="red-bead" cx="0.38" cy="0.32" r="0.75">
      <stop offset="0" stop-color="#ffe1d2"/>
      <stop offset="0.35" stop-color="#ff5c5c"/>
      <stop offset="1" stop-color="#d1183c"/>
    </radialGradient>
    <radialGradient id="blue-bead">
      <stop offset="0.3" stop-color="#142c78"/>
      <stop offset="0.7" stop-color="#2f63dc"/>
      <stop offset="1" stop-color="#7db4ff"/>
    </radialGradient>
    <radialGradient id="muscle">
      <stop offset="0.45" stop-color="#26101f"/>
      <stop offset="1" stop-color="#66284a"/>
    </radialGradient>
    <radialGradient id="halo">
      <stop offset="0.4" stop-color="#ffd27a" stop-opacity="0.55"/>
      <stop offset="1" stop-color="#ffd27a" stop-opacity="0"/>
    </radialGradient>
  </defs>
}
