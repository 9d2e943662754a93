// The drawing of a creature, layer by layer from the back.
import ./anatomy { Anatomy, ChamberPlan }
import ./layout { Track }
import ./organs
import ./playback { Pose }
import ./words

pub view Stage(anatomy: Anatomy, pose: Pose) {
  live heart = pose.heart()
  live tracks = List.filled_by(anatomy.tubes.size, index => layout.track(anatomy, index))

  <svg
    class="stage"
    viewBox="0 0 {layout.width} {layout.height}"
    role="group"
    aria-label="Circulation"
  >
    <Paints/>
    for index, track in @tracks key index {
      lining = anatomy.tubes[index].lining
      <g>
        if lining is :organ(organ) { <organs.Stalk track={track} organ={organ}/> }
        <path class="tube-wall" d={track.arc.svg()}/>
        <path class="tube-bore" d={track.arc.svg()}/>
        match lining {
          :bare => {}
          :gill(slot) => <organs.Gill track={track} slot={slot}/>
          :organ(organ) => <organs.OrganBulb
            track={track}
            organ={organ}
            meals={@heart.tubes[index].meals}
          />
        }
        <Valve track={track} rank={@heart.tie_rank(index)}/>
      </g>
    }
    for index, plan in anatomy.chambers key index {
      <Chamber index={index} plan={plan} count={@heart.chambers[index].beads.size}/>
    }
    for spot in layout.spots(anatomy, pose) {
      <circle
        class="bead {spot.color.name}"
        transform="translate({spot.point.svg()})"
        r={layout.bead_radius}
      />
    }
  </svg>
}

// Blue beads are dark in the middle and red ones are bright, so they differ in more than hue.
view Paints() {
  <defs>
    <radialGradient id="red-bead" cx="0.38" cy="0.32" r="0.75">
      <stop offset="0" stop-color="#ffe1d2"/>
      <stop offset="0.35" stop-color="#ff5c5c"/>
      <stop offset="1" stop-color="#d1183c"/>
    </radialGradient>
    <radialGradient id="blue-bead">
      <stop offset="0.3" stop-color="#142c78"/>
      <stop offset="0.7" stop-color="#2f63dc"/>
      <stop offset="1" stop-color="#7db4ff"/>
    </radialGradient>
    <radialGradient id="muscle">
      <stop offset="0.45" stop-color="#26101f"/>
      <stop offset="1" stop-color="#66284a"/>
    </radialGradient>
    <radialGradient id="halo">
      <stop offset="0.4" stop-color="#ffd27a" stop-opacity="0.55"/>
      <stop offset="1" stop-color="#ffd27a" stop-opacity="0"/>
    </radialGradient>
  </defs>
}

view Valve(track: Track, rank: Int?) {
  <g class="valve" transform={track.placement(track.valve_distance())}>
    for side in [1, -1] {
      <g transform="scale(1 {side}) translate(-7 -13)">
        <path class="flap" d="M 0 0 Q 4 9 14 13"/>
      </g>
    }
  </g>
  if rank is some(number) {
    <g class="rank" transform="translate({track.beside_valve(24.0).svg()})">
      <circle r="11"/>
      <text>"{number}"</text>
    </g>
  }
}

view Chamber(index: Size, plan: ChamberPlan, count: Int) {
  live radius = layout.wall_radius(F64(count))

  <g class="chamber">
    <g transform="translate({plan.center.svg()})">
      <circle class="limit" r={layout.full_radius(plan)}/>
      <circle class="wall" r={@radius}/>
      <path class="notch" d="M -7 {-@radius - 1.0} l 7 -9 l 7 9 z"/>
      <text>{words.letter(index)}</text>
    </g>
    for place in count..plan.capacity {
      <circle
        class="socket"
        transform="translate({layout.socket(plan, place, F64(count)).svg()})"
        r="6"
      />
    }
  </g>
}
