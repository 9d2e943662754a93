// The drawings of gills and organs.
import icons { Icon }
import ./anatomy { Organ, OrganPlan }
import ./geometry { Arc, at }
import ./layout { Track }

const meter_radius = 31.0

pub table icon(organ: Organ) -> icons.Drawing {
  :belly     => icons.soup
  :lantern   => icons.lightbulb
  :sun_wing  => icons.sun
  :moon_wing => icons.moon
  :sting     => icons.zap
  :glow      => icons.sparkles
  :brain     => icons.brain
  :snipper   => icons.scissors
  :crusher   => icons.hammer
  :foot      => icons.footprints
  :ear       => icons.ear
  :song      => icons.music
  :spout     => icons.droplets
  :ink_sac   => icons.pen_tool
  :egg       => icons.egg
}

pub view Gill(track: Track, slot: Int) {
  <g class="gill" transform={track.placement(track.slot_distance(slot))}>
    for side in [1, -1] {
      <g transform="scale(1 {side})">
        for frond in -2..=2 {
          <g transform="translate({frond * 6} -13) rotate({frond * 19})">
            <path
              class="frond"
              style.animation-delay="{frond * 250 - 600}ms"
              d="M 0 0 V -29 M -4 -17 l 4 5 l 4 -5 M -4 -24 l 4 5 l 4 -5"
            />
          </g>
        }
      </g>
    }
    <rect class="cuff" x="-15" y="-19" width="30" height="38" rx="10"/>
  </g>
}

pub view Stalk(track: Track, organ: OrganPlan) {
  <path
    class="stalk"
    d={Arc { from: track.slot(organ.slot), to: organ.center, turn: organ.turn }.svg()}
  />
}

// An organ grips its tube with a cuff, and has a ring round it with a part for each bead it needs.
pub view OrganBulb(track: Track, organ: OrganPlan, meals: Int) {
  <g class="organ" class.fed={meals >= organ.need}>
    <g transform={track.placement(track.slot_distance(organ.slot))}>
      <rect class="cuff" x="-15" y="-19" width="30" height="38" rx="10"/>
    </g>
    <g transform="translate({organ.center.svg()})">
      <circle class="halo" r="72"/>
      if meals > 0 { <circle class="gulp" key={meals} r={meter_radius}/> }
      <circle class="bulb" r={meter_radius + 5.0}/>
      for part in 0..organ.need {
        <path class="meter" class.filled={part < meals} d={meter_part(part, organ.need).svg()}/>
      }
      <Icon name={icon(organ.kind)} x="-16" y="-16" width="32" height="32"/>
    </g>
  </g>
}

fn meter_part(part: Int, parts: Int) -> Arc {
  gap = 20.0
  turn = 360.0 / F64(parts) - gap
  start = F64(part) * (turn + gap) + gap / 2.0 - 90.0
  center = at(0.0, 0.0)
  Arc {
    from: center.toward(start, meter_radius - 2.0),
    to: center.toward(start + turn, meter_radius - 2.0),
    turn,
  }
}
