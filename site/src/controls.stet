// The parts of the drawing that can be pressed: chambers and latches.
import ./anatomy { ChamberPlan }
import ./drawing
import ./editing
import ./hints
import ./layout { Track }
import ./moves { Move }
import ./remarks
import ./session
import ./words

// SVG has no buttons, so this gives a group of shapes the role and the keys of one.
view Control(move: Move, label: Str, children: view(), ...g) {
  <g
    ...
    role="button"
    tabindex="0"
    aria-label={label}
    class.pressed={drawing.playback.pressed() == move}
    class.hinted={remarks.hint is some(:next(hinted, _) | :steadying(hinted, _)) and hinted == move}
    on.click={editing.play(move)}
    on.keydown.enter.prevent={if not event.repeat { editing.play(move) }}
    on.keydown.space.prevent={if not event.repeat { editing.play(move) }}
  >
    children()
  </g>
}

pub view Chamber(index: Size, plan: ChamberPlan) {
  live chamber = drawing.pose.heart().chambers[index]
  live fill = drawing.pose.fill(index)
  live radius = layout.wall_radius(@fill)

  <Control
    class="chamber"
    class.inviting={session.creature == :mudpip and session.sequence.is_empty() and index == 0}
    class.refused={remarks.refused == index}
    move={:squeeze(index)}
    label="Squeeze {words.letter(index)}"
    aria-description={words.contents(@chamber)}
    on.pointerenter={hints.consider(index)}
    on.pointerleave={hints.consider(none)}
    on.focus={hints.consider(index)}
    on.blur={hints.consider(none)}
  >
    <g transform="translate({plan.center.svg()})">
      <circle class="beacon" r={layout.full_radius(plan)}/>
      <circle class="limit" r={layout.full_radius(plan)}/>
      <g class="muscle">
        <circle class="wall" r={@radius.to_fixed(1)}/>
        <path class="notch" d="M -7 {(-@radius - 1.0).to_fixed(1)} l 7 -9 l 7 9 z"/>
      </g>
      <text>{words.letter(index)}</text>
    </g>
    for socket in @chamber.beads.size..plan.capacity {
      <circle
        class="socket"
        transform="translate({layout.socket(plan, socket, @fill).svg()})"
        r="6"
      />
    }
  </Control>
}

// A bolt that slides across the tube, just behind its valve, from the inside of the tube's bend.
pub view Latch(index: Size, track: Track) {
  live is_latched = drawing.pose.heart().tubes[index].is_latched

  <Control
    class="latch"
    class.shut={@is_latched}
    move={:snap(index)}
    label={if @is_latched { "Open the latch" } else { "Shut the latch" }}
  >
    <g transform="{track.placement(track.valve_distance())} scale(1 {if track.arc.turn > 0.0 { 1 } else { -1 }})">
      <rect class="reach" x="-24" y="-18" width="62" height="100" rx="16"/>
      <g class="bolt">
        <rect x="-20" y="18" width="8" height="40" rx="3"/>
        <g transform="translate(-13 66)"><circle class="beacon" r="22"/></g>
        <circle cx="-13" cy="66" r="14"/>
        <path class="knurl" d="M -19 62 h 12 M -19 70 h 12"/>
      </g>
    </g>
  </Control>
}
