// The notes beside the drawing: who the creature is, and how hungry.
import icons { Icon }
import ./creatures
import ./organs
import ./session

pub view Introduction() {
  <hgroup class="introduction">
    <p class="plate">"Specimen {Int(session.creature) + 1}"</p>
    <h2>{session.creature.title}</h2>
    <p class="latin">{session.creature.latin}</p>
  </hgroup>
  <p class="lesson">{creatures.lesson(session.creature)}</p>
}

pub view Appetites() {
  <ul class="appetites" aria-label="Organs">
    for index, tube in session.anatomy.tubes key index {
      :organ(organ) = tube.lining else continue
      eaten = min(session.pose.heart().tubes[index].meals, organ.need)
      <li class.fed={eaten == organ.need}>
        <Icon name={organs.icon(organ.kind)}/>
        <span class="name">{organ.kind.label}</span>
        <span class="pips">
          for pip in 0..organ.need { <i class.filled={pip < eaten}></i> }
        </span>
        <span class="tally">"{eaten} of {organ.need}"</span>
      </li>
    }
  </ul>
}

pub view Tools() {
  <div class="tools">
    <button disabled={session.sequence.is_empty()} on.click={session.undo()}>
      <Icon name={icons.undo_2}/>"Undo"
    </button>
    <button disabled={session.sequence.is_empty()} on.click={session.restart()}>
      <Icon name={icons.rotate_ccw}/>"Restart"
    </button>
  </div>
}

pub view RhythmButton() {
  <button on.click={session.toggle_rhythm()}>
    if session.is_beating {
      <Icon name={icons.square}/>"Stop"
    } else {
      <Icon name={icons.play}/>"Beat"
    }
  </button>
}
