// The notes beside the drawing: who the creature is, and how hungry.
import icons { Icon }
import ./creatures
import ./drawing
import ./editing
import ./hints
import ./logbook { Award }
import ./organs
import ./rhythm
import ./saves
import ./session
import ./stepping
import ./words

pub view Introduction() {
  <hgroup class="introduction">
    <p class="plate">"Specimen {Int(session.creature) + 1}"</p>
    <h2>{session.creature.title}</h2>
    <p class="latin">{session.creature.latin}</p>
  </hgroup>
  <p class="lesson">{creatures.lesson(session.creature)}</p>
}

pub view Appetites() {
  <ul class="appetites" aria-label="Organs">
    for index, tube in session.anatomy.tubes key index {
      :organ(organ) = tube.lining else continue
      eaten = min(drawing.pose.heart().tubes[index].meals, organ.need)
      <li class.fed={eaten == organ.need}>
        <Icon name={organs.icon(organ.kind)}/>
        <span class="name">{organ.kind.label}</span>
        <span class="pips">
          for pip in 0..organ.need { <i class.filled={pip < eaten}></i> }
        </span>
        <span class="tally">"{eaten} of {organ.need}"</span>
      </li>
    }
  </ul>
}

pub view Tools() {
  <div class="tools">
    <button disabled={not session.can_undo} on.click={editing.undo()}>
      <Icon name={icons.undo_2}/>"Undo"
    </button>
    <button disabled={session.sequence.is_empty()} on.click={editing.restart()}>
      <Icon name={icons.rotate_ccw}/>"Restart"
    </button>
    <button disabled={session.is_steady} on.click={hints.ask_for_hint()}>
      <Icon name={icons.stethoscope}/>"Hint"
    </button>
    <button disabled={not session.is_unsteady} on.click={hints.show_why()}>
      <Icon name={icons.search}/>"Show why"
    </button>
  </div>
}

pub view Steps() {
  live is_at_start = session.cursor.previous() is none

  <div class="tools steps" role="group" aria-label="Cursor">
    <button disabled={@is_at_start} on.click={stepping.go_to_start()}>
      <Icon name={icons.chevron_first}/>"Home"
    </button>
    <button disabled={@is_at_start} on.click={stepping.step_back()}>
      <Icon name={icons.chevron_left}/>"Back"
    </button>
    <button disabled={session.cursor.next() is none} on.click={stepping.step_forward()}>
      <Icon name={icons.chevron_right}/>"Forward"
    </button>
    <button disabled={session.sequence.is_empty()} on.click={stepping.go_to_end()}>
      <Icon name={icons.chevron_last}/>"End"
    </button>
    <button disabled={@is_at_start} on.click={editing.delete()}>
      <Icon name={icons.delete}/>"Delete"
    </button>
  </div>
}

pub view Awards() {
  <ul class="awards" aria-label="Hearts to win">
    for award in Award.all { <AwardButton award={award}/> }
  </ul>
}

view AwardButton(award: Award) {
  live is_won = saves.logbook.has(session.creature, award)
  live best = session.best(award)

  // The button is always there, since an icon that was drawn afresh would light up too early.
  <li class.won={@is_won}>
    <button disabled={@best is none} on.click={editing.bring_back(award)}>
      <Icon name={icons.heart} class="award" class.won={@is_won}/>
      <b>{award.label}</b>
      if @best is some(best) {
        <span class="best">"Best: {best.size.with_noun("move", "moves")}"</span>
      }
      <span class="goal">{words.goal(award, session.creature.par)}</span>
      if @is_won { <span class="sr-only">"Won."</span> }
    </button>
  </li>
}

// What can be done once the sequence feeds the creature.
pub view Encore() {
  <div class="encore">
    <button on.click={stepping.toggle_rhythm()}>
      if rhythm.is_beating {
        <Icon name={icons.square}/>"Stop"
      } else {
        <Icon name={icons.play}/>"Beat"
      }
    </button>
    if saves.logbook.creature_after(session.creature) is some(next) {
      <button class="primary" on.click={editing.visit(next)}>
        "Next creature"<Icon name={icons.arrow_right}/>
      </button>
    } else {
      <p class="finale">"You've woken them all."</p>
    }
  </div>
}
