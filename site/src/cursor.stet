// A place in a rhythm, and the heart that the rules give for it.
import ./heart { Heart }
import ./moves { Move }
import ./promises

// Just after the first `done` moves of a round. Rounds are counted from 1.
pub data Place { round: Int, done: Size }

// The place is just after the first move of a later round.
pub fn Place.opens_round(self) -> Bool { @round > 1 and @done == 1 }

pub type Cursor {
  pub readonly start: Heart,
  pub readonly rhythm: List<Move>,
  // The heart at the end of round 1.
  pub readonly outcome: Heart,
  pub readonly place: Place,
  // The heart as the cursor's round began, and as it is at the cursor.
  pub readonly opening: Heart,
  pub readonly heart: Heart,
  // The round before the cursor's left an organ short. It's kept since finding it out again would
  // mean playing every round so far.
  pub readonly follows_lapse: Bool,
}
  claim @outcome.model() == @start.model().end_of_round(@rhythm, 1)
  claim @place.round >= 1 and @place.done <= @rhythm.size
  // Only a rhythm that feeds the creature has later rounds, and each begins with its first move.
  claim @place.round == 1 or (@outcome.is_fed() and @place.done >= 1)
  // However the cursor got there, it has the heart that the rules give for that beat of that round.
  claim @opening.model() == @start.model().start_of_round(@rhythm, @place.round)
  claim @heart.model() == @opening.model().after(@rhythm[..@place.done])
  claim @follows_lapse
    == (@place.round > 1 and not @start.model().end_of_round(@rhythm, @place.round - 1).is_fed())

// A cursor in round 1.
pub fn Cursor.new(take start: Heart, take rhythm: List<Move>, done: Size) -> Cursor {
  require done <= rhythm.size
  claim result.start == old start and result.rhythm == old rhythm
  claim result.place == Place { round: 1, done }

  opening = moves.start_of_round(start, rhythm, 1)
  heart = moves.after(opening, rhythm[..done])
  outcome = moves.after(heart, rhythm[done..])
  proof promises.play_in_two_parts(opening.model(), rhythm[..done], rhythm[done..])
  Cursor {
    start,
    rhythm,
    outcome,
    place: Place { round: 1, done },
    opening,
    heart,
    follows_lapse: false,
  }
}

pub fn Cursor.is_at_end(self) -> Bool { @place == Place { round: 1, done: @rhythm.size } }

// Where Forward leads, if anywhere.
pub fn Cursor.next(self) -> Place? {
  if @place.done < @rhythm.size { return Place { ..@place, done: @place.done + 1 } }
  if @rhythm.is_empty() or not @outcome.is_fed() { return none }
  Place { round: @place.round + 1, done: 1 }
}

// Where Back leads, if anywhere.
pub fn Cursor.previous(self) -> Place? {
  if @place.opens_round() { return Place { round: @place.round - 1, done: @rhythm.size } }

  if @place.done == 0 { none } else { Place { ..@place, done: @place.done - 1 } }
}

// This plays just one move, however long the rhythm has been beating.
pub fn Cursor.forward(edit self) {
  claim @start == old @start and @rhythm == old @rhythm
  claim @place == ((old self).next() else old @place)

  // Back retraces it.
  claim (old self).next() is none or @previous() == some(old @place)

  place = @next() else return
  if place.opens_round() {
    @follows_lapse = not @heart.is_fed()
    @heart.digest()
    @opening = @heart
  }

  moves.play(edit @heart, @rhythm[place.done - 1])
  @place = place
}

pub fn Cursor.go_to(edit self, place: Place) {
  require place.round >= 1, place.done <= @rhythm.size
  require place.round == 1 or (@outcome.is_fed() and place.done >= 1)
  claim @start == old @start and @rhythm == old @rhythm and @place == place

  if place.round != @place.round {
    @opening = moves.start_of_round(@start, @rhythm, place.round - 1)
    if place.round > 1 { @opening = moves.after(@opening, @rhythm) }
    @follows_lapse = place.round > 1 and not @opening.is_fed()
    @opening.digest()
  }

  @heart = moves.after(@opening, @rhythm[..place.done])
  @place = place
}
