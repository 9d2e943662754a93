import ./creatures { Creature }
import ./face
import ./samples { brief_rhythm, spell }

type Step = back | forward | spike(u8) | leap(u8)

// The model counts beats from the start of round 1, and plays them all afresh for each answer.
test "after any steps, the cursor has the heart and the face of its beat" (
  creature: Creature,
  steps: List<Step>,
) {
  start = creature.anatomy().heart()
  rhythm = spell(start, brief_rhythm(creature))
  var cursor = Cursor(start, rhythm, rhythm.size), beats: Int = rhythm.size
  for step in steps {
    match step {
      :back => {
        if cursor.previous() is some(place) { cursor.go_to(place) }
        beats = max(beats - 1, 0)
      }
      :forward => {
        cursor.forward()
        beats += 1
      }
      :spike(pick) => {
        done = Int(pick) % rhythm.size + 1
        beats = (cursor.place.round - 1) * rhythm.size + done
        cursor.go_to(Place { ..cursor.place, done })
      }
      :leap(pick) => {
        beats = (Int(pick) % 4 + 1) * rhythm.size
        cursor.go_to(Place { round: Int(pick) % 4 + 1, done: rhythm.size })
      }
    }

    var heart = copy start, is_faint = false
    for beat in 0..beats {
      if beat % rhythm.size == 0 { heart.digest() }
      moves.play(edit heart, rhythm[beat % rhythm.size])
      if (beat + 1) % rhythm.size == 0 { is_faint = not heart.is_fed() }
    }

    expect (cursor.place.round - 1) * rhythm.size + cursor.place.done == beats
    expect cursor.heart == heart and face.is_faint_at(cursor) == is_faint
  }
}

test "a sequence that doesn't feed the creature has no round 2, and never makes it faint" {
  start = Creature.crab.anatomy().heart()
  rhythm = spell(start, each("", "DCADBL"))
  cursor = Cursor(start, rhythm, rhythm.size)
  expect cursor.next() is none and not face.is_faint_at(cursor)
}
