// Plays the page beside a plain model of README.md's rules for the cursor, edits and Undo.
import test_tabs { wait }
import ./creatures { Creature }
import ./heart { Heart }
import ./moves
import ./player { awards, contents, open_creature, place, rhythm, tallies, type_keys }
import ./samples { spell }
import ./words

const mothray = Creature.mothray.anatomy().heart()

// The cursor is a count of beats from the start of round 1, and each edit keeps a whole copy.
type Game {
  letters: Text = "",
  beats: Int = 0,
  before_edits: List<(Text, Int)> = [],
  dropped: Text = "",
  is_beating: Bool = false,
  won: Set<Text> = Set(),
}

fn Game.heart_after(self, beats: Int) -> Heart {
  var heart = copy mothray
  made = spell(mothray, @letters)
  for beat in 0..beats {
    if beat % made.size == 0 { heart.digest() }
    moves.play(edit heart, made[beat % made.size])
  }

  heart
}

fn Game.feeds(self) -> Bool { @heart_after(@letters.size).is_fed() }

fn Game.place(self) -> Text {
  if @beats == 0 { return "Round 1, at the start" }
  "Round {(@beats - 1) / @letters.size + 1}, after move {(@beats - 1) % @letters.size + 1}"
}

fn Game.go(edit self, beats: Int) {
  @beats = beats
  @is_beating = false
}

fn Game.change(edit self, take letters: Text, beats: Int) {
  @letters = letters
  @beats = beats
  if not @feeds() { return }
  @won.add("Fed")
  if @letters.size <= 5 { @won.add("Brief") }
  if moves.first_lapse(mothray, spell(mothray, @letters)) is none { @won.add("Steady") }
}

fn Game.press(edit self, key: Str) {
  (letters, beats, end) = (copy @letters, @beats, @letters.size)
  match key {
    "<" => if beats > 0 { @go(beats - 1) }
    ">" => if beats < end or @feeds() { @go(beats + 1) }
    "^" => @go(0)
    "$" => @go(end)
    "S" => if @feeds() {
      @beats = end
      @is_beating = not @is_beating
    }
    "R" => if end > 0 { self = Game { dropped: letters, won: @won } }
    "Z" => {
      if @before_edits.pop() is some((had, was)) {
        @change(had, was)
      } else {
        left: Text = if end > 0 { letters[..end - 1] } else { replace(edit @dropped, "") }
        @change(copy left, left.size)
      }

      @is_beating = false
    }
    _ if beats > end => @go((beats - 1) % end + 1)
    "-" => if beats > 0 {
      @before_edits.push((letters, beats))
      @change("{letters[..beats - 1]}{letters[beats..]}", beats - 1)
      @is_beating = false
    }
    else => if moves.strengths(@heart_after(beats), spell(mothray, key)) != [0] {
      was_fed = @feeds()
      @before_edits.push((letters, beats))
      @change("{letters[..beats]}{key}{letters[beats..]}", beats + 1)
      if beats == end and @feeds() and not was_fed { @is_beating = true }
    }
  }
}

const keys = ["A", "B", "C", "<", "<", ">", ">", "^", "$", "-", "Z", "Z", "R", "S"]

type Picks = List<u8> where it.size <= 12

test "whatever is typed, the page has the model's sequence, place, hearts and heart" (picks: Picks)
    with test_tabs {
  set_time_limit(120s)
  tab = open_creature("Velvet Mothray")
  tab.set_frame_rate(4)
  var game = Game {}
  for key in ["C", "A", "C", "B", "A"] + picks.map(pick => keys[Int(pick) % keys.size]) {
    type_keys(tab, key)
    game.press(key)
    expect rhythm(tab) == game.letters and place(tab) == game.place()
    expect awards(tab).sorted() == game.won.keys().sorted()
  }

  // Stop goes to the end, where the model already is. Otherwise the last beats are left to play.
  if game.is_beating { type_keys(tab, "S") }
  wait(10s)
  heart = game.heart_after(game.beats)
  for index, chamber in heart.chambers {
    expect contents(tab, words.letter(index)) == words.contents(chamber)
  }

  expect tallies(tab) == heart.tubes[..2].map(tube => "{min(tube.meals, 5)} of 5")
}
