// Plays whole games: README.md's first, and random ones beside a plain model of its rules for the
// cursor, edits, Undo and awards.
import test_tabs { wait }
import ./creatures { Creature }
import ./heart { Heart }
import ./moves
import ./player {
  award_button, awards, bests, caption, contents, face, open_creature, place, pressable_awards,
  rhythm, squeeze, tallies, title, type_keys,
}
import ./samples { spell }
import ./words

test "README.md's first game goes as it says" with test_tabs {
  tab = open_creature("Common Mudpip")
  squeeze(tab, "A")
  expect contents(tab, "A").starts_with("Holds nothing.")
  expect contents(tab, "B").starts_with("Holds red, red, red, red.")
  squeeze(tab, "B")
  expect tallies(tab) == ["4 of 5"]
  squeeze(tab, "AB")
  expect face(tab) == "awake" and awards(tab) == ["Fed", "Brief", "Steady"]
  expect caption(tab)
    == "Fed in 4 moves, the fewest possible. This rhythm is steady, and could beat for ever."
  tab.click("Next creature")
  expect title(tab) == "Lantern Gulper"
}

const mothray = Creature.mothray.anatomy().heart()

// The cursor is a count of beats from the start of round 1, and each edit keeps a whole copy.
type Game {
  letters: Text = "",
  beats: Int = 0,
  before_edits: List<(Text, Int)> = [],
  dropped: Text = "",
  is_beating: Bool = false,
  // Every sequence that has earned each award, in order.
  won: Map<Text, List<Text>> = Map(),
}

fn Game.heart_after(self, beats: Int) -> Heart {
  var heart = copy mothray
  made = spell(mothray, @letters)
  for beat in 0..beats {
    if beat % made.size == 0 { heart.digest() }
    moves.play(edit heart, made[beat % made.size])
  }

  heart
}

fn Game.feeds(self) -> Bool { @heart_after(@letters.size).is_fed() }

fn Game.place(self) -> Text {
  if @beats == 0 { return "Round 1, at the start" }
  "Round {(@beats - 1) / @letters.size + 1}, after move {(@beats - 1) % @letters.size + 1}"
}

fn Game.go(edit self, beats: Int) {
  @beats = beats
  @is_beating = false
}

fn Game.win(edit self, award: Str) { @won.get_or_insert(award, []).push(@letters) }

fn Game.best(self, award: Str) -> Text? {
  (try @won.get(award)).sorted_by(letters => letters.size).first()
}

fn Game.change(edit self, take letters: Text, beats: Int) {
  @letters = letters
  @beats = beats
  if not @feeds() { return }
  @win("Fed")
  if @letters.size <= 5 { @win("Brief") }
  if moves.first_lapse(mothray, spell(mothray, @letters)) is none { @win("Steady") }
}

fn Game.press(edit self, key: Str) {
  (letters, beats, end) = (copy @letters, @beats, @letters.size)
  match key {
    "<" => if beats > 0 { @go(beats - 1) }
    ">" => if beats < end or @feeds() { @go(beats + 1) }
    "^" => @go(0)
    "$" => @go(end)
    "S" => if @feeds() {
      @beats = end
      @is_beating = not @is_beating
    }
    "R" => if end > 0 { self = Game { dropped: letters, won: @won } }
    "Z" => {
      if @before_edits.pop() is some((had, was)) {
        @change(had, was)
      } else {
        left: Text = if end > 0 { letters[..end - 1] } else { replace(edit @dropped, "") }
        @change(copy left, left.size)
      }

      @is_beating = false
    }
    "Fed" | "Brief" | "Steady" => if @best(key) is some(best) {
      in_round_1 = if beats > end { (beats - 1) % end + 1 } else { beats }
      if best != letters { @before_edits.push((letters, in_round_1)) }
      @change(copy best, best.size)
      @is_beating = false
    }
    _ if beats > end => @go((beats - 1) % end + 1)
    "-" => if beats > 0 {
      @before_edits.push((letters, beats))
      @change("{letters[..beats - 1]}{letters[beats..]}", beats - 1)
      @is_beating = false
    }
    else => if moves.strengths(@heart_after(beats), spell(mothray, key)) != [0] {
      was_fed = @feeds()
      @before_edits.push((letters, beats))
      @change("{letters[..beats]}{key}{letters[beats..]}", beats + 1)
      if beats == end and @feeds() and not was_fed { @is_beating = true }
    }
  }
}

const award_labels: List<Text> = ["Fed", "Brief", "Steady"]
const keys = award_labels + ["A", "B", "C", "<", "<", ">", ">", "^", "$", "-", "Z", "Z", "R", "S"]

type Picks = List<u8> where it.size <= 12

test "whatever is typed, the page has the model's sequence, place, awards and heart" (picks: Picks)
    with test_tabs {
  set_time_limit(120s)
  tab = open_creature("Velvet Mothray")
  tab.set_frame_rate(4)
  var game = Game {}
  for key in ["C", "A", "C", "B", "A"] + picks.map(pick => keys[Int(pick) % keys.size]) {
    if not award_labels.has(key) {
      type_keys(tab, key)
    } else if game.won.has(key) {
      tab.click(award_button(key))
    }

    game.press(key)
    expect rhythm(tab) == game.letters and place(tab) == game.place()
    expect awards(tab).sorted() == game.won.keys().sorted()
    expect pressable_awards(tab) == awards(tab)
    expect bests(tab)
      == award_labels.map(award => game.best(award).map(best => "{best.size}") else "-").join(" ")
  }

  // Stop goes to the end, where the model already is. Otherwise the last beats are left to play.
  if game.is_beating { type_keys(tab, "S") }
  wait(10s)
  heart = game.heart_after(game.beats)
  for index, chamber in heart.chambers {
    expect contents(tab, words.letter(index)) == words.contents(chamber)
  }

  expect tallies(tab) == heart.tubes[..2].map(tube => "{min(tube.meals, 5)} of 5")
}

test "pressing things at random breaks nothing" with test_tabs {
  set_time_limit(120s)
  tab = open_creature("Latchback Crab")
  tab.run_random_steps(40)
}
