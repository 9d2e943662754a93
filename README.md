# Hearts of Odd Creatures

A puzzle in HTML and SVG. Eight invented animals are asleep, each with a circulation of elastic
chambers and tubes full of beads. Squeeze the chambers until every organ is fed. The creature wakes,
and your moves beat on as its rhythm.

    stet run --watch    # serves it at http://127.0.0.1:8080
    stet test           # checks the code and runs its tests, some of them in Chromium
    stet release        # writes the site to site/dist

It's written in Stet, whose pages are experimental. It has only been tried in Chromium.

## Playing

Press a chamber, or type its letter, to squeeze it. Point at one to see where its beads would go.
Press a brass latch, or type L, to snap it. Z undoes, R restarts, H gives a hint, and S stops or
starts the rhythm. Each creature has three hearts to win, which the browser keeps.

- **Fed:** feed every organ.
- **Brief:** do it in par, which is the fewest moves possible.
- **Steady:** find a sequence that feeds every organ in full on every round, for ever. This usually
  takes more moves than par, so stop the rhythm and add some. Hints don't help with it.

## Rules

From [the brief](SPEC.md):

- The number of beads never changes, and beads never overtake inside a tube.
- At a fork, each bead takes the open route with the most room at its end. A tie goes to the valve
  that's marked with the lowest number.
- Nothing passes backward through a valve.
- Beads turn red in the gills, and blue when they feed an organ.

Where the brief is silent:

- A tube is always full, with a valve at its start. The valve opens if it isn't latched and the
  chamber at the far end has room. Forks are at chambers that have several ways out.
- A squeeze goes on until its chamber is empty or no valve will open. Beads leave a chamber in the
  order that they came in.
- An organ takes every red bead that reaches it, even when it has had enough.
- Snapping a latch is a move. A squeeze that would move nothing isn't, but in a later round of a
  rhythm it still takes its beat.
- Pressing a chamber while a rhythm repeats stops it, and goes back to the end of the sequence.
- An unfinished sequence is lost on reloading, or on going to another creature.

## What's proved

These hold for any heart, and not just these eight. The claims are in `tube.stet`, `heart.stet`,
`moves.stet` and `logbook.stet`.

- No move or sequence of moves changes the number of beads, and no chamber holds more than it can.
- A bead that's pumped goes from the front of its chamber into a tube. Every bead in that tube moves
  on by one place, the last joins the back of the far chamber, and no other bead moves.
- It takes the open route with the most room, and the earliest in the tie order if there's a tie. It
  stays put only if no route is open.
- A squeeze ends, and only when its chamber is empty or no route is open. It takes no bead from any
  other chamber, and stirs only unlatched tubes that lead out of its own, forward and in order.
- When a tube shifts, a bead changes color only by moving into a gill, where it's red, or an organ,
  where it's blue. The organ counts a meal just when that bead was red.
- A creature is fed just when every organ has had the meals that it needs.
- Recording a win never takes away a heart that was won before.

## What's only tested

- Each par is the fewest moves, by a breadth-first search that is itself only tested. Following the
  hints from the start makes par. Random play has found no dead end.
- The judgment of whether a rhythm is steady, and that every creature has a steady one.
- Everything on the screen: where beads are drawn, the numbers on the valves, meters, forecasts,
  captions, the trace, keys, touch, and saving.

The tests run with the sound on, but nothing checks how it sounds.

## The code

It's all in `site/src`, and the styles are in `site/styles`.

| | |
|-|-|
| Rules | `tube`, `heart`, `moves`, `solver`, `advice`, `logbook` |
| The creatures | `creatures`, `circulations`, `anatomy`, and their drawings in `bodies` and `features` |
| From a heart to a picture | `playback`, `layout`, `geometry` |
| State | `session`, `commands`, `sound` |
| Views and wording | `app`, `stage`, `controls`, `organs`, `panel`, `trace`, `gallery`, `help`, `words` |

The page uses Stet's look, icons, dialog, tooltips and shortcuts. It leaves out `extra/undo`, which
keeps copies of a document. Here the sequence of moves is already the history, so Undo just drops
its last move.
