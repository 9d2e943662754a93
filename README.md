# Hearts of Odd Creatures

This is a puzzle for the browser, about finding a heartbeat. Eight invented animals are asleep, and
each has a circulation of elastic chambers and tubes full of beads. You squeeze the chambers until
every organ is fed. Then the creature wakes, and your moves beat on as its rhythm.

## Running it

It's made of HTML and SVG, and written in Stet, whose pages are experimental. It has only been tried
in Chromium.

    stet run --watch       # serves it at http://127.0.0.1:8080
    stet test --scripts    # runs the tests, some of them in Chromium
    stet prove             # proves the claims
    stet release           # writes the site to site/dist

## A first game

The page opens on the Common Mudpip, whose belly needs five red beads. Press a chamber, or type its
letter, to squeeze it.

1. Type A. Chamber A empties, and pushes red beads out of the gills and into B.
2. Type B. Four red beads reach the belly, and its meter reads "4 of 5".
3. Type A and then B again. The Mudpip wakes, and the caption under it says:

> Fed in 4 moves, the fewest possible. This rhythm is steady, and could beat for ever.

Your moves, ABAB, are your *sequence*, which the *trace* under the creature shows as a row of
spikes. They're round 1 of a *rhythm*, which plays them again in each later round, with every organ
hungry again. You've also won all three of the Mudpip's hearts, so press Next creature to go on.

## The rules

### What must always hold

The first four come from [the brief](SPEC.md).

- The number of beads never changes, and beads never overtake inside a tube.
- At a fork, each bead takes the open route with the most room at its end. A tie goes to the valve
  that's marked with the lowest number.
- Nothing passes backward through a valve.
- Beads turn red in the gills, and blue when they feed an organ.
- No edit, Restart or Undo ever costs a heart.
- The sequence that a heart brings back always earns it, and is never swapped for a longer one.
- Moving the cursor never changes the sequence or the hearts.
- Damage to one creature's saved game never costs another creature anything.

### Moves

- A tube is always full, with a valve at its start. The valve opens if it isn't latched and the
  chamber at the far end has room. A fork is a chamber that has several ways out.
- A squeeze goes on until its chamber is empty or no valve will open. Beads leave a chamber in the
  order that they came in. Pointing at a chamber forecasts where they would go.
- An organ takes every red bead that reaches it, though its meter stops at what it needs.
- Snapping a brass latch is a move. A squeeze that would move nothing is refused, and isn't one. But
  if an edit or a later round leaves a squeeze with nothing to move, it still takes its beat and
  counts toward par.

### Winning hearts

- Each creature has three hearts. **Fed** is for feeding every organ, and **Brief** for doing so in
  par, which is the fewest moves possible. **Steady** is for a rhythm that feeds every organ in full
  on every round, for ever, which usually takes more moves than par.
- The whole sequence on the trace wins every heart that it earns, however it got there: by an edit,
  Undo, a visit, a reload or another tab.
- Each heart keeps the shortest sequence that has earned it, and the earlier of two that are as
  short. One that has a sequence shows its length, and is a button. Pressing it puts that sequence
  on the trace, with the cursor at round 1's end.

### The cursor

- The cursor marks a place in the rhythm, normally round 1's end, and the trace names that place.
  Only the place names the round, and par stays beside the count of moves in every round.
- Back and Forward step one beat, and Home and End go to round 1's start and end. Pressing a spike
  goes to just after that move, in the round that's shown. Forward plays its beat, and the others
  jump.
- If the sequence feeds the creature, Forward goes from a round's last move to the next round's
  first, without limit, and Back retraces it.
- While a later round beats, the cursor is after the last beat that ended, and a step counts from
  there. During the round's first beat it reads "Round 2, at the start", which counts as the end of
  round 1.

### What's shown

- The beads, latch, meters, glows and face are those of the cursor's place, and so is the forecast
  in round 1. The caption's verdict, or its list of hungry organs, is the whole sequence's.
- The place and the spikes follow the cursor at once. Each spike is as tall as the beads that its
  move pushes in that round, and a squeeze that moves none is a flat line over its letter.
- An organ glows only while its meter is full.
- When a round ends with an organ short, the creature loses its grin and looks faint, until a round
  ends with every organ fed. It's never faint in round 1. The face changes when the drawing gets
  there, which is at once after a jump, but no sooner for pressing Forward quickly.
- With fonts from 16 to 24 px, in windows from 360 wide, the count, par, place, caption and every
  button's label can be read, and overlap nothing. The page grows taller to make room.

### Starting and stopping the rhythm

- Beat starts the rhythm from round 1's end. It starts by itself only when a move that's added at
  the end turns a hungry creature fed.
- Until round 2 begins, pressing a chamber or the latch is an ordinary move. Round 2 begins by
  itself once every move has been shown, and beats the whole sequence.
- Stop and Hint stop the rhythm, and go to round 1's end. Once round 2 has begun, so does a press of
  a chamber, the latch or Delete, which then changes nothing else.
- Moving the cursor pauses the rhythm. Delete, Undo, Restart, pressing a heart and opening a saved
  sequence all leave it stopped.

### Editing, Undo and Restart

- In round 1, a move goes in at the cursor, which steps past it, and Delete removes the move before
  the cursor. Later moves stay. Paused in a later round, a move or Delete only takes the cursor to
  the same place in round 1.
- Insertions and deletions are edits. So is pressing a heart, unless the trace already has its
  sequence.
- Undo takes back the last edit, and puts the cursor back as it was. If a heart was pressed in a
  later round, the cursor goes where Delete would have taken it. With no edit left, Undo takes off
  the last move.
- Restart drops the sequence, and does nothing if that's empty. With no edit or move left, Undo
  brings back the last sequence that was dropped, but only once.
- A visit to another creature, a reload or another tab's change to this sequence is no edit. It
  forgets the edits and the dropped sequence, and puts the cursor at the end. A Restart that drops
  moves forgets the edits too.

### Hint and Show why

- For a hungry creature, Hint gives the first move of a shortest way to feed it.
- For a sequence that feeds but isn't steady, it gives the first of the fewest moves that would
  steady it if added at the end, and their number. It looks up to eight moves ahead, and never uses
  a squeeze that would be refused. Ties go to the earliest letter, with L last. Hint is disabled
  once the rhythm is steady.
- That search takes a moment. Changing the sequence, moving the cursor or pressing Beat calls it
  off, and takes away a hint that's showing.
- Show why is offered when a sequence feeds but isn't steady. It takes the first short round and the
  first organ that the verdict names, and goes just after the first move that raises that organ's
  meter less than it did a round earlier.

### Saving

- The browser keeps the hearts and their sequences, and saves each creature's own sequence whenever
  it changes. Two tabs on one creature show the same game. A reload opens the first creature that
  has never been fed. A browser that crashes may lose its latest saves.
- A move that can't be read costs only the sequence that it's in. Saved text that can't be read at
  all, such as text that's no longer JSON, is treated as none.
- A heart stays won, with no sequence until it's earned again, if its saved sequence can't be read
  or doesn't earn it, or if it was won before hearts kept sequences.
- A tab that's still running a version from before then can't save a win once this version has saved
  one, and says so. If the old version is opened after this one, its wins are saved, but the hearts
  lose their sequences.

### Keys

- A chamber's letter squeezes it, and L snaps the latch. Z undoes, R restarts, H gives a hint, W
  shows why, and S stops or starts the rhythm. Left, Right, Home and End move the cursor, and
  Backspace deletes. Each of these has something to press on the page too.
- A key that's held down acts once. Only Z repeats, and its repeats never bring back a dropped
  sequence.
- A key that types a letter outside A to Z acts as the same key does on a US keyboard, so a Russian
  keyboard's ф squeezes A. The marks that Hindi or Thai keys type count as letters. Any other key
  goes by what it types, so a French keyboard's A is the key that types "a".

## What's proved

`rules.stet` states the rules as a plain model that never runs. These hold against it for any
circulation, and not just these eight.

- **Moves.** Every sequence moves, colors and counts beads just as the rules say, so none is lost,
  copied, overtaken or sent backward, and no chamber is overfilled. The marks at a fork give its tie
  order.
- **Answers.** A forecast, the count behind a spike, and whether a creature is fed are exact. So is
  whether a rhythm is steady, and otherwise which round and organs first go short. Given such a
  round, Show why names the right move, with both amounts.
- **Hints.** A hint begins a shortest way to feed the creature or to steady it, and gives that way's
  length. It gives up just when no sequence would feed it, or no eight moves or fewer would steady
  it.
- **Hearts.** Recording a sequence wins just the hearts that it earns, loses none, and leaves other
  creatures' alone. It becomes a heart's best just when it earns that heart and is shorter than any
  best so far. A heart only gives back a sequence if it's won and that sequence earns it.
- **Editing.** An insertion or a deletion changes the sequence only at the cursor. Straight after an
  edit, Undo gives back exactly the sequence, the cursor and the earlier edits. With none left, it
  takes off the last move, or else brings back the dropped sequence, once and not for a held key.
  Setting a sequence aside leaves other creatures' alone, and it comes back as it was, or empty if
  it has a move that the creature doesn't offer.
- **The cursor.** However it got to its place, the beads, latch and meters there are those that the
  rules give, and so is whether the creature counts as faint. Moving it leaves the sequence alone,
  and Back leads to where Forward came from.
- **Playback.** Each beat takes up where the last one ends, and at any instant either nothing moves
  or one bead is being pumped by the rules. No beat finishes out of turn, or is skipped unless the
  player jumps.

The proofs cover these answers, and not the page's use of them. They say that an answer is right if
one comes: a squeeze is proved to end, but the searches aren't, and nothing is proved about speed.
Some things are checked as the page runs instead: that each circulation is well formed, that a move
names one of its chambers or tubes, that the cursor is at a place in the rhythm, that a hint is
needed, and that Show why finds its move.

## What's only tested

- Each par is tested to be the length of the solver's answer, and each creature to have a steady
  rhythm and no dead end.
- All that's drawn or worded is only tested, including the face, and beads moving on from frame to
  frame. So is the layout, in windows from 320 to 1920 wide, and with larger fonts from 360.
- What each key and button does is only tested, including where Forward leads, what starts and stops
  a rhythm, and what makes Undo forget. `app.tests` plays random keys beside a plain model, and
  `test/keyboards.mjs` tries seven keyboards.
- Storage is only tested: what outlasts a reload, what tabs share, and how much damage costs.
- Ties between hints for Steady are only tested, as are calling off that search and Show why's
  choice of organ.
- Eleven `tested claim`s are checked after every event of every page test. They say that every move
  is saved, that whatever the sequence earns is won, that the drawing, the spikes and the face agree
  with the game, and that a refusal or a hint is shown only while it's true.

Nothing checks how the game sounds. A hint for Steady was timed by hand, and on the Octarch it took
from 0.2 to 0.7 seconds, for sequences of 10 to 5,000 moves.

## The code

The code is in `site/src`, and the styles are in `site/styles`. In the code, a `Heart` is always a
circulation, and what the player wins is an `Award`.

| These files | Hold |
|-|-|
| `tube`, `heart`, `moves`, `cursor`, `history` | What moves, steps and edits do |
| `solver`, `steadier`, `atlas`, `advice` | The searches, forecasts and Show why |
| `logbook`, `notebook`, `salvage` | The awards, each creature's sequence, and how saved text is read |
| `rules`, `promises`, `likeness`, `search`, `redness` | The model and the lemmas, which never run |
| `creatures`, `circulations`, `anatomy`, `bodies`, `features` | The eight creatures |
| `playback`, `face`, `layout`, `geometry` | How a heart becomes a moving picture |
| `app`, `stage`, `controls`, `organs`, `panel`, `trace`, `gallery`, `help`, `words` | The views and their wording |
| `commands`, `sound` | The keys and the notes |

The game's state is in eight more files, each of which imports only those above it.

| This file | Holds |
|-|-|
| `saves` | The browser's storage |
| `session` | The creature, the sequence and the cursor, which it saves and wins awards for |
| `drawing` | What's on the screen, which runs behind the cursor |
| `remarks` | The refusal, hint or explanation that's showing |
| `rhythm` | The timing of beats and rounds |
| `stepping` | The ways to move the cursor, with Beat and Stop |
| `hints` | The forecast, Hint and Show why |
| `editing` | Moves, Delete, Undo, Restart, pressing a heart, visits and other tabs |

A file's tests are beside it, so saving is tested in `saves.tests` and damage in `salvage.tests`.
`squeezing.tests` makes moves on the page, and `windows.tests` tries its layout. The tests share the
helpers in `player.tests`, `samples.tests`, `saved_text.tests` and `watcher.tests`. The scripts in
`test/` set what a page test can't, which is the browser's font and keyboard.

To change a rule, change both `rules` and the code. The model, the other spec functions and the
tests' slow models are kept apart from the code, so that one slip can't change both.

The page uses Stet's look, icons, dialog, tooltips and shortcuts. It leaves out `extra/undo`, which
keeps a whole copy for each step and forgets the oldest. Here most edits are one move, and once the
edits run out Undo goes on into the sequence itself. It also leaves out `widgets/list_keys`, since
the cursor's keys work anywhere on the page, and lead on through rounds that no list holds.
