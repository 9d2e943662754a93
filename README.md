# Hearts of Odd Creatures

A puzzle in HTML and SVG. Eight invented animals are asleep, each with a circulation of elastic
chambers and tubes full of beads. Squeeze the chambers until every organ is fed. The creature wakes,
and your moves beat on as its rhythm.

    stet run --watch       # serves it at http://127.0.0.1:8080
    stet test              # checks the code and runs its tests, some of them in Chromium
    stet test --scripts    # also tries larger fonts and other keyboards, by the scripts in test/
    stet release           # writes the site to site/dist

It's written in Stet, whose pages are experimental. It has only been tried in Chromium.

## Playing

Press a chamber, or type its letter, to squeeze it. Point at one to see where its beads would go.
Press a brass latch, or type L, to snap it. Z undoes, R restarts, H gives a hint, and S stops or
starts the rhythm. Left, Right, Home and End move the trace's cursor, Backspace deletes the move
before it, and W shows why a rhythm isn't steady. Each of these has a button. A key that's held down
acts once, apart from Z. Each creature has three hearts to win, which the browser keeps.

- **Fed:** feed every organ.
- **Brief:** do it in par, which is the fewest moves possible.
- **Steady:** find a sequence that feeds every organ in full on every round, for ever. This usually
  takes more moves than par, so go straight on after the win, or stop the rhythm and add some. Show
  why and Hint help with it.

A key that types a letter outside A to Z acts as the letter in its place on a US keyboard, so a
Russian keyboard's ф squeezes A. The marks that Hindi or Thai keys type count as letters. Any other
key goes by what it types, so a French keyboard's A is the key that types "a".

Press a heart that you've won to get back the shortest sequence that has earned it.

## Rules

From [the brief](SPEC.md):

- The number of beads never changes, and beads never overtake inside a tube.
- At a fork, each bead takes the open route with the most room at its end. A tie goes to the valve
  that's marked with the lowest number.
- Nothing passes backward through a valve.
- Beads turn red in the gills, and blue when they feed an organ.

Where the brief is silent:

- A tube is always full, with a valve at its start. The valve opens if it isn't latched and the
  chamber at the far end has room. Forks are at chambers that have several ways out.
- A squeeze goes on until its chamber is empty or no valve will open. Beads leave a chamber in the
  order that they came in.
- An organ takes every red bead that reaches it, even when it has had enough.
- Snapping a latch is a move. A squeeze that would move nothing isn't, but in a later round of a
  rhythm it still takes its beat.
- Each spike of the trace is as tall as the beads that its move pushes in the round that's being
  shown. A squeeze that moves none is a flat line over its letter.
- An organ glows only while its meter is full. When a round ends with an organ short, the creature
  loses its grin and looks faint, until a round ends with every organ fed. It's never faint in
  round 1. However fast Forward is pressed, the face changes when the drawing gets there.
- From the win, or a press of Beat, until round 2 begins, pressing a chamber or the latch is an
  ordinary move, and hearts that are won on the way are kept. Round 2 begins by itself once every
  move has been shown, and beats the whole sequence. From then on, a press or Delete only stops the
  rhythm, and goes back to the end of the sequence.
- The browser keeps each creature's sequence until it's restarted, and two tabs on one creature show
  the same game. A reload opens the first creature that has never been fed. A browser that crashes
  may lose its latest saves.
- With fonts from 16 to 24 px, in windows from 360 wide, the count, par, place, caption and every
  button's label can be read, and overlap nothing. The page grows taller to make room.
- Damage to one creature's saved game never costs another creature anything. A move that can't be
  read costs only the sequence that it's in, and a heart that loses its sequence stays won. Saved
  text that can't be read at all, such as text that's no longer JSON, is treated as none.

The cursor:

- It's normally at the end of round 1, and the trace names its place. Beads, latch, meters, glows,
  face and spikes are those of that place, and so is the forecast in round 1. Moving it never
  changes the sequence or the hearts.
- Only its place names the round. Par stays beside the count of moves in every round.
- Back and Forward step one beat, Home and End go to round 1's start and end, and pressing a spike
  goes to just after that move, in the round that's shown. Each pauses a beating rhythm. Forward
  plays its beat, and the others jump. The place and the spikes follow the cursor at once, and
  after a jump so does the face.
- If the sequence feeds the creature, Forward goes from a round's last move to the next round's
  first, without limit, and Back retraces it. Beat starts from round 1's end, and Stop goes there.
- While a later round beats, the cursor is after the last beat that ended, and a step counts from
  there. During the round's first beat it reads "Round 2, at the start", which counts as the end of
  round 1.
- Show why is offered when a sequence feeds but isn't steady. It takes the first short round and the
  first organ that the verdict names, and goes just after the first move that raises that organ's
  meter less than it did a round earlier. A meter stops at what its organ needs.

Editing:

- In round 1, a move goes in at the cursor, which steps past it, and Delete removes the move before
  the cursor. Later moves stay. One that now moves nothing is a flat beat, and counts toward par.
- Paused in a later round, a move or Delete only takes the cursor to the same place in round 1.
- The verdict, or the list of organs that are still hungry, is the whole sequence's. Whenever the
  sequence changes, by Undo too, it's saved and wins the hearts that it earns.
- The rhythm starts by itself only when a move that's added at the end turns a hungry creature fed.
  Delete and Undo stop it.
- Undo takes back the last insertion, deletion or press of a heart, and puts the cursor back as it
  was. A Restart that drops moves, a visit, a reload or another tab's change to this sequence
  forgets those edits, and puts the cursor at the end. With no edit left, Undo takes off the last
  move.
- With no move left either, Undo brings back the last sequence that Restart dropped, with its rhythm
  stopped. It comes back once, and never for a held Z's repeats. The offer ends with a visit to
  another creature, a reload, or another tab's change to this creature's sequence.
- Restarting an empty sequence does nothing. No edit, Restart or Undo ever costs a heart.

A heart's sequence:

- Each heart keeps the shortest sequence that has earned it, however that was made. Of two that are
  as short, the earlier stays. The browser keeps these with the hearts.
- The sequence that a heart brings back always earns that heart, and is never swapped for a longer
  one. One that's saved but doesn't earn its heart is treated as none.
- In the list of hearts, one that has a sequence shows its length, and is a button. Pressing it puts
  that sequence in place of the player's, with the rhythm stopped and the cursor at round 1's end.
- The press is an edit, unless the trace already has that sequence. If it was made in a later round,
  Undo puts the cursor where Delete would have: at that place in round 1, or at round 1's end if the
  rhythm was beating.
- Every heart that the sequence on the trace earns is won, and has a sequence that's no longer than
  it. So one that comes onto the trace by a visit, a reload or another tab wins what it earns. Only
  the whole sequence counts. That's no edit, and doesn't start the rhythm.
- A heart that was won before hearts kept sequences has none, until it's earned again.
- A tab that's still running a version from before then can't save a win once this version has saved
  one, and says so. If the old version is opened after this one, its wins are saved, but the hearts
  lose their sequences.

Hints:

- Hint stops the rhythm and goes to round 1's end. It's disabled once the rhythm is steady.
- For a hungry creature, it gives the first move of a shortest way to feed it.
- For a sequence that feeds but isn't steady, it gives the first of the fewest moves that would
  steady it if added there, and their number. It looks up to eight moves ahead, and never uses a
  squeeze that would be refused. Ties go to the earliest letter, with L last.
- That search takes a moment. Changing the sequence, moving the cursor or pressing Beat calls it
  off, and takes away a hint that's showing.

## What's proved

These hold for any circulation, and not just these eight. `rules.stet` states the rules as a plain
model that never runs, and the code that makes the moves is proved to do just what it says.

**Moves**

- A bead that's pumped goes from the front of its chamber into a tube. Every bead in that tube moves
  on by one place, the last joins the back of the far chamber, and no other bead moves.
- Each bead of a squeeze takes the open route with the most room, and the earliest in the tie order
  if there's a tie. A squeeze ends, and only when its chamber is empty or no route is open.
- Of two open routes with the same room, the one that's taken has the lower mark. A tube has a mark
  just when its chamber has another way out.
- A bead changes color only by moving into a gill, where it's red, or an organ, where it's blue. The
  organ counts a meal just when that bead was red.
- A sequence plays each of its moves once, in order, by those rules.
- No sequence loses or copies a bead, turns a valve round, or puts more in a chamber than it holds.
- A squeeze takes no bead from any other chamber, and stirs only unlatched tubes that lead out of
  its own, forward and in order.

**What the player is told**

- A forecast lists just the tubes that the squeeze would use, with the number of beads for each.
- The count behind each spike of the trace is the number of beads that its move pushed out.
- A creature is fed just when every organ has had the meals that it needs.
- A rhythm is judged steady just when it feeds every organ in every round, for ever. Otherwise the
  round that's named is the first to fall short, and the organs are those that go short in it.
- A hint's move begins a shortest way to feed the creature, and its count is that way's length. It
  reports a dead end just when no sequence of any length would feed it.
- A hint for Steady counts the fewest moves that steady the rhythm when they're added at its end,
  none of them a squeeze that moves nothing. After its move, the fewest is one less. It gives up
  just when no eight moves or fewer would do.
- Given a round that leaves an organ short, Show why names the first move that raises that organ's
  meter less than it did a round earlier, with both amounts.

**Fed, Brief and Steady**

- When the page records a sequence, the creature gains just the hearts that it earns, and no heart
  is lost. Brief goes by par, and it's only tested that each par is the fewest moves.
- A heart only gives back a sequence if the heart is won and that sequence earns it.
- A recorded sequence becomes a heart's best just when it earns that heart, and the heart has no
  best or a longer one. So recording never loses a best or swaps it for a longer one. It leaves the
  other creatures' alone.

**Editing**

- An insertion or a deletion changes the sequence at the cursor and nowhere else.
- Straight after either, or after a heart's best replaces a different sequence, Undo gives back
  exactly the sequence, the cursor and the earlier edits.
- With no edit left, Undo takes off the last move and no other. With no move left, it gives back
  exactly the sequence that Restart last dropped, once, and not for a held key. A visit, a reload or
  another tab's change makes Undo forget, which is only tested.
- Setting one creature's sequence aside leaves the others' alone. It comes back as it was, unless it
  has a move that the creature doesn't offer, and then it's empty.

**What's played back**

- However the cursor got to its place, the beads, latch and meters there are those that the rules
  give for that beat of that round. The creature counts as faint just when the last round to end,
  after round 1, fell short.
- Moving the cursor leaves the sequence as it was, and Back leads to where Forward came from. Where
  Forward leads is only tested.
- Each beat takes up where the last one ends, with the meters emptied for a new round, and ends as
  the rules say. No beat finishes out of turn, or is skipped unless the player jumps. It's only
  tested that beats move on at all, and how much of each is seen depends on the frame rate.
- At any instant of a beat, either nothing is moving, or one bead is being pumped by the rules.

**Where the proofs stop**

- They cover the answers, and not the page's use of them. No proof says what's drawn or worded, that
  a key or button does the right thing, or that the page asks about the right creature and sequence.
- They don't cover the browser's storage, so it's only tested that anything outlasts a reload or is
  shared with another tab, and how much damage costs.
- They say that an answer is right if one comes. A squeeze is proved to end, but the searches for a
  hint and for a round that falls short aren't, and nothing is proved about their speed.
- Some things are checked as the page runs: that each circulation is well formed, that a move names
  one of its chambers or tubes, and that the cursor is at a place in the rhythm. So is that a hint
  is needed, and that Show why finds its move.

## What's only tested

- Each of the eight pars is the length of the solver's answer, which is proved to be a shortest one.
  Following the hints from the start makes par, and every creature has a steady rhythm.
- No creature has a dead end. A test feeds each one from every way that play can fill its chambers
  and leave its latch, with every bead blue. That red beads can only help is proved.
- That the playback is heading for the cursor's heart, in the game's own sequence. That the trace
  has the beads that each beat pumps, and that the creature is faint just when the last round to be
  drawn fell short. That every move is saved, that whatever the trace's sequence earns is won, and
  that a refusal or a hint is shown only while it's true. The `tested claim`s in `session.stet`
  check those after every event of every page test.
- Where each key and button takes the cursor, and that moving it changes neither the saved sequence
  nor the hearts. `game.tests` plays random keys and hearts beside a plain model of the cursor,
  edits, Undo and each heart's sequence.
- That every change to the sequence is recorded, and that each heart shows its own sequence's length
  and puts that one on the trace, stopped, by mouse, touch or keyboard. That hearts which were saved
  with no sequence still open.
- That damage costs no more than the rules say. `salvage.tests` draws it anywhere in one creature's
  record, and `damage.tests` follows it on the page through later saves.
- That a tie between hints for Steady goes to the earliest letter, against a search that tries every
  way of up to four moves. That a search is called off, so that no stale hint appears.
- That Show why takes the verdict's first organ, and always finds a move.
- That the spikes, the glows and the face are true of the round that's being shown, through three
  rounds of each creature.
- That a beat moves on and shows each of its beads in turn, and that beads are drawn going forward,
  in order, and changing color only at a gill or an organ. `watcher.tests` follows them from frame
  to frame, going only by where they're drawn. It watches the layout of every creature, and the page
  itself for three rounds of two of them.
- That red beads are painted red, and blue ones blue. The fill is set on each bead, and not in a
  style sheet.
- That a squeeze that moves nothing isn't a move but keeps its beat, and when a win is recorded.
- That before round 2 the same moves give the same sequence at any speed, and that round 2 waits
  until they've all been shown.
- What makes Undo forget its edits or its offer of a restarted sequence, and that neither Undo nor
  Restart costs a heart.
- That valves point forward, and that marks, cuffs and latches are drawn where they act. That a bolt
  lies across its tube just when it's shut, as Chromium lays it out.
- That a forecast's badge is beside its chamber, and clear of beads, sockets and tie marks. That a
  latch is clear of its valve and its mark.
- That chambers, the latch, the trace and the buttons from Undo to Delete stay put during a game,
  and that nothing is cut off at the side, in seven windows from 320 to 1920 wide. That the cursor
  stays in sight on a long trace.
- That wordings fit and controls stay put with a larger font. `test/fonts.mjs` plays the Octarch at
  16, 18, 20 and 24 px, in ten windows from 360 to 1920 wide.
- That letter keys work on other keyboards. `test/keyboards.mjs` sends the keys of seven.
- Meters, forecasts, captions, the trace, keys, touch, and the browser's storage.

One test plays with the sound on, but nothing checks how it sounds.

A hint for Steady was timed by hand in Chromium. On the Octarch it took from 0.2 to 0.7 seconds, for
sequences of 10 to 5,000 moves. It runs in a worker, or on the page's own thread if the worker's
script can't be loaded.

## The code

It's all in `site/src`, and the styles are in `site/styles`.

| | |
|-|-|
| Rules | `tube`, `heart`, `moves`, `cursor`, `solver`, `steadier` and its `atlas`, `advice`, `history`, `logbook`, `notebook`, `salvage` |
| Only for proofs | `rules`, what follows from them in `promises`, and why the searches are right in `likeness`, `search` and `redness` |
| The creatures | `creatures`, `circulations`, `anatomy`, and their drawings in `bodies` and `features` |
| From a heart to a picture | `playback`, `layout`, `geometry` |
| State | `session`, `commands`, `sound` |
| Views and wording | `app`, `stage`, `controls`, `organs`, `panel`, `trace`, `gallery`, `help`, `words` |

To change a rule, change both `rules` and the code. They're kept apart so that one slip can't change
both.

The page uses Stet's look, icons, dialog, tooltips and shortcuts. It leaves out `extra/undo`, which
keeps a whole copy for each step and forgets the oldest. Here most edits are one move, and once the
edits run out Undo goes on into the sequence itself. It also leaves out `widgets/list_keys`, since
the cursor's keys work anywhere on the page, and lead on through rounds that no list holds.
