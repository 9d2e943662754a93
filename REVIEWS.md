# Reviews

## 2027-01-09, at 5fc000d

**No bug found.** This was all tried on the released site, in Chromium.

- About 28,000 random keys and presses on all eight creatures, beside a separate model of the rules.
  The sequence, place, spikes, hearts, best lengths, verdicts, both hints and Show why agreed, as
  did the beads and meters when they were sampled. So did the eight pars.
- The ticket's cases, apart from 5. Presses at odd moments while a rhythm beats, double clicks, a
  held Enter, keys with How to play open, touch, two tabs, reloads and the browser's Back.
- A sequence of 5,040 moves, where no key took over 0.6 seconds, and 30 hints called off in a row.
  Par stayed in sight at 320 px through round 1,000 of the Octarch.

### For the owner to decide

README.md names each of these gaps. They can cost a player something, and the likeliest is first.

1. **A rhythm that the old page saved can still be lost, just as the ticket describes.** Start with
   the Octarch's hearts won on the old page, and its steady CADCLACBECBECBECBD still on the trace.
   The caption calls it steady, but no heart has it. Restart and reload, and it's gone. Restart and
   then Undo would have kept it, but nothing says so. Should opening a sequence record it?
2. **A slip onto a heart can only be undone until the next visit or reload.** On the Crab, type
   DCADBLA, Restart, and type ADCAD. Press Fed, visit the Mudpip and come back. Z gives DCADBL, and
   ADCAD is gone. The ticket does ask for no question.
3. **The old page and the new don't share wins.** This was tried with a build of 114c778. Type
   DCADBLAL on the Crab in the new page, and then ABAB on the Mudpip in the old.
   - If the old tab was opened first, it says "Your changes couldn't be saved on this device." After
     a reload, the Mudpip is fed by ABAB but has no hearts, until the sequence is changed and earns
     them again. README.md had this case wrong.
   - If it was opened second, as after a rollback, it saves the win and silently drops the Crab's
     three sequences.
4. **One unreadable move hides every creature's hearts.** With the Crab and the Mudpip won, change
   one of the Crab's saved moves to `{"squeeze":-3}`. All six hearts go, with no notice, and the
   next win starts a new logbook. The old text is kept under `logbook.unread`, which the page never
   offers. A bad move in the saved sequences likewise empties every trace. No play led to such data.

## 2027-01-09, at f8222c8

**No bug found.** This looked where the review above didn't, on the released site, in Chromium.

- 1,160 forecasts and refusals on all eight creatures, beside a separate model. The captions, the
  badges and each chamber's description for a screen reader all agreed.
- The hardest cases that the model could find. A hint for Fed took at most 0.4 seconds with the
  processor slowed sixfold, and rhythms that first fall short as late as round 6 were judged so. The
  model found no dead end in any position of the first six creatures, or in 124,000 of the last two.
- A hint for Steady with the worker's script missing, cut off or swapped for HTML, which came within
  0.4 seconds. If the script is only slow, the hint waits for it.
- Storage that's blocked, full, or cleared by another tab. A tab that's frozen while another wins.
  Closing the browser straight after a win, and killing it.
- What a press would hit all over each chamber, latch and button, in ten windows from 360 to 3440
  wide, including phones on their sides. Double presses of Next creature, Enter held on the buttons,
  Caps Lock, Ctrl, Alt, and where the keys go after a dialog or a button has gone.
- High contrast, reduced motion and larger fonts. The notes that the Crab's rhythm plays, and mute,
  though nobody listened. 62 rounds of the Octarch, in which the heap grew by 0.4 MB.

### For the owner to decide

These are besides the four above, and are smaller.

1. **A larger font hides par on a narrow screen.** Set the browser's font to 20 px, and type
   CADCLACBEC on the Octarch at 390 px wide. The trace reads "10 moves" with no "Par 10", though
   README.md says that par stays there. At 24 px, the buttons also cover the verdict's last line.
   The style sheet drops par on purpose when it doesn't fit, and Brief's goal still gives it.
2. **A win can be saved without its hearts.** Fill the browser's storage, and type DCADBLAL on the
   Crab. The page says that it couldn't save. Free the storage, make a move on the Gulper, and
   reload. The Crab has DCADBLAL and is called steady, but has no hearts. Recording a sequence when
   it's opened, as the first question above asks, would cover this too.
3. **A crash can lose the latest win.** Type ABAB on the Mudpip, and kill the browser a second
   later. The moves and the hearts are gone. After eight seconds they're kept, as they are when the
   browser is closed at once.
4. **The letter keys do nothing on a Russian keyboard layout.** The key in A's place sends "ф", and
   squeezes nothing. Chambers and buttons can still be pressed.
