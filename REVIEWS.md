# Reviews

## 2027-01-09, at 5fc000d

**No bug found.** This was all tried on the released site, in Chromium.

- About 28,000 random keys and presses on all eight creatures, beside a separate model of the rules.
  The sequence, place, spikes, hearts, best lengths, verdicts, both hints and Show why agreed, as
  did the beads and meters when they were sampled. So did the eight pars.
- The ticket's cases, apart from 5. Presses at odd moments while a rhythm beats, double clicks, a
  held Enter, keys with How to play open, touch, two tabs, reloads and the browser's Back.
- A sequence of 5,040 moves, where no key took over 0.6 seconds, and 30 hints called off in a row.
  Par stayed in sight at 320 px through round 1,000 of the Octarch.

### For the owner to decide

README.md names each of these gaps. They can cost a player something, and the likeliest is first.

1. **A rhythm that the old page saved can still be lost, just as the ticket describes.** Start with
   the Octarch's hearts won on the old page, and its steady CADCLACBECBECBECBD still on the trace.
   The caption calls it steady, but no heart has it. Restart and reload, and it's gone. Restart and
   then Undo would have kept it, but nothing says so. Should opening a sequence record it?
2. **A slip onto a heart can only be undone until the next visit or reload.** On the Crab, type
   DCADBLA, Restart, and type ADCAD. Press Fed, visit the Mudpip and come back. Z gives DCADBL, and
   ADCAD is gone. The ticket does ask for no question.
3. **The old page and the new don't share wins.** This was tried with a build of 114c778. Type
   DCADBLAL on the Crab in the new page, and then ABAB on the Mudpip in the old.
   - If the old tab was opened first, it says "Your changes couldn't be saved on this device." After
     a reload, the Mudpip is fed by ABAB but has no hearts, until the sequence is changed and earns
     them again. README.md had this case wrong.
   - If it was opened second, as after a rollback, it saves the win and silently drops the Crab's
     three sequences.
4. **One unreadable move hides every creature's hearts.** With the Crab and the Mudpip won, change
   one of the Crab's saved moves to `{"squeeze":-3}`. All six hearts go, with no notice, and the
   next win starts a new logbook. The old text is kept under `logbook.unread`, which the page never
   offers. A bad move in the saved sequences likewise empties every trace. No play led to such data.
