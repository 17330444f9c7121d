# Reviews

## 2027-01-09, at 3119efd
One bug, which shows only on a slow terminal.

### What I tried
All of it was on the built program, on a pseudo-terminal, with real time between the keys.

- The routes of the ticket's eight cases, and take-backs by Backspace, Ctrl-H and `U`: from a tip, on
  the way back, after a turn that leads nowhere, and with turns waiting.
- 60 random routes of 16 turns and take-backs, in both seasons. Each ended in the same place typed
  ahead as with a wait at every fork.
- Three seasons on random keys, each until the tree was stripped, and then a new one. One was at 400 by
  120. Each full day took 70 seconds.
- Held keys, a paste, shrinking the terminal on the way back, a 1 by 1 terminal, stopping and continuing
  the process, closing the terminal, and a terminal that reads slowly or stalls.

### Bug: on a slow terminal, a press of a direction key is lost
- **Input.** Use an 80 by 24 terminal, with `TERM=xterm-256color`, that takes the program's output at
  25 KB a second, as a poor SSH link might. I read 250 bytes every 10 ms from the seventh second of play
  on, and sent each key without delay. Press 2 and Enter. About nine seconds into the day, as the
  giraffes walk in, press `w` three times, 200 ms apart.
- **Right answer.** The scout stops at the trunk's third fork, 7 steps above the foot. The keys are
  more than a tenth of a second apart, so each is a turn (rule 7 in NOTES.md, and "Each press of a
  direction key is one turn" in README.md).
- **What it did.** In 5 runs of 10 it stopped at the second fork, 5 steps up, and stayed there after the
  screen had caught up. At 50 KB a second that happened in 3 runs of 13, and in an ordinary season at
  25 KB a second, in 1 of 13. At 100 KB a second or more, it never did, in 26 runs.

### For the owner to decide
README.md's rules for repeats allow each of these, but a player could be caught out.

1. **After a long press of a direction key, Backspace seems to do nothing.** Press Up, hold Left for
   half a second, with its first repeat at 250 ms, and press Backspace. The scout runs on to the end of
   the left bough. The repeats left one more Left waiting, which the screen doesn't show, and that's the
   turn that was taken back. It takes a second Backspace to turn the scout around. This is the ticket's
   own wrong turn, with a slower finger. Should a take-back pass over a turn that came from a repeat?
2. **A long press of Backspace takes back two turns.** Press Up and Left, let the scout stop, and hold
   Backspace for 0.4 seconds, with its first repeat at 300 ms. The scout goes to the foot and not to the
   lowest fork, since a first repeat counts as a press. README.md says that a hold goes back "one run
   after another", and warns of the first repeat only for direction keys and Space.
3. **With a slow keyboard repeat, a held Space flickers.** At eight repeats a second, each counts as a
   tap and turns the scent on or off. Rule 11 promises an unbroken trail, but holds only for repeats
   that are less than a tenth of a second apart.
