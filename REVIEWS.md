# Reviews

## 2027-01-09, at 3119efd
One bug, which shows only on a slow terminal.

### What I tried
All of it was on the built program, on a pseudo-terminal, with real time between the keys.

- The routes of the ticket's eight cases, and take-backs by Backspace, Ctrl-H and `U`: from a tip, on
  the way back, after a turn that leads nowhere, and with turns waiting.
- 60 random routes of 16 turns and take-backs, in both seasons. Each ended in the same place typed
  ahead as with a wait at every fork.
- Three seasons on random keys, each until the tree was stripped, and then a new one. One was at 400 by
  120. Each full day took 70 seconds.
- Held keys, a paste, shrinking the terminal on the way back, a 1 by 1 terminal, stopping and continuing
  the process, closing the terminal, and a terminal that reads slowly or stalls.

### Bug: on a slow terminal, a press of a direction key is lost
- **Input.** Use an 80 by 24 terminal, with `TERM=xterm-256color`, that takes the program's output at
  25 KB a second, as a poor SSH link might. I read 250 bytes every 10 ms from the seventh second of play
  on, and sent each key without delay. Press 2 and Enter. About nine seconds into the day, as the
  giraffes walk in, press `w` three times, 200 ms apart.
- **Right answer.** The scout stops at the trunk's third fork, 7 steps above the foot. The keys are
  more than a tenth of a second apart, so each is a turn (rule 7 in NOTES.md, and "Each press of a
  direction key is one turn" in README.md).
- **What it did.** In 5 runs of 10 it stopped at the second fork, 5 steps up, and stayed there after the
  screen had caught up. At 50 KB a second that happened in 3 runs of 13, and in an ordinary season at
  25 KB a second, in 1 of 13. At 100 KB a second or more, it never did, in 26 runs.

### For the owner to decide
README.md's rules for repeats allow each of these, but a player could be caught out.

1. **After a long press of a direction key, Backspace seems to do nothing.** Press Up, hold Left for
   half a second, with its first repeat at 250 ms, and press Backspace. The scout runs on to the end of
   the left bough. The repeats left one more Left waiting, which the screen doesn't show, and that's the
   turn that was taken back. It takes a second Backspace to turn the scout around. This is the ticket's
   own wrong turn, with a slower finger. Should a take-back pass over a turn that came from a repeat?
2. **A long press of Backspace takes back two turns.** Press Up and Left, let the scout stop, and hold
   Backspace for 0.4 seconds, with its first repeat at 300 ms. The scout goes to the foot and not to the
   lowest fork, since a first repeat counts as a press. README.md says that a hold goes back "one run
   after another", and warns of the first repeat only for direction keys and Space.
3. **With a slow keyboard repeat, a held Space flickers.** At eight repeats a second, each counts as a
   tap and turns the scent on or off. Rule 11 promises an unbroken trail, but holds only for repeats
   that are less than a tenth of a second apart.

## 2027-01-09, a second look, at 51b525d
No new bug. The code hasn't changed since the review above, so its bug and its questions are still open.

### What I tried
All but the last of these were on the built program, on a pseudo-terminal, in real time.

- Twelve seasons, six of each kind, played to day 5 by a script that reads the screen and sets ambushes.
  Seven flowered, four lived and one was stripped, and 2 then opened a dry season. Every leaf was drawn
  at each dawn, the top line's ants always added up, and no advice was cut off.
- 256 colors, 16 colors and none, by `TERM` and `NO_COLOR`.
- Esc alone, twice and held, arrows in application mode, the keypad's Enter, control keys, bytes that
  aren't UTF-8, and Ctrl-Z with `fg` and `bg`. An arrow whose bytes come 45 ms apart still steers, and
  at 70 ms it pauses the game.
- Taps of Space on a fast terminal, at four sizes up to 400 by 120. All 160 pairs that were 110 or 125 ms
  apart counted as two taps, and so did 79 of 80 that were 103 ms apart.
- 1,400 days on random keys, in a test that I didn't commit, with each day's giraffes and trees of every
  size. Nothing panicked. There was always room for the count of a thorn or of a crowd at a fork or tip,
  and for the letter of a giraffe in view. Two that stood at the tree never stayed on top of each other.

### For the owner to decide
1. **One slip onto `q` loses the season.** It's next to both `w` and `a`. Pressed in play, it quits at
   once, and nothing is saved, so up to six minutes of play are gone. Should it ask first during a day?
2. **Steering breaks the trail of a held Space, if Space goes on repeating.** Hold Space, with repeats
   30 ms apart, and press Up, and Left half a second later, with the repeats still coming. In 19 runs of
   20, the first step after a turn had no scent. In 12, that stranded the trunk's 10 ants at the lowest
   fork. Rule 11 promises no gap, but README.md makes a Space after a direction key a press, and that
   turns the scent off until the next repeat. Most keyboards stop repeating Space once another key is
   pressed, and then there was no gap in 5 runs. Which of the two rules should give way?
3. **With no color, nothing shows which leaves are too high.** With `NO_COLOR=1` they're the same `♣` as
   the rest, though the first card says "Bluish leaves are too high for it", and README.md says that the
   game can be played that way. With 16 colors (`TERM=xterm`, `linux` or `screen`) they're cyan on cyan,
   so they show as solid patches and not as leaves. On day 1 of a dry season, that's 8 branches of 14.
   Should they have a character of their own?
