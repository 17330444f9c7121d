# Ants Against the Giraffe

This is a game for the terminal. You're a scout ant in an acacia, and a giraffe has come to eat its
leaves. The tree's defenders live in its hollow thorns, and they go only where your scent leads them.
They march too slowly to chase the giraffe, so you have to get them to a branch before it bites.

A season is five days of 70 seconds each, and the leaves that you save each day grow tomorrow's tree.
You win if the tree flowers at the end of the season.

## Your first trail
You need Stet, and a UTF-8 terminal of at least 80 columns by 24 rows. The game looks best with 256
colors or more, and can be played with none. Build it and start it from this folder:

    stet build
    tmp/main

1. Press **Enter** to leave the first card. You're the `@` at the foot of the trunk, and the top line
   says `Ants: 30 in thorns, 0 on branches, 0 on giraffe`.
2. Press **Space**. The bottom line says `SCENT ON`.
3. Press **Up**. You run past the thorn `●` in the trunk and stop at the first fork, and the thorn's ten
   ants start to file out after you.
4. Press **Left** straight away. You run along the left bough, past a second thorn, and stop at the fork
   below its two branches.
5. Wait about twelve seconds. The ants gather around you with a `20` beside them, and the top line says
   `Ants: 10 in thorns, 20 on branches, 0 on giraffe`.

Those ants are ready for an ambush. If the giraffe comes to either branch above you, wait until it's
about to bite, and then press Left or Right to lead them up to it. If it doesn't, they go home when the
trail fades. Press **q** and then **y** to quit.

## How to play
A trail past a thorn draws its ants out. They march the way that you ran, at a fifth of your speed, and
gather where the trail ends. A trail lasts 24 seconds. Your scent turns itself off when you arrive at
the tip of a branch.

The giraffe can't see ants. It goes for the branch that tempts it most, by its leaves and by the stings
that it remembers there. It sniffs that branch, bites, and then eats for three seconds.

- **Guard** a branch by leading ants onto its tip. The giraffe flinches, and chooses again. A branch
  that's still the most tempting gets a second bite.
- **Ambush** the giraffe by leaving the branch unguarded, with ants at the fork below. As it sniffs, run
  the trail up to the leaves. Stung in the middle of a meal, it bolts. It stays away for 13 seconds, and
  then has to walk back.
- **Old trails** linger and split the column. Run back over one with your scent on to turn it around.

The bottom of the screen gives advice, and says how many ants it takes to guard against today's giraffe
or to ambush it.

| On the screen | What it means |
|-|-|
| `@` | This is you, the scout. |
| `●` `○` | These are a thorn with ants in it and an empty one. |
| `•` `∷` | These are one ant and several. |
| `♣` `^` | The giraffe can reach leaves like the first, and those like the second are too high for it. |
| `!` | The giraffe is going for this branch. The mark stays up until its bite. |
| `?` | This is the branch that tempts it next most. |
| `×3` | It remembers three stings at this branch. |

A day ends early if the giraffe has no leaf left within its reach. Each night, every two leaves that you
saved grow a third, and most new boughs come with a thorn. Each day brings a hungrier giraffe. With fewer
than 16 leaves at dusk the tree dies, and with 150 or more at the end of day 5 it flowers. Nothing is
saved between runs.

### Keys
| Key | What it does |
|-|-|
| Arrows, WASD or HJKL | Run to the next fork or tip. Turns can be typed ahead. |
| Space | Turn your scent on or off. Hold it to keep the scent on. |
| Backspace or u | Take back your last turn. Press it again for the one before. |
| p, ? or Esc | Pause, and show the instructions. |
| Enter | Leave a card. On the first card and a season's last, start an ordinary season. |
| 2 | On those two cards, start a dry season. |
| q | Quit. During a season it asks first: y quits, and Enter goes back. |
| Ctrl-C | Quit at once. |

Letters work in either case.

## The dry season
The dry season is harder, with two giraffes at once. It starts with 196 leaves on 14 branches, never
grows past 196, and flowers if day 5 ends with 110 or more. Each day a leader, `A`, and a companion,
`B`, come from opposite sides:

| Day | Leader | Companion |
|-|-|-|
| 1 | yearling | calf |
| 2 | cow | calf |
| 3 | cow | yearling |
| 4 | bull | yearling |
| 5 | old bull | yearling |

Each has its letter on its side, and its name and its numbers for a guard and an ambush are along the
ground. The companion is smaller and paler. Their marks are `A!`, `A?`, `B!` and `B?`, and `A?B?` is a
branch that tempts both. Leaves are drawn as `^` only if neither can reach them.

- **They warn each other,** so both shun the stings that either got.
- **They never share a branch.** One is taken from when a giraffe sets off for it until it leaves, even
  through a flinch or a second helping. Each goes for the most tempting one that's free, and when both
  choose at once, the leader goes first.
- **One waits** if its only food is taken. It gives up only when there's no leaf within its reach, and
  the day ends early only when both have.
- **An ant counts only against the giraffe that it's on,** and an ambush drives off only that one.
- **A stampede** is when one bolts while the other is still away after an ambush. Both stay away for
  13 seconds from then, and choose at once.

Every other rule is the same, for each giraffe.

## The keys in detail
You don't need this section to play. It says just what each key does, and where the limits are.

### Pausing and quitting
The game stands still while a card is up, while it asks whether to quit, and while the terminal is too
small. On a terminal that's only slow or stalled, it keeps time, and skips the frames that there's no
time to send.

Pressing q asks first in play, in a pause, and at any dusk but a season's last. Only y and Enter answer.
On the other cards, and while the terminal is too small, q quits at once.

### Steering
Each press of a direction key is one turn, in order, and a turn that leads nowhere is skipped. A held
key sends repeats, and a terminal can't tell those from presses. So a direction key is taken for a
repeat if the one just before it was the same direction and came less than a tenth of a second earlier,
with no take-back between them. A repeat adds no turn if that turn is already the last one waiting.

### Space
A Space is a repeat if it comes less than a tenth of a second after the Space before it, whatever key
came between. Any other Space is a tap. A tap turns the scent on or off, and a repeat turns it on or
leaves it on. Once you've arrived at a tip, repeats change nothing until there's been a tap. So a hold
that runs into a tip leaves the scent off, and one that starts on a tip turns it on. While the game
stands still, Space does nothing, but the next one can be a repeat of it.

### Taking back a turn
Taking back a turn runs you back to where you took it, even from the middle of a run, and each further
press goes back one more, as far as dawn. Your scent stays on or off, so with it on you turn the wrong
trail around as you go. Nothing else is undone, and the way back can't be taken back. A turn that you've
typed ahead is just dropped, and one that leads nowhere doesn't count. Hold the key to go back one run
after another. It does nothing while the game stands still.

A take-back passes over any waiting turns that only a key's repeats put there: it drops those, and also
takes back the one before. For this, a press counts as a first repeat if it's the same direction as the
direction key before it, and a repeat of it follows. So a hold with just one repeat still needs two
take-backs. Turns that the scout has already taken go back one at a time.

### What can't be told from the keys
- Any held key's first repeat comes after a longer delay, so it acts as a second press. Backspace's does
  too, and takes back a second turn. After Space's, the scent can be off until the next repeat, and if
  you're running, that can leave a gap in your trail. Letting go doesn't turn the scent off.
- Repeats that are a tenth of a second or more apart are all presses. On a keyboard that repeats so
  slowly, a held Space turns the scent on and off, and a held direction key piles up turns.
- A key's time is when it reaches the game, however slow the screen is. But keys that arrive in a bunch,
  as they can over a poor link, can't be told from repeats.

## What's proved
Stet's prover shows that each rule below holds in every game, and not just in those that a test tries.
Run `stet prove` to check that. Where part of a rule is only tested, its entry says so.

The game moves on in ticks, twenty to a second. A cell is the space of one character on the screen, and
the wood is the cells that an ant can walk on. What's said of the giraffe holds for each of a pair.

Each proof is about the game's state, and stops short of the screen and the keyboard. So reading the
keys, timing them and telling when the game stands still are only tested. No proof says that a step of
the game finishes, or can't crash. Indexes, arithmetic and preconditions that the compiler can't prove
safe are checked as the game runs.

### The ants and their trails
- **No ant is lost or made up.** All day, there are ten ants for each thorn, and the counts in thorns, on
  branches and on giraffes add up to that. An ant moves by one cell at most, on every fifth tick, and
  never off the wood. It goes into and out of only its own thorn, at the thorn's own cell. It gets onto a
  giraffe only from the tip which that one is biting. It gets off only when that one moves on, and lands
  at the foot of the trunk.
- **Ants follow the scent.** An ant with a trail leading on from it always steps along one. At a fork,
  each ant makes its own random draw, in which a way's share of the chances is its share of the scent
  there. That the draws come out evenly is only tested.
- **Trails linger and fade.** With its scent on, the scout lays a fresh trail on each step, and wipes any
  that ran the other way there. Every other trail fades by the same amount each tick. A thorn with a
  trail leading from it lets out one ant each time the ants move. An ant waits where a trail ends, and
  with no scent takes the step that the tree says leads home. That it gets there is only tested.

### The giraffes
- **A giraffe goes for the most tempting branch.** It sets off only for a branch that has leaves, is
  within reach and isn't the other's, and no other such branch has more leaves, after taking off three
  for each sting remembered there. That goes for a second helping too, and nothing turns it aside before
  its bite. It gives up only when there's no leaf within reach. A sting is remembered at that branch for
  each ant that gets on either giraffe, and one is forgotten at each branch every five seconds. That it
  gets to the branch is only tested.
- **The `?` is never on a branch that the other giraffe has taken.** Its rule picks the most tempting
  free branch, apart from the one that the giraffe is going for or eating. That this rule is given the
  day's real leaves and stings is only tested.
- **Guards make it flinch, and an ambush makes it bolt.** At its bite, the giraffe flinches if the branch
  has that day's number of guards at its tip, and otherwise starts a meal of three seconds, which only a
  bare branch or an ambush cuts short. Every ant that reaches the tip during the meal gets on. With as
  many on it as would guard a branch it takes no leaf, and with fewer it eats on, at that day's pace. It's
  ambushed when they come to that day's number for an ambush, and at no other time. Then it bolts, and
  stays away for 13 seconds. After a flinch it chooses afresh, which can be the same branch. Only the
  ants on it count against it.
- **A pair never shares a branch.** Each keeps its branch until it chooses again or bolts. After every
  tick, one that's waiting has no free branch that it could eat. When both choose at once, the leader
  goes first.
- **There's a stampede just when a giraffe bolts and the other is then away after an ambush.** Both then
  have the same 13 seconds to stay away, and nothing else keeps one away for longer.

### The tree and the season
- **A leaf goes only if it's eaten.** The leaves on the tree and those eaten add up to those at dawn. None
  goes unless a giraffe is feeding, and then only from the branch at its mouth.
- **Saved leaves grow tomorrow's tree.** Tomorrow starts with half as many leaves again as were saved, up
  to 224, or 196 in a dry season. Saving more never gives fewer leaves or branches. The number of thorns
  is only tested.
- **A season is five days, unless the tree is stripped.** A day is over after 70 seconds' worth of ticks,
  or once every giraffe has given up. Leaving the card at dusk starts the season's next day, or a new
  ordinary season if that was day 5 or fewer than 16 leaves were left. Choosing a dry season opens one
  on that last card or the first, and does nothing elsewhere. A season starts with 84 leaves on 6
  branches, or a dry one with 196 on 14. The tree flowers just when day 5 ends with 150 or more, or 110
  in a dry season.
- **A season counts as under way just in play, in a pause, and at a dusk that has a tomorrow.** That q
  then asks before it quits, and that no other letter quits, is only tested.

### The scout
- **The scout is always on the wood.** All day, only a tick moves it, and by one cell at most.
- **No turn is lost or overtaken.** In play, a direction key's turn goes last in line. The key adds
  exactly one turn if it came a tenth of a second or more after the direction key before it, and none if
  it's a repeat of the last turn waiting. It adds none while the game stands still. The scout uses its
  turns in order, and skips none where the wood goes straight that way. Where a route ends is only
  tested.
- **In play, a tap of Space always turns the scent on or off.** A Space is a tap if it came a tenth of a
  second or more after the last. Any other is a repeat, which never turns the scent off. A repeat turns
  it on, unless the scout has arrived at a tip since the last tap. Steering and taking back leave the
  scent and a hold as they are, and so does running, until the scout arrives at a tip. A hold that goes
  on through a card or a small terminal is only tested.
- **A take-back changes no ant, giraffe, leaf or trail.** It leaves the scent on or off as it is, and
  drops waiting turns only from the end. It does nothing while the game stands still, and nor does a
  repeat of its key on the way back.

  The scout notes the place where it takes each turn. It starts the day with no such places, and the way
  back adds none. The game marks the waiting turns that it puts down to a held key's repeats. If no other
  turn is waiting, a take-back drops the marked ones, sends the scout for the last place, and uses that
  place up. With no place left, it only drops them. While there's a place left, a take-back is never
  used up on a marked turn. These parts are only tested:
  - Each press takes back exactly one turn besides those that it passes over, even with turns waiting,
    and does nothing else.
  - The marked turns are just those that a key's repeats put there.
  - The scout gets back to the place, and by the shortest way.
  - Steering and Space don't make it forget a place, or give up on its way back.

## What's only tested
Tests check these on chosen and random cases, and nothing proves them. Run `stet test --scripts` to try
them.

- Chasing the giraffe is too late. No thorn is near enough to a tip for an ant to get there during one
  meal, or for enough to stop the chewing if they're called at the sniff. Ants that are already out can
  be in time, and that isn't chasing.
- Ambushes pay. Five scripted players each play six ordinary seasons. In those, the one who chases always
  loses the tree, and only the one who sets ambushes makes it flower. In other seasons, guarding alone
  does now and then.
- The dry season is hard, and can be won. In six seasons each, a player who does nothing or only chases
  always loses the tree, and one who ambushes both giraffes, at a quarter of a second a key, makes it
  flower in some.
- Play doesn't change by accident. Those five players' ordinary seasons are compared with a record, and
  so is one season of each kind that's played on random turns and Spaces.
- Each day brings the right giraffes, and a pair comes from opposite sides.
- Each giraffe has the right reach, eats at the right pace, and takes the right numbers of ants to guard
  against or ambush. The proofs hold whatever those numbers are.
- A route typed ahead, with its keys at least a tenth of a second apart, ends where it would if you
  waited at every fork, with or without take-backs. A held key's repeats don't pile up turns.
- A held Space leaves no gap in the trail from its second repeat to a tip, whatever keys come between its
  repeats.
- Each key does what this page says, and every letter does the same in either case on every screen. The
  first trail above goes as shown.
- Ticks keep time with the clock. A slow or stalled terminal doesn't change that or a key's time, and the
  game holds back no old frames for it.
- The screen's counts of ants and leaves and its `!`, `?` and `×` match the game, and so do the cards at
  dusk. No count of ants hides anything or runs into another, a feeding giraffe's body is in view, and
  the game is centered in a larger terminal.
- With any colors or none, a leaf's character says whether it's too high, and no leaf is the color of its
  background.
- `--help` says what the game is, and an unknown option is refused.
