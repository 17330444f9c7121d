# Ants Against the Giraffe

A game for the terminal. You're a scout ant in an acacia. Run a scent trail through the tree, so that
its defenders arrive at the branch that a giraffe is about to bite.

    stet build
    tmp/main

It needs a UTF-8 terminal of at least 80 by 24. It looks best with 256 colors or more, and can be
played with none.

## How to play
| Key | What it does |
|-|-|
| Arrows, WASD or HJKL | Run to the next fork or tip. Turns can be typed ahead |
| Backspace or u | Take back your last turn. Press it again for the one before |
| Space | Turn your scent on or off. Hold it to keep the scent on |
| p, ? or Esc | Pause, and show the instructions |
| Enter | Leave a card. On the first card and a season's last, start an ordinary season |
| 2 | On those two cards, start a dry season |
| q | Quit. During a season it asks first: y quits, and Enter goes back |
| Ctrl-C | Quit at once |

Letters work in either case.

q asks in play, in a pause, and at any dusk but a season's last. The game stands still, and no other key
answers. On the other cards, and while the terminal is too small, q quits at once.

Each press of a direction key is one turn, in order, and a turn that leads nowhere is skipped. A
terminal can't say that a key is held, so a direction key is taken for a repeat if the one just before
it was the same direction and came less than a tenth of a second earlier, with no take-back between
them. A repeat adds no turn if that turn is already the last one waiting.

Taking back a turn runs you back to where you took it, even from the middle of a run, and each further
press goes back one more, as far as dawn. Your scent stays on or off, so with it on you turn the wrong
trail around as you go. Nothing else is undone, and the way back can't be taken back. A turn that you've
typed ahead is just dropped, and one that leads nowhere doesn't count. Hold the key to go back one run
after another. It does nothing while the game stands still.

A take-back passes over any waiting turns that only a key's repeats put there: it drops those, and also
takes back the one before. For this, a press counts as a first repeat if it's the same direction as the
direction key before it, and a repeat of it follows. So a hold with just one repeat still needs two
take-backs. Turns that the scout has already taken go back one at a time.

A Space is a repeat if it comes less than a tenth of a second after the Space before it, whatever
key came between. A repeat turns the scent on or leaves it on, and any other Space turns it
on or off. The scent turns itself off when you arrive at a tip, and then repeats change nothing until
there's been a Space that isn't one. So a hold that runs into a tip leaves the scent off, and one that
starts on a tip turns it on. While the game stands still, Space does nothing, but the next one can be
a repeat of it.

Some things can't be told from the keys:

- Any held key's first repeat comes after a longer delay, so it acts as a second press. Backspace's does
  too, and takes back a second turn. After Space's, the scent can be off until the next repeat, and if
  you're running, that can leave a gap in your trail. Letting go doesn't turn the scent off.
- Repeats that are a tenth of a second or more apart are all presses. On a keyboard that repeats so
  slowly, a held Space turns the scent on and off, and a held direction key piles up turns.
- A key's time is when it reaches the game, however slow the screen is. But keys that arrive in a bunch,
  as they can over a poor link, can't be told from repeats.

A trail past a thorn `●` draws its ants out. They march slowly, the way that you ran, and gather
where the trail ends. The giraffe is going for the branch marked `!`, which stays up until its bite,
and `?` is the one that tempts it next most. `×3` means that it remembers three stings there. It can
reach leaves drawn as `♣`, and those drawn as `^` are too high for it.

- **Guard** a branch by leading ants onto it. The giraffe flinches, and chooses again. A branch that's
  still the most tempting gets a second bite.
- **Ambush** it by leaving the branch unguarded, with ants at the fork below. As it sniffs, run the
  trail up to the leaves. Stung in the middle of a meal, it bolts.
- **Old trails** linger and split the column. Run back over one with your scent on to turn it around.

Each night, every two leaves that you saved grow a third, and most new boughs come with a thorn. Each
day brings a hungrier giraffe. With fewer than 16 leaves at dusk the tree dies, and with 150 at the
end of day 5 it flowers.

## The dry season
A harder season, with two giraffes at once. It starts with 196 leaves on 14 branches, never grows past
196, and flowers if day 5 ends with 110. Each day a leader, `A`, and a companion, `B`, come from
opposite sides:

| Day | Leader | Companion |
|-|-|-|
| 1 | yearling | calf |
| 2 | cow | calf |
| 3 | cow | yearling |
| 4 | bull | yearling |
| 5 | old bull | yearling |

Each has its letter on its side, and its name and its numbers for a guard and an ambush are along the
ground. The companion is smaller and paler. Their marks are `A!`, `A?`, `B!` and `B?`, and `A?B?` is a
branch that tempts both. Leaves are drawn as `^` only if neither can reach them.

- **They warn each other,** so both shun the stings that either got.
- **They never share a branch.** One is taken from when a giraffe sets off for it until it leaves, even
  through a flinch or a second helping. Each goes for the most tempting one that's free, and when both
  choose at once, the leader goes first.
- **One waits** if its only food is taken. It gives up only when there's no leaf within its reach, and
  the day ends early only when both have.
- **An ant counts only against the giraffe that it's on,** and an ambush drives off only that one.
- **A stampede** is when one bolts while the other is still away after an ambush. Both stay away for
  13 seconds from then, and choose at once.

Every other rule is the same, for each giraffe.

## What's proved
A tick is a twentieth of a second. What's said of the giraffe holds for each of a pair.

Each proof is about the game's state, and stops short of the screen and the keyboard. So reading the
keys, timing them and telling when the game stands still are only tested. No proof says that a step of
the game finishes, or can't crash.

- **Ants.** All day, there are ten ants for each thorn, and the counts in thorns, on branches and
  on giraffes add up to that. An ant moves by one cell at most, on every fifth tick, and never off
  the wood. It goes into and out of only its own thorn, at the door. It gets onto a giraffe only from
  the tip which that one is biting, and off it only at the foot of the trunk, when that one moves on.
- **Forks.** An ant with a trail leading on from it always steps along one. Each ant makes its own
  random draw, in which a way's share of the chances is its share of the scent there. That the draws
  come out evenly is only tested.
- **Trails.** With its scent on, the scout lays a fresh trail on each step, and wipes any that ran the
  other way there. Every other trail fades by the same amount each tick. A thorn with a trail leading
  from its door lets out one ant each time the ants move. An ant waits where a trail ends, and with no
  scent takes the step that the tree says leads home. That it gets there is only tested.
- **The giraffe's choice.** It sets off only for a branch that has leaves, is within reach and isn't
  the other's, and no other such branch has more leaves, after taking off three for each sting
  remembered there. That goes for a second helping too, and nothing turns it aside before its bite. It
  gives up only when there's no leaf within reach. A sting is remembered at that branch for each ant
  that gets on either giraffe, and one is forgotten at each branch every five seconds. That it gets to
  the branch is only tested.
- **The `?`.** It's never on a branch that the other giraffe has taken. Its rule picks the most tempting
  free branch, apart from the one that the giraffe is going for or eating. That this rule is given the
  day's real leaves and stings is only tested.
- **A pair.** No branch is ever taken by both. Each keeps its branch until it chooses again or bolts.
  After every tick, one that's waiting has no free branch that it could eat. When both choose at
  once, the leader goes first.
- **Leaves.** The leaves on the tree and those eaten add up to those at dawn. None goes unless a
  giraffe is feeding, and then only from the branch at its mouth.
- **Growth.** Tomorrow starts with half as many leaves again as were saved, up to 224, or 196
  in a dry season. Saving more never gives fewer leaves or branches. Its thorns are only tested.
- **Steering.** In play, a direction key's turn goes last in line, and no earlier turn is lost or
  overtaken. The key adds exactly one turn if it came a tenth of a second or more after the direction
  key before it, and none if it's a repeat of the last turn waiting. The scout uses its turns in order,
  and skips none where the wood goes straight that way. Where a route ends is only tested.
- **The scout.** It's always on the wood. All day, only a tick moves it, and by one cell at most.
- **Taking back.** The scout notes the place where it takes each turn, and starts the day with none. The
  way back adds none. With no turn waiting but those marked as from repeats, taking one back drops those,
  sends the scout for the last place, and uses that place up. With no place left, it only drops them.
  While there's a place left, it never stops at a marked turn. It drops waiting turns only from the end,
  and changes no ant, giraffe, leaf or trail. The key leaves the scent on or off as it is. It does
  nothing while the game stands still, and nor does a repeat on the way back. These parts are only
  tested:
  - that each press takes back exactly one turn besides those that it passes over, even with turns
    waiting, and does nothing else
  - that the marked turns are just those that a key's repeats put there
  - that the scout gets back to the place at all, and by the shortest way
  - that steering and Space don't make it forget a place, or give up on its way back
- **Space.** In play, a tap of Space always turns the scent on or off. A Space is a tap if it
  came a tenth of a second or more after the last. Any other is a repeat, which never turns the scent
  off. A repeat turns it on, unless the scout has arrived at a tip since the last tap. Steering and taking
  back leave the scent and a hold as they are, and so does running, until the scout arrives at a tip. A
  hold that goes on through a card or a small terminal is only tested.
- **Guards and ambushes.** At its bite, the giraffe flinches if the branch has that day's number of
  guards at its tip, and otherwise starts a meal of three seconds, which only a bare branch or an ambush
  cuts short. Every ant that reaches the tip during the meal gets on. With as many on it as would guard
  a branch it takes no leaf, and with fewer it eats on, at that day's pace. It bolts when they come to
  that day's number for an ambush, and at no other time, and then stays away for 13 seconds. After a
  flinch it chooses afresh, which can be the same branch. Only the ants on it count against it.
- **Stampedes.** There's one just when a giraffe bolts and the other is then away after an ambush.
  Both then have the same 13 seconds to stay away, and nothing else keeps one away for longer.
- **The season.** A day is over after 70 seconds' worth of ticks, or once every giraffe has given
  up. Leaving the card at dusk starts the season's next day, or a new ordinary season if that was day 5
  or fewer than 16 leaves were left. Choosing a dry season opens one on that last card or the first, and
  does nothing elsewhere. A season starts with 84 leaves on 6 branches, or a dry one with 196 on 14. The
  tree flowers just when day 5 ends with 150 or more, or 110 in a dry season.
- **Quitting.** A season counts as under way just in play, in a pause, and at a dusk that has a
  tomorrow. That q then asks first, and that no other letter quits, is only tested.

## What's only tested
- That chasing is too late: no thorn is near enough to a tip for an ant to get there during one
  meal, or for enough to stop the chewing if they're called at the sniff. Ants that are already out can
  be in time, and that isn't chasing.
- The balance. Five scripted players each play six seasons. In those, the one who chases always
  loses the tree, and only the one who sets ambushes makes it flower. In other seasons, guarding alone
  does now and then.
- The dry season's balance. In six seasons each, a player who does nothing or only chases always loses
  the tree, and one who ambushes both giraffes, at a quarter of a second a key, makes it flower in some.
- That an ordinary season plays as it did before there were dry ones. Those five players' seasons
  are compared with a record that was made then.
- That a game with no take-back plays as it did before there were any. That record still holds, and
  so does one of each season played on random keys, with no quick Space after a direction key.
- Which giraffes come each day, and that a pair comes from opposite sides.
- Each giraffe's own numbers: its reach, how fast it eats, and the ants that it takes to guard against
  it or ambush it. The proofs hold for whatever its table says.
- That a route typed ahead, with its keys at least a tenth of a second apart, ends where it would if
  you waited at every fork, with or without take-backs, and that a held key's repeats don't pile up turns.
- That a held Space leaves no gap in the trail from its second repeat to a tip, from the keys to
  the scent on each step, whatever keys come between its repeats.
- The keys, including that every letter does the same in either case on every screen, and that
  ticks keep time with the clock.
- That a slow or stalled terminal doesn't change a key's time, and that the game holds back no old
  frames for it.
- The screen, including that its counts of ants and leaves and its `!`, `?` and `×` match the game,
  that no count of ants hides anything or runs into another, and that a feeding giraffe's body is in
  view.
- That with any colors or none, a leaf's character says whether it's too high, and no leaf is the color
  of its background.

Indexes, arithmetic and preconditions that the compiler can't prove safe are checked as the game runs.
