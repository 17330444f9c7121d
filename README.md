# Ants Against the Giraffe

A game for the terminal. You're a scout ant in an acacia. Run a scent trail through the tree, so that
its defenders arrive at the branch that a giraffe is about to bite.

    stet build
    tmp/main

It needs a UTF-8 terminal of at least 80 by 24. It looks best with 256 colors or more, and can be
played with none.

## How to play
| Key | What it does |
|-|-|
| Arrows, WASD or HJKL | Run to the next fork or tip. Turns can be typed ahead |
| Space | Turn your scent on or off |
| p, ? or Esc | Pause, and show the instructions |
| Enter | Leave a card |
| q | Quit |

Each press of a direction key is one turn, in order, and a turn that leads nowhere is skipped. A
terminal can't say that a key is held, so a direction key is taken for a repeat if the one just before
it was the same direction and came less than a tenth of a second earlier. A repeat adds no turn if
that turn is already the last one waiting. A held key's first repeat comes after a longer delay, so it
may count as a second press.

A trail past a thorn `●` draws its ants out. They march slowly, the way that you ran, and gather
where the trail ends. The giraffe is going for the branch marked `!`, and `?` is the one that tempts
it next most. `×3` means that it remembers three stings there.

- **Guard** a branch by leading ants onto it. The giraffe flinches, and tries another.
- **Ambush** it by leaving the branch unguarded, with ants at the fork below. As it sniffs, run the
  trail up to the leaves. Stung in the middle of a meal, it bolts.
- **Old trails** linger and split the column. Run back over one with your scent on to turn it around.

Each night, every two leaves that you saved grow a third, and most new boughs come with a thorn. Each
day brings a hungrier giraffe. With fewer than 16 leaves at dusk the tree dies, and with 150 at the
end of day 5 it flowers.

## What's proved
- All day, there are ten ants for each thorn, and the counts in thorns, on branches and on the giraffe
  add up to that.
- When the ants march, each one that has a trail leading on from it steps along one. At a fork, each
  way wins a share of the random draws that's equal to its share of the scent.
- The giraffe sets off only for a branch that has leaves and is within reach, and no other such branch
  has more leaves, after taking off three for each sting remembered there.
- The leaves on the tree and those eaten add up to those at dawn, and none goes unless the giraffe is
  feeding.
- Tomorrow starts with half as many leaves again as were saved, up to the 224 that the tree can hold.
  Saving more never gives fewer leaves or branches.
- When a direction key steers the scout, its turn is the last one waiting, and no earlier turn is lost
  or overtaken. It adds exactly one turn if it came a tenth of a second or more after the direction key
  before it, and none if it's a repeat of the last turn waiting. Reading and timing the keys, and
  running the turns, are only tested.

## What's only tested
- That ants and the scout stay on the wood, that ants wait at a trail's end and then go home, how
  trails are laid and fade, and that the draws at a fork are even.
- Flinches, ambushes, and how stings are remembered and forgotten.
- That chasing is too late: no thorn is near enough to a tip for an ant to get there during one meal.
- The balance. Five scripted players each play six seasons. The one who chases always loses the tree,
  and of those who defend it, only the one who sets ambushes makes it flower.
- That a route typed ahead, with its keys at least a tenth of a second apart, ends where it would if
  you waited at every fork, and that a held key's repeats don't pile up turns.
- The screen and the keys.

Indexes, arithmetic and preconditions that the compiler can't prove safe are checked as the game runs.
