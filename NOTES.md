# Notes

## Open questions
None.

## Rules that must always hold
In a dry season, what these say of the giraffe holds for each of the two.

1. No ant is ever lost or made up. Each is in a thorn, on a branch or on just one giraffe, and stings
   only that one.
2. At a fork, ants go by the scent that's really there: never down an unscented way while a trail
   leads on, and more of them down the stronger trail.
3. The giraffe goes for the branch that tempts it most, by its leaves and the stings it remembers,
   and never for one that's bare or out of its reach. No branch is ever taken by both giraffes at once,
   and neither waits while there's a free one that it could eat.
4. A leaf only goes when the giraffe eats it.
5. Tomorrow's tree grows from the leaves I saved, and saving more never gives me a smaller one.
6. Chasing means calling ants from their thorns once the giraffe is at the branch, and it always comes
   too late to stop that meal. An ambush pays.
7. Guards on a branch make the giraffe flinch and choose again, and a branch that's still the most
   tempting gets a second bite. At an unguarded one it settles in to feed, and a column that arrives in
   mid-meal makes it bolt.
8. A season is five days. It ends early if the tree is stripped.
9. The scout never jumps, and never leaves the wood.
10. However slow the screen is, keys that reach the game at least a tenth of a second apart each count,
    and a held key never piles up turns or ways back. So each such tap of Space turns the scent on or
    off, and a route typed ahead at that pace, even with take-backs in it, ends where it would if I
    waited at every fork.
11. While I hold Space, my trail has no gap from its second repeat until a tip turns the scent off.
12. Caps Lock never changes what a letter does.
13. Unless the terminal is too small, one letter never quits a season that's under way.
14. On any terminal, I can see each leaf that's drawn, and whether it's too high.

## Other rules that a player would notice

### Keys
- Left or Right also takes a way that starts up or down, if it leads to that side and none goes
  straight there.
- Ctrl-H counts as Backspace, since some terminals send it for that key.
- Keys that do the same thing can be repeats of each other, such as W just after w or Up, or u just
  after Backspace. A direction key between two take-backs makes the second a press.
- A direction key or a take-back can be a repeat of one that came while the game stood still.
- A press can be a first repeat even if a take-back came between it and the direction key before it, or
  if the game stands still for the repeat that follows.
- A take-back on the way back sends the scout straight for the earlier place, without a visit to the
  one that it was going to. A turn typed on the way back waits until it arrives. A tip that it goes back
  to turns the scent off.
- A hold of Space that has run into a tip lays no more scent, even if a new day begins. A new hold
  does, even if it began while the game stood still.

### The tree and its ants
- Laying a trail again makes it fresh, and no stronger than that.
- The tree has two branches for each 28 leaves or part of that, up to 14 branches, so it shrinks after
  a bad day. It always grows in the same shape, and only the spread of its leaves is random.

### Giraffes
- A branch is within reach if it's low enough for that day's giraffe, which walks anywhere. Of two
  that tempt it equally, it takes the one that grew first.
- If every branch has hurt it, it still goes for the most tempting. It gives up only when it comes to
  choose.
- Two giraffes that bolt at the same moment make one stampede. One that bolts just as the other
  chooses again makes none.
- When both choose at once, the leader can't have the branch that the companion is still at. A branch
  that one bolts from is free to the other at that same moment.
- A giraffe that waits stands where it is, which can be off the screen.
- Two that stand at the tree edge apart, though one that's walking can pass in front of the other.

### The screen
- The `?` goes by what the giraffe remembers now, so it can move as stings are forgotten. The giraffe
  may choose the branch that it's eating again, though the `?` is never there. Nor does the `?` allow
  for what the other giraffe will take next.
- The advice is about the giraffe that's sniffing, or else one that's been ambushed, is feeding, has
  flinched, is walking to a branch or is away, in that order. Of two that are doing the same, it's
  about the one with more ants on it, or else the leader.
- A thorn with ants in it, and a crowd of three or more, has its count beside it. A count never covers
  the wood, a leaf, a mark or another count, so a crowd between two forks can go without one while
  there's no room.
- A terminal that's too small hides the question about quitting until it's enlarged, and y and Enter
  don't answer it meanwhile.
