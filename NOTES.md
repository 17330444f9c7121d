# Notes

## Open questions
None.

## Rules that must always hold
In a dry season, what these say of the giraffe holds for each of the two.

1. No ant is ever lost or made up. Each is in a thorn, on a branch or on just one giraffe, and stings
   only that one.
2. At a fork, ants go by the scent that's really there: never down an unscented way while a trail
   leads on, and more of them down the stronger trail.
3. The giraffe goes for the branch that tempts it most, by its leaves and the stings it remembers,
   and never for one that's bare, out of its reach or taken by the other giraffe.
4. A leaf only goes when the giraffe eats it.
5. Tomorrow's tree grows from the leaves I saved, and saving more never gives me a smaller one.
6. Chasing means calling ants from their thorns once the giraffe is at the branch, and it always comes
   too late to stop that meal. An ambush pays.
7. A route typed ahead, with its keys at least a tenth of a second apart, ends where it would if I
   waited at every fork. That goes for one with take-backs in it too.
8. However long I hold a key, its stream of repeats never piles up turns, or ways back.
9. Guards on a branch make the giraffe flinch and choose again, and a branch that's still the most
   tempting gets a second bite. At an unguarded one it settles in to feed, and a column that arrives in
   mid-meal makes it bolt.
10. A season is five days. It ends early if the tree is stripped.
11. While I hold Space, my trail has no gap from its second repeat until a tip turns the scent off.
12. Taps of Space that are a tenth of a second or more apart each turn the scent on or off.
13. Caps Lock never changes what a letter does.
14. No branch is ever taken by both giraffes at once, and neither waits while there's a free one that
    it could eat.
15. An ordinary season plays exactly as it did before there were dry ones.
16. The scout never jumps, and never leaves the wood.
17. A game in which I never take back a turn plays exactly as it did before I could.
18. Unless the terminal is too small, one letter never quits a season that's under way.
19. Keys that reach the game a tenth of a second apart each count, and a held key never piles up turns,
    however slow the screen is.
20. On any terminal, I can see each leaf that's drawn, and whether it's too high.

Rules 15 and 17 give way only to the rules in README.md for q, for a take-back after a hold, and
for a quick Space after a direction key.

## Other rules that a player would notice
- A day lasts 70 seconds. It ends early once every giraffe has given up, which each does only when it
  comes to choose and has no leaf within its reach.
- The scout runs five times as fast as the column. Its scent turns itself off at a tip.
- Left or Right also takes a way that starts up or down, if it leads to that side and none goes
  straight there.
- A direction is the same on arrows, WASD and HJKL, in either case, so W just after w or Up can be a
  repeat.
- A direction key adds no turn while the game stands still, but the next one can be a repeat of it.
- Backspace or u takes back the last turn, as far as dawn. The scout runs back to where it took that
  turn and stands there, and nothing else is undone. A tip that it goes back to turns the scent off.
- Ctrl-H counts as Backspace, since some terminals send it for that key.
- A turn that's still waiting is taken back by dropping it, so the scout never sets off on it. One
  that leads nowhere doesn't count, whether it's been skipped yet or not.
- A take-back passes over every waiting turn from repeats that comes after the turn it takes back. A
  press can be a first repeat even if a take-back came between it and the direction key before it, or if
  the game stands still for the repeat that follows.
- A take-back on the way back sends the scout straight for the earlier place, without a visit to the
  one that it was going to. A turn typed on the way back waits until it arrives.
- A repeat of Backspace or u does nothing while the scout is on its way back, so a hold goes back one
  run at a time. Either key can be a repeat of the other, or of one pressed while the game stood still.
- A direction key between two take-backs makes the second a press, and so does a take-back between two
  direction keys.
- A hold of Space that has run into a tip lays no more scent, even if the scout runs on or a new day
  begins. A new hold does, even if it began while the game stood still.
- A trail lasts 24 seconds. Laying it again makes it fresh, and no stronger than that.
- A thorn lets its ants out one at a time. With no scent, an ant walks back to its own thorn.
- A branch is within reach if it's low enough for that day's giraffe, which walks anywhere. Of two
  that tempt it equally, it takes the one that grew first.
- The `!` stays up from when a giraffe sets off until its bite.
- The `?` goes by what the giraffe remembers now, so it can move as stings are forgotten. It's never
  on the branch that's being eaten, though the giraffe may choose that one again. Nor is it on one
  that the other giraffe has taken, but it doesn't allow for what the other will take next.
- A feeding giraffe's whole body is on the screen. Two that stand at the tree edge apart, though one
  that's walking can pass in front of the other.
- Any ant that reaches the tip during a meal climbs on and stings once, wherever it came from. When the
  giraffe leaves the branch, those ants land at the foot of the trunk.
- Stings in the middle of a meal that are too few for an ambush still stop the chewing, if they'd
  have been enough to guard the branch.
- The giraffe forgets one sting at each branch every five seconds. If every branch has hurt it, it
  still goes for the most tempting.
- After an ambush it stays away for 13 seconds, and then has to walk back.
- Two giraffes that run off at the same moment make one stampede. One that runs off just as the other
  chooses again makes none.
- When both choose at once, the leader can't have the branch that the companion is still at. A branch
  that one runs off from is free to the other at that same moment.
- A giraffe that waits stands where it is, which can be off the screen.
- The advice is about the giraffe that's sniffing, or else one that's been ambushed, is feeding, has
  flinched, is walking to a branch or is away, in that order. Of two that are doing the same, it's
  about the one with more ants on it, or else the leader.
- The tree has two branches for each 28 leaves or part of that, up to 14 branches, so it shrinks after
  a bad day. It always grows in the same shape, and only the spread of its leaves is random.
- A thorn with ants in it, and a crowd of three or more, has its count beside it. A count never covers
  the wood, a leaf, a mark or another count, so a crowd between two forks can go without one while
  there's no room.
- The game keeps time on a slow or stalled terminal, and skips the frames that there's no time to send.
- The game stands still while the terminal is too small. Nothing is saved between runs.
- A terminal that's too small hides the question about quitting until it's enlarged, and y and Enter
  don't answer it meanwhile.
