# Notes

## Open questions
- **How does an unguarded branch set up an ambush?** The spec doesn't say. Here, guards on a branch
  only make the giraffe flinch and try another. At an unguarded one it settles in to feed, and a
  column that arrives then sends it bolting.
- **How does the game end?** The spec has days, but no last one. Here, a season is five days, and it
  ends early if the tree is stripped.

## Rules that must always hold
1. No ant is ever lost or made up. Each is in a thorn, on a branch or on the giraffe.
2. At a fork, ants go by the scent that's really there: never down an unscented way while a trail
   leads on, and more of them down the stronger trail.
3. The giraffe goes for the branch that tempts it most, by its leaves and the stings it remembers,
   and never for one that's bare or out of its reach.
4. A leaf only goes when the giraffe eats it.
5. Tomorrow's tree grows from the leaves I saved, and saving more never gives me a smaller one.
6. Chasing the giraffe's mouth comes too late, and an ambush pays.
