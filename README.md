# Ants Against the Giraffe

A game for the terminal. Run a scent trail through a thorn tree, so that its ants arrive at the
branch that a giraffe is about to bite.
