# Notes

## Open questions about the spec
- **What is "unseen" in a swap?** Here the order is spoken aloud, so everyone knows which two seats
  trade, but nobody sees a hat while it moves. The other reading, in which the seats are secret too,
  would leave a person almost nothing to reason from.
- **Is "as soon as they are certain" in turn or out of turn?** Here it's on the computer player's
  first turn at which it's certain. If it could call out at once, no swap could spoil its deduction.

## Rules that must always hold
1. A computer player names its hat only when every arrangement consistent with its knowledge agrees,
   so it's never wrong.
2. A computer player who is certain says so on its turn, so I can trust its silence.
3. The real arrangement is never ruled out, even if I bluff or guess wrong.
4. Swaps never change how many hats of each color there are.
5. Nobody peeks: a player knows only the hats that have been ahead of them, and what happened in
   public. The screen shows me no more than that until the round is over.
6. The account of a round tells the truth about who knew what.
