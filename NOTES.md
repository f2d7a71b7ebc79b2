# Notes

## Rules that must always hold
1. A computer player names its hat on its turn exactly when every arrangement consistent with its
   knowledge agrees. So it's never wrong, and you can trust its silence.
2. The real arrangement is never ruled out, even if you bluff or guess wrong.
3. Swaps never change how many hats of each color there are.
4. Nobody peeks: a player knows only the hats that have been ahead of them, and what happened in
   public. The screen shows you no more than that until the round is over. So two deals that look
   the same to you so far get the same hint, and the round that's being played has no account.
5. The account of a round tells the truth about who knew what. Whenever it's read, it reads as it
   did when that round ended, with the same players, seats and hints.
6. Every reason is true as it's written, and cites just the steps that it rests on. "Not blue, or …"
   has to rule out each deal from the supply that, after the swaps so far, fits the mover's "seen"
   line and puts blue on the mover. For each of those, it cites the first step at which a rival
   would have been certain and wasn't, or couldn't have been and was. Each step is cited once,
   earliest first, on a line of its own. So a reason never cites a move of yours, and may cite one
   rival twice.
7. A hint is true and complete: it names one color exactly when what you know settles it, and never
   leaves out your real one.
8. Asking changes no deal and nobody's move. A hint changes only your points, and reading an account
   changes nothing.

## Other rules that a player would notice
**Rivals**
- A rival names its hat only on its own turn, even if it becomes certain with no turn left.
- Rivals read nothing into any move of yours, since you may bluff. When you name your hat, they
  learn only its color.
- A rival picks the swap that most helps it and hinders the others, if any does. In the first lap it
  often holds back: Basil is the quickest to swap, and Ada the slowest.

**Rounds and scores**
- The supplies, as red, blue and green, are 3-3-0, 4-3-0, 4-2-1, 3-2-1 and 2-2-2, in that order.
- The board marks a hat `seen` if you saw it before it moved onto or behind you.
- The score table puts the highest total first, and lists players who are level as they stood in the
  first round. A tie for the win stands.

**Hints**
- A hint gives the account's "seen" row and reasons for that turn. Then it gives your color, or else
  the chance of each one that's possible, in the order red, blue, green.
- A chance is taken over the deals that fit all that you know, and each counts once for every way of
  drawing it from the box. It's rounded to a whole percent, halves up, whatever the total then is.
- A hint's table has a row for `pass`, and then one for each swap that you may order, by seats. It
  has a column for each player, you included, who hasn't named their hat and has a turn to come
  after this one. It's left out if you can't swap, or if there's no such player. A cell counts what
  the player would learn from a hat that the swap brings into their sight, but no later move.
- A hint costs its point even if you never name your hat, which otherwise scores 0.
- The account has one line at each step before which you took any hints, and the first has the cost.

**Accounts by number**
- The heading gives the round and its supply. The same prompt follows, with no new board.
- A round that hasn't begun, or is being played, "has no account yet", and gets no list of public
  steps.
- `why` followed by anything but one round from 1 to 5, or alone on your turn, is told to give one.

**Typing**
- A line that isn't understood or a move that's refused costs nothing, and you're asked again. Case
  doesn't matter, `name red` is the same as `red`, and `?` as `help`.
- Between rounds only a blank line goes on, and `hint` isn't understood.
- The end of the input is the same as `quit`, which exits with 0. Nothing is saved.
