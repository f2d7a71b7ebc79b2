# Notes

## Rules that must always hold
1. A computer player names its hat on its turn exactly when every arrangement consistent with its
   knowledge agrees. So it's never wrong, and you can trust its silence.
2. The real arrangement is never ruled out, even if you bluff or guess wrong.
3. Swaps never change how many hats of each color there are.
4. Nobody peeks: a player knows only the hats that have been ahead of them, and what happened in
   public. The screen shows you no more than that until the round is over. So two deals that look
   the same to you so far get the same hint, and the round that's being played has no account.
5. The account of a round tells the truth about who knew what. Whenever it's read, it reads as it
   did when that round ended, with the same players, seats and hints.
6. Every reason is true as it's written, and cites just the steps that it rests on. "Not blue, or …"
   has to rule out each deal from the supply that, after the swaps so far, fits the mover's "seen"
   line and puts blue on the mover. For each of those, it cites the first step at which a rival
   would have been certain and wasn't, or couldn't have been and was. Each step is cited once,
   earliest first, on a line of its own. So a reason never cites a move of yours, and may cite one
   rival twice.
7. A hint is true and complete: it names one color exactly when what you know settles it, and never
   leaves out your real one.
8. Asking changes no deal and nobody's move. A hint changes only your points, and reading an account
   changes nothing.

## Other rules that a player would notice
- Everyone hears which two seats trade, and nobody sees the hats move.
- A rival names its hat only on its own turn, even if it becomes certain with no turn left.
- Rivals read nothing into your choice of move, since you may bluff. They learn only the color of
  your hat when you name it.
- A rival who passes or swaps is known not to be certain. Which swap it picks depends only on public
  knowledge and chance, so it's no further clue.
- A rival picks the swap that most helps it and hinders the others, if any does. In the first lap it
  often holds back: Basil is the quickest to swap, and Ada the slowest.
- A hat that's been held up stays on its head, and can't be swapped. A player who never names their
  hat scores 0, less the cost of any hint.
- The board remembers for you. A hat that you saw before it moved onto or behind you is marked `seen`.
- `hint`, on your turn, gives the account's "seen" row and reasons for that turn. Then it gives
  your color, or else the chance of each one that's possible, in the order red, blue, green.
- A chance is taken over the deals that fit all that you know, and each counts once for every way of
  drawing it from the box. It's rounded to a whole percent, halves up, whatever the total then is.
- A hint's table has a row for `pass`, and then one for each swap that you may order, by seats. It
  has a column for each player, you included, who hasn't named their hat and has a turn to come
  after this one. It's left out if you can't swap, or if there's no such player.
- A cell is the chance that the player is certain straight after that move, before anyone else
  moves. That includes what they'd learn from a hat that the swap brings into their sight.
- The first hint in a round costs 1 point, whether or not you name your hat, and later ones are
  free. It counts in the score table and the verdict, but not in a step's own "+5" or "-5".
- A hint isn't a step, doesn't use your turn or your swap, and isn't heard by rivals. Between rounds
  it isn't understood. The account has one line at each step before which you took any.
- `why` and a round's number, at any prompt, prints the account of a round that's over, under a
  heading that gives the round and its supply. The same prompt follows, with no new board. A round
  that hasn't begun, or is being played, "has no account yet", and gets no list of public steps.
- `why` followed by anything else, or alone on your turn, is told to give one round from 1 to 5.
  Alone after a round, it prints that round's account under a heading with no number.
- After each round, the back player walks to the front. You stand in seats 3, 2, 1, 5 and 4.
- The supplies, as red, blue and green, are 3-3-0, 4-3-0, 4-2-1, 3-2-1 and 2-2-2, in that order.
- The highest total wins, and a tie stands. The score table puts the highest total first, and lists
  players who are level as they stood in the first round.
- A line that isn't understood, a refused swap or a color that isn't in the supply costs nothing,
  and you're asked again. Case doesn't matter, `name red` is the same as `red`, and `?` as `help`.
- Between rounds only a blank line goes on. The end of the input is the same as `quit`, which exits
  with 0. Nothing is saved.
- A seed deals the same hats however you play. The first line printed gives the seed. This is a game
  for one, so replay matters more than cheating.
