# Whose Hat Is Mine

A game of deduction for the terminal. You and four computer players stand in a line, in hats drawn
from a known supply, and each sees only the hats ahead. Your rivals name their hats on the first
turn that they're certain, so even their silence tells you something.

    stet build
    tmp/main             # a new game
    tmp/main --seed 7    # the same deals every time

## How to play
A game has five rounds, so you stand in every seat once. A round has three laps, in which turns go
from the back of the line (seat 1) to the front (seat 5).

| Type | To |
|-|-|
| `red`, `blue` or `green` | Name your hat and show it to all. Right scores 5, 3 or 2, by the lap. Wrong loses 5. |
| `pass` | Wait, and listen. |
| `swap 2 4` or `swap me dev` | Have two unnamed hats trade heads, once a round. All hear which two, but nobody sees them move. |
| `why` | After a round, read who knew what at each step. |
| `help`, `quit` | Read the rules, or stop. |

Swap with someone ahead, and you get a hat that you've seen, while they may lose a deduction. But it
takes your turn, and someone behind you can do the same to you.

With seed 7, type `red` and then `why`. The account includes:

       2. Basil names blue. Right! +5
          Basil had seen: ? [?] red blue red
          Not red, or Ada would have been certain at step 1.
          So it had to be blue.
          For an onlooker, that left 6 of 12 arrangements.
          Now certain: you.

## What's proved
These hold for every supply, deal and sequence of moves:
- A computer player names a color on its turn exactly when every arrangement that's still open, and
  that matches the hats it has seen, gives it that color. It's never wrong.
- The real arrangement is never ruled out, whatever you do.
- Swaps never change how many hats of each color there are.
- The open arrangements start as exactly those that the supply allows.

## What's only tested
- That each move closes just the arrangements that it should, and that players have seen just the
  hats that they should. Each kind of update is proved by itself, but that a round makes the right
  ones is tested, against a slow model of knowledge on rounds of random moves.
- That the account tells the truth, against the same model.
- That the board hides what you haven't seen, and that a rival's choice of swap gives nothing away.
- Turn order, the limits on swaps, scores, commands and the wording on the screen.

That a deal comes from the supply, and that the hats are revealed only once the round is over, are
checked at run time.
