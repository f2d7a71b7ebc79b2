# Whose Hat Is Mine

A game of deduction for the terminal. You and four computer players stand in a line, in hats drawn
from a known supply, and each sees only the hats ahead. Your rivals name their hats on the first
turn that they're certain, so even their silence tells you something.

    stet build
    tmp/main             # a new game
    tmp/main --seed 7    # the same deals every time

## How to play
A game has five rounds, so you stand in every seat once. A round has three laps, in which turns go
from the back of the line (seat 1) to the front (seat 5).

| Type | To |
|-|-|
| `red`, `blue` or `green` | Name your hat and show it to all. Right scores 5, 3 or 2, by the lap. Wrong loses 5. |
| `pass` | Wait, and listen. |
| `swap 2 4` or `swap me dev` | Have two unnamed hats trade heads, once a round. All hear which two, but nobody sees them move. |
| `hint` | See what you can deduce, and what each swap may do. It costs 1 point a round, but not your turn. |
| `why` | After a round, read who knew what at each step. |
| `why 2` | At any prompt, read that account for round 2, or any other round that's over. It's free. |
| `help`, `quit` | Read the rules, or stop. |

Swap with someone ahead, and you get a hat that you've seen, while they may lose a deduction. But it
takes your turn, and someone behind you can do the same to you.

With seed 7, type `red` and then `why`. The account includes:

       2. Basil names blue. Right! +5
          Basil had seen: ? [?] red blue red
          Not red, or Ada would have been certain at step 1.
          So it had to be blue.
          For an onlooker, that left 6 of 12 arrangements.
          Now certain: you.

A reason gives every step that it rests on, so you can check it on paper. With seed 2, pass three
times and type `why`:

       9. Dev names red. Right! +3
          Dev had seen: ? red ? blue [?]
          Not blue, or Ada would have been certain at step 1,
            or Cleo would have been certain at step 4.
          So it had to be red.

You can come back to an account later, by its round's number. The round that you're playing has none
yet, since it would show you your hat.

If you're stuck, ask for a hint. With seed 4, pass twice and type `hint`:

    --- Hint (-1) ---
    You have seen: red red [?] blue blue
    It could be red (50%) or blue (50%).
    Chance of being certain straight after your move:
      Move      Cleo
      pass      100%
      swap 3 4    0%

So Cleo is certain, and swapping with her would spoil that. The table has a column for each player
with a turn to come. A chance is taken over the deals that fit all that you know, and each counts
once for every way of drawing it from the box.

## What's proved
These hold for every supply, deal and sequence of moves. They're about what the game works out.
That it reads your lines rightly, and prints the right words and numbers, is only tested.

An arrangement of hats is *open* if nothing that has happened in public rules it out. Two deals
*look the same to you* if the round has gone the same way in public, and they match at every hat
that you've seen. src/history.stet defines the proofs' terms, separately from the code that plays.

**Knowledge**
- A player has seen just the hats that have been ahead of them, and any that were held up.
- An arrangement is open exactly when it comes from the supply, has each hat that was held up, and
  would have made each rival certain on just the turns when it named its hat.
- A rival names a color on its turn exactly when every open arrangement that matches the hats it has
  seen gives it that color. It's never wrong.
- The real arrangement is never ruled out, whatever you do.

**Moves**
- A deal comes from the supply, and hats move only as the swaps say. Swaps never change how many
  hats of each color there are.
- Turns go from back to front for three laps, and nobody misses one until they've named their hat.
  The rivals' moves always come to an end, at your turn or at the end of the round.
- Nobody swaps twice in a round, or moves a hat that's been held up. Your move is refused only for
  that, or for a color that isn't in the supply, and then nothing changes. Otherwise it's played.

**Nobody peeks**
- A rival who isn't certain chooses its move from just what's public and its *haste*, which is a
  random draw of whether it's willing to swap in the first lap. That this draw has nothing to do
  with the deal is only tested.
- Deals that look the same to you get the same board, prompt, news of each move and hint, word for
  word. That nothing else on the screen gives a hat away is only tested.
- The game's list of open arrangements depends only on what's public, so not even its order can
  point a rival to the real one.
- The deal and the final row, which the account and the end of a round show, are never fetched
  before the round is over.

**Reasons, in the account and in a hint**
- A reason such as "Not blue, or …" has to rule out each deal that fits the "seen" line above it and
  would put blue on that player. In each of those deals, an earlier step would have gone otherwise:
  a rival would have been certain and wasn't, or couldn't have been and was. The reason cites the
  first such step for each deal, and no others. It cites each once, earliest first.
- "Every blue hat was accounted for" is given only when there's no such deal.
- That a reason is given for each color that needs one is only tested. So is the account's "had
  seen" line, which its reasons start from.

**Hints**
- A hint's "seen" line has just the hats that you've seen or that were held up.
- A hint lists just the colors that you have in the open arrangements that match that line. Your
  real color is among them, and it's the only one exactly when you can be certain. The percentages
  and the table of moves are only tested.
- Paying for a hint takes 1 from your points for the round the first time, and nothing after that.
  It changes no hat, turn or knowledge, and the next round's deal and haste don't depend on anyone's
  points. That each hint is paid for, and that your total includes the cost, is only tested.

**Accounts by number**
- A round has an account as soon as it's over, and none before that.
- An earlier round's account reads as it did when that round ended. What's proved is that playing or
  starting a later round leaves it just as it ended, with its deal, steps and hints, and that its
  account is written from that and its number alone. That `why 2` then prints what `why` did, with
  the same players and seats, is only tested.

## What's only tested
Two checkers do much of this. The *referee* reads whole games as a player would, with the lines that
were typed. The *model* is a second, slow way of working out who knows what.

- That haste has nothing to do with the deal, by counting over many seeds. A test also plays every
  deal of a round side by side, and finds that the rivals give away nothing but who was certain.
- That the program prints nothing else during play, and that what it prints is right. The referee
  checks each board, step, final row, score table and verdict.
- That the move that's played or refused is the one you typed, by the referee.
- That the account tells the truth. Each of its sentences about who knew what is compared with the
  model, on rounds of random moves. Another test reads the printed reasons, and plays the round
  again with each deal that they rule out.
- A hint's percentages, table and wording, against the model. Its "seen" line and reasons are
  compared with the account's.
- That each hint is paid for and noted in the account, by the referee. Another test plays games with
  and without hints, and finds the same deals and moves.
- That `why 2` prints what `why` did, and that reading an account changes no deal, move or score. A
  test asks at every prompt of whole games, and compares all that's printed with the same games
  without.
- That a rival picks its best swap, against the model.
- Points, the seats and supplies of each round, seeds, commands and the wording on the screen.

It isn't proved that the program never crashes. That a move is made or a hint taken in its turn, and
that a round is over before the next begins, are checked as the game runs.
