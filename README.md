# Whose Hat Is Mine

A game of deduction for the terminal. You and four computer players stand in a line, in hats drawn
from a known supply, and each sees only the hats ahead. Your rivals name their hats on the first
turn that they're certain, so even their silence tells you something.

    stet build
    tmp/main             # a new game
    tmp/main --seed 7    # the same deals every time

## How to play
A game has five rounds, so you stand in every seat once. A round has three laps, in which turns go
from the back of the line (seat 1) to the front (seat 5).

| Type | To |
|-|-|
| `red`, `blue` or `green` | Name your hat and show it to all. Right scores 5, 3 or 2, by the lap. Wrong loses 5. |
| `pass` | Wait, and listen. |
| `swap 2 4` or `swap me dev` | Have two unnamed hats trade heads, once a round. All hear which two, but nobody sees them move. |
| `hint` | See what you can deduce, and what each swap may do. It costs 1 point a round, but not your turn. |
| `why` | After a round, read who knew what at each step. |
| `why 2` | At any prompt, read that account for round 2, or any other round that's over. It's free. |
| `help`, `quit` | Read the rules, or stop. |

Swap with someone ahead, and you get a hat that you've seen, while they may lose a deduction. But it
takes your turn, and someone behind you can do the same to you.

With seed 7, type `red` and then `why`. The account includes:

       2. Basil names blue. Right! +5
          Basil had seen: ? [?] red blue red
          Not red, or Ada would have been certain at step 1.
          So it had to be blue.
          For an onlooker, that left 6 of 12 arrangements.
          Now certain: you.

A reason gives every step that it rests on, so you can check it on paper. With seed 2, pass three
times and type `why`:

       9. Dev names red. Right! +3
          Dev had seen: ? red ? blue [?]
          Not blue, or Ada would have been certain at step 1,
            or Cleo would have been certain at step 4.
          So it had to be red.

You can come back to an account later, by its round's number. The round that you're playing has none
yet, since it would show you your hat.

If you're stuck, ask for a hint. With seed 4, pass twice and type `hint`:

    --- Hint (-1) ---
    You have seen: red red [?] blue blue
    It could be red (50%) or blue (50%).
    Chance of being certain straight after your move:
      Move      Cleo
      pass      100%
      swap 3 4    0%

So Cleo is certain, and swapping with her would spoil that. The table has a column for each player
with a turn to come. A chance is taken over the deals that fit all that you know, and each counts
once for every way of drawing it from the box.

## What's proved
These hold for every supply, deal and sequence of moves. src/history.stet defines their terms from
what has happened in the round, apart from the code that plays it.

**Knowledge**
- Apart from hats that were held up, a player has seen just those that have been ahead of them.
- The open arrangements are just those that come from the supply, have each hat that was held up,
  and would have made each computer player certain on just the turns when it named its hat.
- A computer player names a color on its turn exactly when every open arrangement that matches the
  hats it has seen gives it that color. It's never wrong.
- The real arrangement is never ruled out, whatever you do.

**Moves**
- A deal comes from the supply, and hats move only as the swaps say. Swaps never change how many
  hats of each color there are.
- Turns go from back to front for three laps, and nobody misses one until they've named their hat.
  The rivals' moves always come to an end, at your turn or at the end of the round.
- Nobody swaps twice in a round, or moves a hat that's been held up. Your move is refused only for
  that, or for a color that isn't in the supply, and then nothing changes. Otherwise it's played.

**Nobody peeks**
- Whether a rival who isn't certain swaps, and which hats, is decided by the moves so far, what
  everyone knows, and whether it's hasty in this round.
- The board, the prompt and the news of each move are the same, whatever the hats are that you
  haven't seen, so long as the round has gone the same way in public.
- The list of open arrangements, which the rivals and the screen can read, is fixed by what has
  happened in public. So neither its order nor a repeat in it can point to the real one.
- Nothing asks a round for its deal or its final row until it's over.

**Reasons, in the account and in a hint**
- Take each deal that fits what the mover had seen, and would give them the color that a reason
  rules out. Each fails at an earlier step: the first at which a rival would have been certain and
  wasn't, or couldn't have been and was. The steps that are found for the reason are all of those
  and no others, each once, earliest first.
- A color is found to be "accounted for" only when there's no such deal.

**Hints**
- A hint is the same, word for word, whatever the hats are that you haven't seen, so long as the
  round has gone the same way in public.
- The colors that are found for a hint are just those that some open arrangement that matches the
  hats you've seen gives you. Your real one is among them, and it's the only one exactly when you
  can be certain. The row that's found has just the hats that you've seen or that were held up.
- Paying for a hint takes 1 point from you the first time in a round, and none after that. It
  changes nothing else but the list of hints taken, which doesn't enter into the rules above for a
  rival's move. The next round's deal and haste don't depend on anyone's points.

**Accounts by number**
- A round has an account as soon as it's over, and none before that.
- A round that's over is kept just as it ended, with its deal, steps and hints, through the play of
  each later round and the start of the next. Its account is written from that and its number alone.

## What's only tested
- That haste has nothing to do with the deal, by counting over many seeds. The proof about rivals
  takes haste as given. A test also plays every deal of a round side by side, and finds that the
  rivals give away nothing but who was certain.
- That the program prints nothing else during play, and that what it prints is right. A referee
  reads whole games, and checks each board, step, final row, score table and verdict.
- That the move that's played or refused is the one you typed. The referee reads your lines too.
- That the account tells the truth. Each of its sentences about who knew what is compared with a
  slow model of knowledge, on rounds of random moves. That covers what the proof about reasons
  leaves out: the "had seen" line, which colors get a reason, and putting the steps into words.
  Another test reads the printed reasons, and plays the round again with each deal that they rule
  out.
- A hint's chances, its table's rows and columns, and putting it into words, against the same model.
  Its row and reasons are compared with the account's.
- That each hint is paid for and noted in the account, by the referee. Another test plays games with
  and without hints, and finds the same deals and moves.
- That `why 2` prints the lines that `why` did when round 2 ended, with the same players and seats,
  and that reading changes no deal, move or score. A test asks at every prompt of whole games, and
  compares all that's printed with the same games without.
- That a rival picks its best swap, against the same model.
- Points, the seats and supplies of each round, seeds, commands and the wording on the screen.

It isn't proved that the program never panics. That a move is made or a hint taken in its turn, and
that a round is over before the next begins, are checked at run time.
