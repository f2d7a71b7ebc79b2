# Whose Hat Is Mine

This is a game of deduction for the terminal, for anyone who likes logic puzzles. You and four
computer rivals stand in a line, in hats drawn from a known supply, and each of you sees only the
hats ahead. You score by working out the color of your own hat, and you can swap hats around to
spoil the others' deductions. After each round, the game can tell you who knew what, step by step.

## How to play
Build the game and start it from this folder. The seed makes it deal the same hats as in the example
below, however you play. Leave `--seed 7` out to get a new game.

    stet build
    tmp/main --seed 7

The four blocks that follow show all that this prints. You type the four lines that are marked with
`>`, without the mark. The game begins with its seed and its rules.

```text
WHOSE HAT IS MINE  (seed 7)

Five people stand in a line, in hats drawn from a known supply. Each sees only
the hats ahead. Turns go from the back to the front, for 3 laps. On yours:

  red, blue, green   Name your hat, and hold it up for all to see. If you're
                     right you score 5, 3 or 2, by the lap. If not, you
                     lose 5. Either way, you're done for the round.
  pass               Wait, and listen.
  swap 2 4           Once a round, order two unnamed hats to trade heads. One
                     may be yours. All hear the order, but nobody sees the hats
                     move. Names work too: swap me dev.
  hint               See what you can deduce, and what each swap may do. It
                     costs 1 point a round, but not your turn.
  why 2              Read who knew what in round 2. It's free, at any prompt.
  help, quit         Read this again, or stop.

Your rivals never guess and never forget. Each names their hat on the first turn
that they're certain, so their silence is a clue. Yours tells them nothing.
```

The board shows the line from back to front, with a `?` for each hat that you don't know by sight.
Here you stand in seat 3, so Ada and Basil move before you. You're stuck, and ask for a hint.

```text
=== Round 1 of 5 ===

  Supply  3 red and 3 blue, of which 1 hat stays in the box
  Seat    1 (back)    2           3           4           5 (front)
  Player  Ada         Basil       You         Cleo        Dev
  Hat     ?           ?           ?           blue        red
          has a swap  has a swap  has a swap  has a swap  has a swap

Lap 1 of 3, for 5 points
   1. Ada isn't certain, and passes.
   2. Basil names blue. Right! +5

  Supply  3 red and 3 blue, of which 1 hat stays in the box
  Seat    1 (back)    2           3           4           5 (front)
  Player  Ada         Basil       You         Cleo        Dev
  Hat     ?           blue        ?           blue        red
          has a swap  named       has a swap  has a swap  has a swap

Your turn: red, blue, swap SEAT SEAT or pass?
> hint
```

If your hat were blue, Ada would have seen all three blue hats, and would have known that hers was
red. She passed, so yours is red. The hint says the same, and its table shows who would be certain
of their hat after each move. You name your hat, and when the round is over you ask for its account.

```text
--- Hint (-1) ---
You have seen: ? blue [?] blue red
Not blue, or Ada would have been certain at step 1.
So it has to be red.
Chance of being certain straight after your move:
  Move       Ada   You  Cleo  Dev
  pass        0%  100%    0%   0%
  swap 1 3  100%    0%    0%   0%
  swap 1 4  100%  100%    0%   0%
  swap 1 5  100%  100%    0%   0%
  swap 3 4    0%  100%    0%   0%
  swap 3 5    0%  100%  100%   0%
  swap 4 5    0%  100%  100%   0%

Your turn: red, blue, swap SEAT SEAT or pass?
> red
   3. You name red. Right! +5
   4. Cleo names blue. Right! +5
   5. Dev names red. Right! +5
Lap 2 of 3, for 3 points
   6. Ada isn't certain, and passes.
Lap 3 of 3, for 2 points
   7. Ada isn't certain, and passes.

The round is over. From back to front, the hats are: red blue red blue red.

  Score  Round  Total
  Basil      5      5
  Cleo       5      5
  Dev        5      5
  You        4      4
  Ada        0      0

Type why to see who knew what, or press Enter for the next round.
> why
```

The account gives the reasons for each deduction, so that you can check them on paper. An onlooker
is someone who hears every move, but sees only the hats that are held up.

```text
--- Who knew what ---
Rows run from back to front, and [ ] marks the mover's own hat.
The deal was: red blue red blue red.
The supply allowed 20 arrangements.

   1. Ada isn't certain, and passes.
      Ada had seen: [?] blue red blue red
      It could have been red or blue.
      For an onlooker, that left 12 of 20 arrangements.
      Now certain: Basil.

   2. Basil names blue. Right! +5
      Basil had seen: ? [?] red blue red
      Not red, or Ada would have been certain at step 1.
      So it had to be blue.
      For an onlooker, that left 6 of 12 arrangements.
      Now certain: you.

   3. You name red. Right! +5
      You took a hint. -1
      You had seen: ? blue [?] blue red
      Not blue, or Ada would have been certain at step 1.
      So it had to be red.
      For an onlooker, that left 4 of 6 arrangements.
      Now certain: Cleo.

   4. Cleo names blue. Right! +5
      Cleo had seen: ? blue red [?] red
      Not red, or Ada would have been certain at step 1.
      So it had to be blue.
      For an onlooker, that left 2 of 4 arrangements.
      Now certain: Dev.

   5. Dev names red. Right! +5
      Dev had seen: ? blue red blue [?]
      Not blue, or Ada would have been certain at step 1.
      So it had to be red.

   6. Ada isn't certain, and passes.
      Ada had seen: [?] blue red blue red
      It could have been red or blue.

   7. Ada isn't certain, and passes.
      Ada had seen: [?] blue red blue red
      It could have been red or blue.

Type why to see who knew what, or press Enter for the next round.
> quit

You leave the game unfinished. Goodbye!
```

Press Enter in place of `quit` to go on. A game has five rounds, and after each one the player at
the back walks to the front, so you stand in every seat once. The highest total wins.

If you can't deduce your hat, try swapping with someone ahead. You get a hat that you've seen, and
they may lose a deduction. But a swap takes your turn, and someone behind can do the same to you.

## What is proved
`stet prove` proves these rules for every supply, deal and sequence of moves. They are about what
the game works out, and not about how it reads your lines or words its answers, unless they say so.
An arrangement of hats is *open* if nothing that has happened in public rules it out.
src/history.stet defines such terms, apart from the code that plays.

**Knowledge**
- The game counts a hat as seen by a player exactly when it has been ahead of them.
- An arrangement is open exactly when it comes from the supply, has each hat that was held up, and
  would have made each rival certain on just the turns when it named its hat. The real one is always
  open, whatever you do.
- A rival names a color on its turn exactly when every open arrangement that matches the hats it has
  seen gives it that color. It is never wrong.

**Moves**
- A deal comes from the supply, and hats move only as the swaps say. Swaps never change how many
  hats of each color there are.
- Turns go from back to front for three laps, and nobody misses one until they've named their hat.
  The rivals never go on moving forever.
- Nobody swaps twice in a round, or moves a hat that's been held up. Your move is refused only for
  that, or for a color that isn't in the supply, and then nothing changes. Otherwise it is played.

**Secrets**
- A rival who isn't certain chooses its move from just what's public and its *haste*, which says
  whether it is willing to swap in the first lap. Even the order in which the open arrangements are
  listed depends only on what's public.
- If two deals have gone the same way in public, and match at every hat that you've seen, you get
  the same board, prompt, news of each move and hint, word for word.
- A round doesn't hand over its deal, or any later row of hats in full, until it is over.

**Reasons and hints**
- A reason such as "Not blue, or …" considers each deal that fits the "seen" line above it and puts
  blue on that player. In each of them, a rival's certainty would have differed at an earlier step.
  The reason cites the first such step for each deal, once and in order, and cites no others.
  "Every blue hat was accounted for" is given only when there is no such deal.
- A hint's "seen" line has just the hats that you've seen or that were held up.
- A hint lists just the colors that you have in the open arrangements that match that line. Your
  real color is among them, and it is the only one exactly when you can be certain.
- Paying for a hint takes 1 from your points for the round the first time, and nothing after that.
  It changes no hat, turn or knowledge. The next round's deal and haste depend only on the seed and
  that round's number.

**Accounts**
- A round has an account as soon as it is over, and none before that.
- Playing or starting a later round leaves an earlier one just as it ended. Its account is written
  from just that round, its number and whether you asked for it by number.

## What is only tested
`stet test --scripts` runs the tests. A *referee* reads whole games as a player would, and a *model*
works out who knows what in a second, slow way.

- The referee checks that the move that's played or refused is the one you typed. It checks each
  board, step, final row, score table and verdict, and that nothing else is printed during play. It
  also checks that each hint is paid for, counted in your total and noted in the account.
- The model checks each sentence of an account about who knew what, including its "had seen" lines,
  and that each color that needs a reason gets one. Another test reads the printed reasons, and
  plays the round again with each deal that they rule out.
- The model also checks a hint's percentages, table and wording, and that a rival picks its best
  swap.
- Counts over many seeds check that haste has nothing to do with the deal.
- Whole games are played with and without `hint` and `why 2`, to check that typing them changes no
  deal or move. They also check that `why 2` is free, and prints the account that `why` did.
- Examples check the points for each move, the seats and supplies of each round, seeds, commands and
  the rest of the wording. The game on this page is one of them.

It isn't proved that the program never crashes, and the proofs say nothing about a step that does.
That a move is made or a hint taken in its turn, and that a round is over before the next begins,
are checked as the game runs.
