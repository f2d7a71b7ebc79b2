# Reviews

## 2027-01-07, at 26b1ca9
No bug was found.

### For the owner to decide
**`why N` has nothing for the round that's being played.** This is the open question in NOTES.md.
With `--seed 7`, type `why 1` at the first prompt, when two steps have been played. It says "Round 1
has no account yet.", just as for a round that hasn't begun. The ticket asks for "each step that has
been played in it", and keeps that message for rounds that haven't begun. So a player who wants to
read this round's steps again has to scroll back. But the full account gives the deal, so it would
show them their hat. Should the message stay, or should `why 1` list just the public steps?

### What was tried
- 6,000 whole games of random moves, refused swaps, hints and `why`, in both cases and with stray
  spaces and CR LF. A separate model, written for this review, predicted each line from the deal:
  boards, rivals' moves, hints, accounts, scores and verdicts. It took from the program only the
  rules text, the deal, and whether a rival held back its swap in the first lap. Every line matched,
  including reasons that cite five steps, four-way ties and some 45,000 accounts read by number.
- The README's examples, and the cases in ticket.jsonl and turns.jsonl, all match. Those in
  examples.jsonl are from before the ticket, and differ only by its new line in the rules.
- Odd lines and seeds: `why` and `swap` with numbers that are signed, huge or out of range,
  `swap me you`, a NUL, an arrow key, a byte-order mark, and seeds at and past both limits.
- Input that ends in mid-line, on a turn or after the verdict, input that can't be read, and the
  game's own output as its input. Prompts arrive in time on a terminal and through a pipe.
- A `why` line of 100 MB, 50,000 hints and 50,000 accounts each took about 2 seconds or less.
- Deals come up as often as drawing from the box would give, over 8,000 seeds for each round and
  200,000 more for round 5.

## 2027-01-07, at d5c79af
No bug was found. The review above played random games, so this one played every round there is.

### For the owner to decide
Nothing new. The question above, about `why N` for the round that's being played, still stands. No
case in ticket.jsonl or turns.jsonl asks for that round, so they don't settle it.

### What was tried
- All 214,266 ways that a round can go, through the built program: each of the 265 deals, each
  choice of which rivals are willing to swap in the first lap, and each sequence of your moves. Each
  of your turns also took a hint, and tried every swap that has to be refused. Each account was read
  by number as its round ended, and again after the verdict. Nothing crashed, and no line was wider
  than 80 columns.
- A new model predicted each board, step, hint, refusal and account of those rounds, and checked the
  scores and verdicts. In it a player knows only what was said and the series of sights they've had,
  so it also checks the game's idea of a hat that's been "seen". It took the wording and the rule
  for a rival's choice of swap from the code. Every line matched, and the comparison did fail when
  the model was made to forget. No hint rounds a chance to 0% or 100% unless it's exactly that.
- A rival rates a swap by counting arrangements, though some are likelier than others. In each of
  the 10,895 positions where a rival could swap, its choice is also the best by a hint's odds.
- Whether one round gives away another. Over the million seeds that a new game can get, no deal or
  willingness to swap was related to any other in its game, and no deal to those of the next seed.
  2,000 new games got 1,998 different seeds, as chance would give.
- On a terminal: a resize and a stop in mid-line, erased typing, Ctrl-C, Ctrl-D, a hang-up, and 200
  lines pasted while it's non-blocking. A full or closed output ends the game with an error.
- Near misses such as `why 01`, `why2`, `swap 2,4`, `swap basil 2` for one seat, tabs, no-break
  spaces and wide digits, and odd options such as `--seed=7`, two seeds and a bare number.
