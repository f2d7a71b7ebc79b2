# Reviews

## 2027-01-07, at 26b1ca9
No bug was found.

### For the owner to decide
**`why N` has nothing for the round that's being played.** This is the open question in NOTES.md.
With `--seed 7`, type `why 1` at the first prompt, when two steps have been played. It says "Round 1
has no account yet.", just as for a round that hasn't begun. The ticket asks for "each step that has
been played in it", and keeps that message for rounds that haven't begun. So a player who wants to
read this round's steps again has to scroll back. But the full account gives the deal, so it would
show them their hat. Should the message stay, or should `why 1` list just the public steps?

### What was tried
- 6,000 whole games of random moves, refused swaps, hints and `why`, in both cases and with stray
  spaces and CR LF. A separate model, written for this review, predicted each line from the deal:
  boards, rivals' moves, hints, accounts, scores and verdicts. It took from the program only the
  rules text, the deal, and whether a rival held back its swap in the first lap. Every line matched,
  including reasons that cite five steps, four-way ties and some 45,000 accounts read by number.
- The README's examples, and the cases in ticket.jsonl and turns.jsonl, all match. Those in
  examples.jsonl are from before the ticket, and differ only by its new line in the rules.
- Odd lines and seeds: `why` and `swap` with numbers that are signed, huge or out of range,
  `swap me you`, a NUL, an arrow key, a byte-order mark, and seeds at and past both limits.
- Input that ends in mid-line, on a turn or after the verdict, input that can't be read, and the
  game's own output as its input. Prompts arrive in time on a terminal and through a pipe.
- A `why` line of 100 MB, 50,000 hints and 50,000 accounts each took about 2 seconds or less.
- Deals come up as often as drawing from the box would give, over 8,000 seeds for each round and
  200,000 more for round 5.
