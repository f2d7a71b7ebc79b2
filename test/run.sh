#!/bin/sh
# Runs the built program, $PROGRAM, in an empty folder.
set -eu

"$PROGRAM" --help | grep -q -- --seed

# Whole games, with a player who tries everything in turn.
moves=$(printf 'hint\nswap 1 3\npass\nhint\nswap me 5\nswap 2 4\npass\nblue\nwhy\n\ngreen')
for seed in $(seq 1 50) 18446744073709551615; do
  yes "$moves" | "$PROGRAM" --seed "$seed" > out
  grep -Eq "wins\.|You win!|It's a tie" out
  tail -n 1 out | grep -q 'press Enter to finish'
  test "$(grep -c 'Who knew what' out)" = 5
  test -z "$(awk 'length > 80' out)"
done

# However many hints are taken in a round, they cost one point.
{ yes hint | head -n 10000; echo red; } | "$PROGRAM" --seed 7 > out
test "$(grep -c '^--- Hint' out)" = 10000
grep -q '^  You        4      4$' out

# An account can be read any number of times, and each line of it fits the screen.
rounds=$(printf 'red\n\nred\n\nred\n\nred\n\nred')
{ echo "$rounds"; yes "$(seq -f 'why %g' 5)" | head -n 2000; } | "$PROGRAM" --seed 7 > out
test "$(grep -c '^--- Who knew what in round' out)" = 2000
test -z "$(awk 'length > 80' out)"

# A huge line, and one that isn't UTF-8, are only slips.
{ head -c 10000000 /dev/zero | tr '\0' x; printf '\n\377\376\nred\n'; } | "$PROGRAM" --seed 7 > out
test "$(grep -c '^Type a color' out)" = 2
grep -q 'You name red. Right' out
