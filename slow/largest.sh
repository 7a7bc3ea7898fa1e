#!/bin/sh
# Runs the built program, $PROGRAM, at its limits. This takes about two minutes and 6 GB.
set -eu
games=$(cd "$(dirname "$0")/../games" && pwd)
. "$(dirname "$0")/../test/helpers.sh"
work=$(mktemp -d)
trap 'rm -r "$work"' EXIT
cd "$work"

# The largest table. Each die is worth 7/3 with its reroll, whichever box the hand goes in.
{
  printf 'dice 2\nfaces 1 2 3\nrerolls 1\n'
  sum_boxes 28
} > boxes.dice
"$PROGRAM" solve boxes.dice > out
expect_line 'Expected score +130\.67'
"$PROGRAM" boxes boxes.dice > out
expect_line 'b28 +4\.67 +0\.00%'

# Nearly the most needs in range that are counted. Half of all rolls score a million.
{
  printf 'dice 1\nfaces 0 1 1000000 1000000\nrerolls 0\n'
  sum_boxes 9
  echo "bonus 0 if $(seq -f b%g -s ' ' 8) reach 1000000"
} > needs.dice
"$PROGRAM" solve needs.dice > out
expect_line 'Expected score +4500002\.25'

# The most ordinary dice and rerolls, with which every die ends up as a 6.
printf 'dice 24\nfaces 1 2 3 4 5 6\nrerolls 100\nbox a sum\n' > dice.dice
hand=$(for _ in 1 2 3 4; do printf '1 2 3 4 5 6 '; done)
"$PROGRAM" advise dice.dice $hand > out
expect_line 'keep .* 144\.00 +0\.00'
"$PROGRAM" boxes dice.dice > out
expect_line 'a +144\.00 +0\.00%'

# The most faces.
printf 'dice 2\nfaces %s\nrerolls 0\nbox a sum\n' "$(seq -s ' ' 1000)" > faces.dice
"$PROGRAM" solve faces.dice > out
expect_line 'Expected score +1001\.00'

# A long record, and the forecast for a full-size game.
for _ in $(seq 20000); do cat "$games/harbor.played"; done > many.played
"$PROGRAM" review "$games/harbor.dice" many.played > out
expect_line 'Decisions cost 12\.12 a game, over 20000 games\.'
"$PROGRAM" boxes "$games/grand.dice" > out
expect_line 'The bonus of 50 is earned in 45\.72% of games\.'
echo ok
