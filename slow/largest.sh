#!/bin/sh
# Runs the built program, $PROGRAM, at its limits. This takes about two minutes and 6 GB.
set -eu
games=$(dirname "$0")/../games
work=$(mktemp -d)
trap 'rm -r "$work"' EXIT

# Runs a command, and checks that it prints a line which matches the pattern.
expect_line() {
  pattern=$1
  shift
  "$PROGRAM" "$@" > "$work/out"
  grep -qxE -- "$pattern" "$work/out" || { echo "expected '$pattern' in:"; cat "$work/out"; exit 1; }
}

# The largest table. Each die is worth 7/3 with its reroll, whichever box the hand goes in.
{
  printf 'dice 2\nfaces 1 2 3\nrerolls 1\n'
  for box in $(seq 28); do echo "box b$box sum"; done
} > "$work/boxes.dice"
expect_line 'Expected score +130\.67' solve "$work/boxes.dice"
expect_line 'b28 +4\.67 +0\.00%' boxes "$work/boxes.dice"

# Nearly the most needs in range that are counted. Half of all rolls score a million.
{
  printf 'dice 1\nfaces 0 1 1000000 1000000\nrerolls 0\n'
  for box in $(seq 9); do echo "box b$box sum"; done
  echo "bonus 0 if $(seq -f b%g -s ' ' 8) reach 1000000"
} > "$work/needs.dice"
expect_line 'Expected score +4500002\.25' solve "$work/needs.dice"

# The most ordinary dice and rerolls, with which every die ends up as a 6.
printf 'dice 24\nfaces 1 2 3 4 5 6\nrerolls 100\nbox a sum\n' > "$work/dice.dice"
hand=$(for _ in 1 2 3 4; do printf '1 2 3 4 5 6 '; done)
expect_line 'keep .* 144\.00 +0\.00' advise "$work/dice.dice" $hand
expect_line 'a +144\.00 +0\.00%' boxes "$work/dice.dice"

# The most faces.
printf 'dice 2\nfaces %s\nrerolls 0\nbox a sum\n' "$(seq -s ' ' 1000)" > "$work/faces.dice"
expect_line 'Expected score +1001\.00' solve "$work/faces.dice"

# A long record, and the forecast for a full-size game.
for _ in $(seq 20000); do cat "$games/harbor.played"; done > "$work/many.played"
expect_line 'Decisions cost 12\.12 a game, over 20000 games\.' \
  review "$games/harbor.dice" "$work/many.played"
expect_line 'The bonus of 50 is earned in 45\.72% of games\.' boxes "$games/grand.dice"
echo ok
