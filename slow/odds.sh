#!/bin/sh
# Runs `odds` in the built program, $PROGRAM, on the long games and near its limit, and checks its
# time and memory. This takes about two minutes and 5 GB on four cores.
set -eu
games=$(cd "$(dirname "$0")/../games" && pwd)
. "$(dirname "$0")/../test/helpers.sh"
work=$(mktemp -d)
trap 'rm -r "$work"' EXIT
cd "$work"

# Takes the exit code to expect, the most seconds and megabytes, and the arguments for `odds`.
odds() {
  expected=$1 seconds=$2 megabytes=$3 status=0
  shift 3
  /usr/bin/time -qf '%e %M' -o used timeout "$seconds" "$PROGRAM" odds "$@" > out 2>&1 || status=$?
  read -r took kilobytes < used
  echo "$took s  $((kilobytes / 1000)) MB  $(basename "$1")"
  [ "$status" = "$expected" ] || { echo "the exit code is $status, for:"; cat out; exit 1; }
  [ "$kilobytes" -le $((megabytes * 1000)) ] || { echo "that's over $megabytes MB"; exit 1; }
}

odds 0 10 1000 "$games/classic.dice"
expect_line 'Average +245\.87'
odds 0 600 8000 "$games/caravan.dice"
expect_line 'Average +382\.34'

# Each total of the game in thousands has the same chances.
odds 0 600 8000 "$games/grand.dice" --all
expect_line 'Average +320\.24'
awk 'NR > 15 { print $1 * 1000, $2, $3 }' out > expected
sed -E '/^faces/s/[1-6]/&=&000/g; s/([0-9]) +if/\1000 if/; s/reach 84/&000/' \
  "$games/grand.dice" > thousands.dice
odds 0 600 8000 thousands.dice --all
awk 'NR > 15 { print $1, $2, $3 }' out | diff expected -

# Nearly the most totals, with nearly the most states that there's room for with so many.
{
  printf 'dice 1\nfaces %s\nrerolls 0\n' "$(seq 20 | awk '{ printf "%d ", $1 ^ 5 % 83003 }')"
  sum_boxes 12
} > wide.dice
odds 0 600 8000 wide.dice --all

# Exactly a quarter of these games score, which is a sum over half a million hands.
printf 'dice 2\nfaces %s\nrerolls 0\nbox a 7 if only %s\n' \
  "$(seq -s ' ' 1000)" "$(seq -s ' ' 2 2 1000)" > quarter.dice
odds 0 60 2000 quarter.dice
expect_line ' +25% +7'
expect_line ' +50% +0'

# These are refused: the largest table, and tens of millions of totals from thousands of scores.
{ printf 'dice 2\nfaces 1 2 3\nrerolls 1\n'; sum_boxes 28; } > states.dice
{ printf 'dice 10\nfaces 1 7 49 343 2401 999983\nrerolls 1\n'; sum_boxes 8; } > totals.dice
for game in states.dice totals.dice; do
  odds 1 15 200 $game
  expect_line 'coach: there are too many totals to follow .*'
done
echo ok
