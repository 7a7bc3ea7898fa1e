#!/bin/bash
# Checks that the built program, $PROGRAM, takes about as long however a game's boxes are ordered.
# It draws games whose bonus has large scores, and one or two sums with thousands of different ones.
set -eu -o pipefail

# Sets `drawn` to a number from $1 to $2. The draws are the same on every run.
seed=1
draw() {
  seed=$(((seed * 1103515245 + 12345) % 2147483648))
  drawn=$(($1 + seed / 65536 % ($2 - $1 + 1)))
}

# Writes one game to first.dice, middle.dice and last.dice, which are named for where its sums are.
# Sets `hand` to some dice for it.
draw_game() {
  local sums=$1 faces=(1) large=() names='' face box order
  for _ in 1 2 3 4 5 6; do draw 4 6; faces+=($((faces[-1] * drawn + 1))); done
  draw 30000 50000
  for face in "${faces[@]:sums}"; do large+=("p$face $drawn per $face"); done
  local many=('purse sum' "wallet sum of ${faces[*]:5}")
  many=("${many[@]:0:sums}")
  for box in "${many[@]}" "${large[@]}"; do names+=" ${box%% *}"; done
  hand=("${faces[@]}" "${faces[@]:6}")
  draw 700 1000
  for order in first:0 middle:3 last:${#large[@]}; do
    {
      printf 'dice %s\nfaces %s\nrerolls 0\n' "${#hand[@]}" "${faces[*]}"
      printf 'box %s\n' "${large[@]:0:${order#*:}}" "${many[@]}" "${large[@]:${order#*:}}"
      echo 'box far 1000000 per 1'  # This gives the game too many totals for `odds`.
      echo "bonus 99999 if$names reach ${drawn}000"
    } > "${order%:*}.dice"
  done
}

# Takes the exit code to expect, a command, and what follows the game. The times are the
# processor's, in milliseconds, but other work on the machine can still add half as much again.
compare() {
  local expected=$1 command=$2 times=() order status TIMEFORMAT=%3U
  shift 2
  for order in first middle last; do
    status=0
    { time timeout 100 "$PROGRAM" "$command" $order.dice "$@" &> $order.out || status=$?; } 2> took
    [ $status = "$expected" ] || { echo "the exit code is $status, for:"; cat $order.out; exit 1; }
    times+=($((10#$(tr -cd 0-9 < took))))
  done

  echo "$command took ${times[*]} ms, with the sums first, in the middle and last"
  times=($(printf '%s\n' "${times[@]}" | sort -n))
  [ "${times[2]}" -le $((3 * times[0] + 1000)) ] || { cat first.dice; exit 1; }
}

for sums in 1 2; do
  draw_game $sums
  compare 0 solve
  diff first.out middle.out
  diff first.out last.out
  compare 0 advise "${hand[@]}"
  compare 0 boxes
  echo "${hand[*]} score purse" > one.played
  compare 0 review one.played

  # It has to count the states before it can refuse.
  compare 1 odds
done
