#!/bin/bash
# Times a designer's round of work on two long games with the built program, $PROGRAM, and checks
# each answer against its checksum.
set -eu -o pipefail
here=$(dirname "$0")
work=$(mktemp -d)
trap 'rm -r "$work"' EXIT

# Runs a command on a game, and compares the CRC of its output with the one that's given first.
run() {
  local expected=$1 command=$2 game=$3
  shift 3
  TIMEFORMAT="%2R s  $command $game"
  time "$PROGRAM" "$command" "$here/../games/$game.dice" "$@" > "$work/out"
  read -r found _ < <(cksum "$work/out")
  [ "$found" = "$expected" ] || { echo "the CRC is $found, for:"; head -50 "$work/out"; exit 1; }
}

for game in grand caravan; do
  awk -v games=1000 -f "$here/play.awk" "$here/../games/$game.dice" > "$work/$game.played"
done

round() {
  run 3375298731 solve grand
  run 1049697412 boxes grand
  run 3968029107 advise grand 1 3 3 4 6 6 -f pair=12
  run 2230865397 advise grand 2 2 3 4 5 6 -r 1 -f ones=3,fours=16,sixes=24,pair=10,two-pairs=22 \
    -f four-alike=20,six-alike=0,long-run=20,castle=0
  run 4077905399 advise grand 1 1 5 5 5 6 -f ones=3,twos=8,threes=12,fours=16,sixes=24,pair=10 \
    -f two-pairs=22,three-pairs=0,three-alike=18,four-alike=20,five-alike=0,six-alike=0 \
    -f long-run=20,full-run=30,castle=0
  run 4144206887 review grand "$work/grand.played"

  run 1100423287 solve caravan
  run 111511797 boxes caravan
  run 4256219127 advise caravan sand silk tea tea gold -f gold=27
  run 1542252998 advise caravan salt silk spice jade jade -r 2 -f salt=4,tea=12,gold=36,dunes=20 \
    -f cargo=30,hoard=0,trail=25,barter=31
  run 282109374 advise caravan sand jade jade gold gold -f salt=4,silk=6,spice=9,tea=12,gold=36 \
    -f dunes=20,pairs=30,bundle=33,cargo=30,hoard=0,trail=25,bazaar=0,barter=31
  run 1541515085 review caravan "$work/caravan.played"
  TIMEFORMAT='%2R s  in all'
}

time round
