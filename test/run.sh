#!/bin/sh
# Runs the built program, $PROGRAM, on full-size games. It starts in an empty folder.
set -eu
games=$(dirname "$0")/../games
. "$(dirname "$0")/helpers.sh"

# This is the published value of the classic game without jokers or extra bonuses.
"$PROGRAM" solve "$games/classic.dice" > out
expect_line 'Possible rolls +7,776'
expect_line 'States in the table +207,104'
expect_line 'Expected score +245\.87'

# So are these averages.
"$PROGRAM" boxes "$games/classic.dice" > out
expect_line 'ones +1\.82 .*'
expect_line 'four-alike +13\.04 .*'
expect_line 'five-alike +15\.89 .*'

# And so is this value, for its Scandinavian cousin.
cat > nordic.dice <<END
$(sed -n '/^dice/,/^box sixes/p' "$games/classic.dice")
bonus 50 if ones twos threes fours fives sixes reach 63
box pair sum of alike 2
box two-pairs sum of alike 2 2
box three-alike sum of alike 3
box four-alike sum of alike 4
box low-run 15 if has 1 2 3 4 5
box high-run 20 if has 2 3 4 5 6
box full-house sum if alike 3 2
box chance sum
box five-alike 50 if alike 5
END
"$PROGRAM" solve nordic.dice > out
expect_line 'Expected score +248\.44'

# The examples in README.md.
"$PROGRAM" advise "$games/harbor.dice" fish fish pearl eel --filled nets=9 --rerolls 1 > out
expect_line 'Advice: keep eel'
"$PROGRAM" advise "$games/harbor.dice" fish fish pearl eel --filled nets=9,calm,market -r 1 > out
expect_line 'Left out of the totals: market, calm'
"$PROGRAM" review "$games/harbor.dice" "$games/harbor.played" > out
expect_line 'Final total +94\.00'
"$PROGRAM" boxes "$games/harbor.dice" > out
expect_line 'Sacrificed in 90% of games or more: necklace'

# Late in the classic game, only the bonus boxes need their scores.
"$PROGRAM" advise "$games/classic.dice" 2 3 4 4 6 --top 3 > out \
  --filled ones=3,twos=6,threes=9,fours=12,fives=15,sixes=18 \
  --filled chance,five-alike,short-run,full-house,three-alike
cat > expected <<END
Advice: keep 2 3 4 6

Choice        Expected total  Cost
keep 2 3 4 6          119.19  0.00
keep 2 3 4            118.29  0.90
keep 3 4              115.51  3.68

Left out of the totals: three-alike, full-house, short-run, five-alike, chance
END
diff expected out

# Once those boxes are all filled, not even they do.
"$PROGRAM" advise "$games/classic.dice" 2 3 4 4 6 --top 3 > out \
  --filled ones,twos,threes,fours,fives,sixes,chance,five-alike
cat > expected <<END
Advice: keep 2 3 4

Choice        Expected total  Cost
keep 2 3 4             92.77  0.00
keep 2 3 4 6           91.43  1.34
keep 3 4               90.60  2.17

Left out of the totals: ones, twos, threes, fours, fives, sixes, five-alike, chance, and the bonus
END
diff expected out

# The odds of the classic game, which are no harder to find with its points in thousands.
"$PROGRAM" odds "$games/classic.dice" --reach 200,250,300,375 > out
cat > expected <<END
Average  245.87
Spread    39.82
Lowest       10
Highest     375

Games  Reach
  99%    151
  90%    195
  75%    217
  50%    247
  25%    270
  10%    298
   1%    327

Total  Exactly  At least
  200    0.81%    86.59%
  250    0.93%    47.80%
  300    0.25%     9.63%
  375   <0.01%    <0.01%
END
diff expected out
sed -E '/^faces/s/[1-6]/&=&000/g; s/([0-9]) +if/\1000 if/; s/reach 63/&000/' \
  "$games/classic.dice" > scaled.dice
"$PROGRAM" odds scaled.dice --reach 250000 > out
expect_line 'Average +245870\.77'
expect_line ' +50% +247000'
expect_line '250000 +0\.93% +47\.80%'

# Late in a long game, they're quick.
timeout 5 "$PROGRAM" odds "$games/grand.dice" 1 1 5 5 5 6 > out \
  -f ones=3,twos=8,threes=12,fours=16,sixes=24,pair=10,two-pairs=22,three-pairs=0,three-alike=18 \
  -f four-alike=20,five-alike=0,six-alike=0,long-run=20,full-run=30,castle=0
expect_line 'Average +250\.28'

# Millions of states.
"$PROGRAM" solve "$games/grand.dice" > out
expect_line 'States in the table +7,266,304'
expect_line 'Expected score +320\.24'

# Scores in the thousands beside a plain sum, so that few of the needs for the bonus can come about.
cat > thousands.dice <<END
dice 5
faces 1 2 3 4 5 6
rerolls 2
box ones 1000 per 1
box twos 2000 per 2
box threes 3000 per 3
box fours 4000 per 4
box fives 5000 per 5
box sixes 6000 per 6
box chance sum
bonus 35000 if ones twos threes fours fives sixes chance reach 63000
box x1 5000 if alike 3
box x2 10000 if alike 4
box x3 15000 if alike 5
box x4 20000 if alike 2
box x5 25000 if alike 3
box x6 30000 if alike 4
box x7 35000 if alike 5
END
"$PROGRAM" solve thousands.dice > out
expect_line 'States in the table +414,208'
expect_line 'Expected score +196538\.67'

# A plain sum with thousands of scores, listed before the large scores that share its bonus.
solve_purse() {
  {
    printf 'dice %s\nfaces 1 5 25 100 500 2000 10000\nrerolls 2\nbox purse sum\n' "$1"
    for face in 1 5 25 100 500 2000 10000; do echo "box p$face 40000 per $face"; done
    echo 'bonus 100000 if purse p1 p5 p25 p100 p500 p2000 p10000 reach 1000000'
  } > purse.dice
  timeout 90 "$PROGRAM" solve purse.dice > out || { echo "purse.dice exited with $?"; exit 1; }
}
solve_purse 8
expect_line 'States in the table +5,370'
expect_line 'Expected score +1225517\.79'
solve_purse 15
expect_line 'Expected score +2071956\.14'

# A game that's over the limit by its bonus, with nearly the most needs in range that are counted.
{
  printf 'dice 1\nfaces %s\nrerolls 0\n' "$(seq -s ' ' 3999 3999 999750) 1"
  sum_boxes 28
  echo "bonus 5 if $(seq -f b%g -s ' ' 8) reach 1000000"
} > wide.dice
status=0
timeout 30 "$PROGRAM" solve wide.dice 2> out || status=$?
[ "$status" = 1 ] || { echo "expected exit code 1, but got $status"; exit 1; }
expect_line 'coach: wide.dice: this game has over 268,435,456 states'

# The most points that can go unsaid in bonus boxes. The last box earns the bonus by itself.
{
  printf 'dice 62\nfaces a b\nrerolls 0\n'
  for box in $(seq 23); do echo "box b$box 1000000 per a"; done
  echo "box last 1000000"
  echo "bonus 7 if $(seq -f b%g -s ' ' 23) last reach 1000000"
} > unsaid.dice
"$PROGRAM" advise unsaid.dice $(yes a | head -n 62) -f "$(seq -f b%g -s , 23)" > out
expect_line 'score last \(1000000\) +1000007\.00 +0\.00'
expect_line "Left out of the totals: $(seq -f b%g -s ', ' 23)"

# A record whose costs add up to over 2^63 millionths. Each game throws away 31,000,000 points.
printf 'dice 62\nfaces a b\nrerolls 0\nbox all 1000000 per a\nbox none 0\n' > rich.dice
awk 'BEGIN {
  for (die = 0; die < 62; die++) hand = hand "a "
  for (game = 0; game < 300000; game++) print "game\n" hand "score none\n" hand "score all"
}' > rich.played
"$PROGRAM" review rich.dice rich.played | tail -n 1 > out
expect_line 'Decisions cost 31000000\.00 a game, over 300000 games\.'
