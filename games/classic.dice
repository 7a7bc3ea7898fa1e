# The well-known game with five dice and thirteen boxes, without its jokers or its extra bonuses.
dice 5
faces 1 2 3 4 5 6
rerolls 2

box ones    sum of 1
box twos    sum of 2
box threes  sum of 3
box fours   sum of 4
box fives   sum of 5
box sixes   sum of 6
bonus 35 if ones twos threes fours fives sixes reach 63

box three-alike  sum if alike 3
box four-alike   sum if alike 4
box full-house   25  if alike 3 2
box short-run    30  if run 4
box long-run     40  if run 5
box five-alike   50  if alike 5
box chance       sum
