# A long game with six dice and eighteen boxes, whose table has millions of states.
dice 6
faces 1 2 3 4 5 6
rerolls 2

box ones    sum of 1
box twos    sum of 2
box threes  sum of 3
box fours   sum of 4
box fives   sum of 5
box sixes   sum of 6
bonus 50 if ones twos threes fours fives sixes reach 84

box pair         sum of alike 2
box two-pairs    sum of alike 2 2
box three-pairs  sum of alike 2 2 2
box three-alike  sum of alike 3
box four-alike   sum of alike 4
box five-alike   sum of alike 5
box six-alike    100 if alike 6
box long-run     20 if run 5
box full-run     30 if run 6
box castle       sum if alike 3 3
box tower        sum if alike 4 2
box chance       sum
