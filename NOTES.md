# Notes

## Open questions
SPEC.md is a brief, so these were decided here. Each could be changed.

- **What is a sacrifice?** A box that's filled for 0 points. A poor score above 0 doesn't count, so
  the report also gives each box's average.
- **How often is "nearly always"?** In at least 90% of perfectly played games, unless the user gives
  another figure.
- **What kind of bonus?** One, paid once, when a chosen set of boxes adds up to a target. There are
  no jokers, no rerolls saved for later turns, and no negative points.
- **Which states count toward the limit?** Every need for the bonus in its range, even one that can't
  come about. So a game whose bonus boxes mix scores in the thousands with a plain `sum` can be
  refused at 14 boxes, though its table would take under 100 MB. Counting slots would allow it.
- **Is the threshold met by the printed figure?** No, by the figure before it's rounded. So a box can
  show 90.00% and not be named.
- **Where does a repeated face come in a run?** Where it's first listed. So in `faces a b a c`, `c`
  follows `b`, and a run can't wrap around from the last face to the first.

## Rules that must always hold
1. Advice never tells me to use a box that I've filled.
2. Advice never tells me to keep a die that I didn't roll, or to reroll when I have no reroll left.
3. No legal choice has a higher table value than the one I'm advised to make.
4. The counts of a roll's outcomes are whole numbers that add up to the number of possible rolls.
5. A sheet's table value is what perfect play scores from there, on average.
6. A review never prices a game that couldn't have been played, and never gives a decision a
   negative cost.
7. Adding an unfinished game to a record never changes its average cost.

## Other rules
- A reroll has to throw at least one die, so a record that keeps them all is refused.
- A die that was kept may be thrown in a later reroll of the same turn.
- Between choices of equal value, the advice is to score before rerolling, to use the earlier box,
  and to keep more dice, and then later faces. `boxes` follows the same advice, so of two boxes that
  are exactly alike, it may show one as sacrificed more often.
- Values are equal if they round to the same millionth of a point. They're floats, so a true tie can
  still be missed. That takes a rare coincidence, or totals in the hundreds of thousands.
- A score in `--filled` has to be one that some hand makes in that box.
- Nothing is reviewed if any game in the record is impossible.
- A review names a better choice whenever there was one, even if the cost prints as 0.00. Each figure
  is rounded by itself, so printed ones may not quite add up.
- A name can't start with `-`, or contain `=`, `,`, `#` or a control character. Nor can it be `if`,
  `and`, `alike`, `keep`, `nothing`, `score` or `game`.
- A face that looks like a number but isn't in plain digits, such as `+1`, `1.5`, `½` or `1-6`, is
  refused unless it has `=POINTS`. One with a letter or another symbol, such as `2x`, is just a name.
- In a game or a record, any kind of space separates words, even a no-break one.
