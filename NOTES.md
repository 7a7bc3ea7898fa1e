# Notes

## Rules that must always hold
1. Advice is always legal. It never uses a filled box, even one that's named without its score, and
   never keeps a die that wasn't rolled, or rerolls when no reroll is left.
2. A sheet's table value is what perfect play scores from there, on average, and no legal choice has
   a higher table value than the advice.
3. Advice never rests on a guess at a score. Whatever is in the boxes that are named alone, it's the
   advice that their scores would get. The answer names just what its totals leave out, each such
   box and perhaps the bonus, and when every score is given that's nothing.
4. The counts of a roll's outcomes are whole numbers that add up to the number of possible rolls.
5. A review never prices a game that couldn't have been played, and never gives a decision a
   negative cost.
6. Adding an unfinished game to a record never changes its average cost.
7. `boxes` and `odds` describe the very play that `advise` recommends. They call something
   impossible or certain just when it is.
8. The chances of all the final totals add up to 100%, and their average is the expected total that
   `solve` or `advise` gives for the same position.
9. The count that `solve` prints is the size of the table that it solved, and no table is ever over
   the limit.
10. Multiplying all of a game's points by the same number never makes it too large for `odds`.
11. No command takes much over twice as long because of where a box with very many scores is listed.
12. How a file's lines end never changes the answer.

## Other rules

### Games
- A game has at most one bonus, which is paid once. There are no jokers, no rerolls saved for later
  turns, and no negative points.
- A die that was kept may be thrown in a later reroll of the same turn.
- A repeated face comes in a run where it's first listed. So in `faces a b a c`, `c` follows `b`. A
  run can't wrap around from the last face to the first.
- A name can't start with `-`, or contain `=`, `,`, `#` or a control character. Nor can it be `if`,
  `and`, `alike`, `keep`, `nothing`, `score` or `game`.
- A face that looks like a number but isn't in plain digits, such as `+1`, `1.5`, `½` or `1-6`, is
  refused unless it has `=POINTS`. One with a letter or another symbol, such as `2x`, is just a
  name.
- In a game or a record, any kind of space separates words, even a no-break one.

### Ties
- Values are floats, so even after they're rounded to a millionth of a point, a true tie can be
  missed. That takes a rare coincidence, or totals in the hundreds of thousands.
- Between choices of equal value, the advice is to score before rerolling, to use the earlier box,
  and to keep more dice, and then later faces. So `boxes` may show two identical boxes with
  different sacrifice rates.

### Positions
- A score in `--filled` has to be one that some hand makes in that box.
- A box that's named alone may hold any such score, and is left out of the totals even if there's
  only one.
- Whether an unsaid score could decide the bonus doesn't depend on the dice that are showing. A
  bonus of 0 points never makes `advise` ask for a score, and is never left out.
- When `advise` asks for scores, it lists every bonus box that was named alone, though fewer may be
  enough. Any other mistake in the position, such as a full sheet, is reported first.
- `odds` refuses `--rerolls` without dice as missing its dice, even if the sheet is full or a turn
  doesn't have that many rerolls.

### Reviews
- Nothing is reviewed if any game in the record is impossible. A reroll has to throw at least one
  die, so that includes a game that keeps them all.
- A review names a better choice whenever there was one, even if the cost prints as 0.00. Each
  figure is rounded by itself, so printed ones may not quite add up.

### Chances
- A threshold under 100, or a grade's share, is met by the chance before it's rounded for printing.
  So a box can show 90.00% and not be named. Chances are floats, so one that's less than 1e-10 short
  of a grade's share counts as exactly that share.
- The Average that `odds` prints is the table's value. Following a tie can lose up to a millionth of
  a point, and that isn't taken off.
- A total in `--reach` is in plain digits, and may be of any size. An empty list or entry, as in
  `100,`, is a wrong command line.
