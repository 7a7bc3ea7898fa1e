# Notes

## Open questions
None.

## Rules that must always hold
1. Advice never tells me to use a box that I've filled.
2. Advice never tells me to keep a die that I didn't roll, or to reroll when I have no reroll left.
3. No legal choice has a higher table value than the one I'm advised to make.
4. The counts of a roll's outcomes are whole numbers that add up to the number of possible rolls.
5. A sheet's table value is what perfect play scores from there, on average.
6. A review never prices a game that couldn't have been played, and never gives a decision a
   negative cost.
7. Adding an unfinished game to a record never changes its average cost.
8. The count that `solve` prints is the size of the table that it solved, and no table is ever over
   the limit.
9. A game whose table would fit with a slot for every need in range is never refused for its states.
10. The chances of all the final totals add up to 100%, and their average is the expected total that
    `solve` or `advise` gives for the same position.
11. The odds are those of the very play that `advise` recommends.
12. A total that can happen is never called impossible, one that can't is never given a chance, and
    nothing is called certain unless it is.
13. Multiplying all of a game's points by the same number never makes it too large for `odds`.
14. A box that I name alone is just as filled as one with a score.
15. Whatever is left out of the totals is named in the answer: each box, and the bonus.
16. When I give every score, `advise` leaves nothing out and adds no line about it.
17. Advice never rests on a guess at a score. Whatever is in the boxes that I name alone, it's what
    I'd get by giving their scores, with just what's named as left out taken off the totals.
18. No command takes much over twice as long because of where a box with very many scores is listed.
19. `boxes` never calls something impossible or certain unless it is, when the advice is followed.
20. How a file's lines end never changes the answer.

## Other rules
- A sacrifice is a box that's filled for 0 points. "Nearly always" is in at least 90% of perfectly
  played games, unless the user gives another figure.
- A threshold under 100 is met by the figure before it's rounded for printing. So a box can show
  90.00% and not be named.
- A repeated face comes in a run where it's first listed. So in `faces a b a c`, `c` follows `b`,
  and a run can't wrap around from the last face to the first.
- A game has at most one bonus, which is paid once. There are no jokers, no rerolls saved for later
  turns, and no negative points.
- A reroll has to throw at least one die, so a record that keeps them all is refused.
- A die that was kept may be thrown in a later reroll of the same turn.
- Between choices of equal value, the advice is to score before rerolling, to use the earlier box,
  and to keep more dice, and then later faces. `boxes` follows the same advice, so two identical
  boxes may show different sacrifice rates.
- Values are equal if they round to the same millionth of a point. They're floats, so a true tie can
  still be missed. That takes a rare coincidence, or totals in the hundreds of thousands.
- A score in `--filled` has to be one that some hand makes in that box.
- A bonus box that's named alone may hold any score that some hand makes there. `advise` refuses the
  position if a bonus box is open and that could decide the bonus, for some scores in the open
  boxes, whatever dice are showing. A bonus of 0 points never causes that, and is never left out.
- That refusal lists every bonus box that was named alone, though fewer scores may be enough. Any
  other mistake in the position, such as a full sheet, is reported first.
- A box that's named alone is left out of the totals even if it has only one possible score.
- Nothing is reviewed if any game in the record is impossible.
- A review names a better choice whenever there was one, even if the cost prints as 0.00. Each figure
  is rounded by itself, so printed ones may not quite add up.
- A name can't start with `-`, or contain `=`, `,`, `#` or a control character. Nor can it be `if`,
  `and`, `alike`, `keep`, `nothing`, `score` or `game`.
- A face that looks like a number but isn't in plain digits, such as `+1`, `1.5`, `½` or `1-6`, is
  refused unless it has `=POINTS`. One with a letter or another symbol, such as `2x`, is just a name.
- In a game or a record, any kind of space separates words, even a no-break one.
- The Average that `odds` prints is the table's value, as `solve` and `advise` print it. Following a
  tie can lose up to a millionth of a point, and that isn't taken off.
- A grade's share is met by the chance before it's rounded for printing. Chances are floats, so one
  that's less than 1e-10 short of the share counts as exactly that share.
- A total in `--reach` is in plain digits, and may be of any size. An empty list or entry, as in
  `100,`, is a wrong command line.
- `odds` refuses `--rerolls` without dice as missing its dice, even if the sheet is full or a turn
  doesn't have that many rerolls.
