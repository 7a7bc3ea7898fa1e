# Reviews

## 2027-01-07, at 40f1813

**No bug was found.**

### What was tried
- All five commands against a separate solver in exact fractions, on about 10,000 generated games.
  Every figure, ranking and tie agreed. The games had every kind of score and condition, uneven
  dice, and up to 11 boxes, 22 dice, 100 rerolls or totals in the millions, though not all at once.
- On the same games, `advise` with names alone and scores mixed. Its totals, its last line and which
  positions it refuses all matched a search through every score that the bonus boxes could hold.
- Odd `--filled` lists and options, and faces named like keywords, such as `of`, `per` and `reach`.
- Files with a byte order mark or CRLF, in other encodings, cut short, doubled, swapped, or reached
  through a link or a pipe. Output to a full disk.
- The limits: 28 boxes, all of them in the bonus, 62 dice worth a million each, and 100 rerolls.
  `odds` near its limit took 12 s and 6 GB. No tie was missed, even with a million points a die.

### For the owner to decide
The first three are gaps that README.md or NOTES.md already names.

1. **In classic, naming only the boxes that are gone hardly ever gets advice,** though that's what
   the ticket asked for. Of 300 random sheets with 10 to 12 boxes filled, all by name alone, all 300
   were refused because of the bonus. The refusal is as NOTES.md says, and giving the upper scores
   gets past it. But it also comes when every bonus box is filled, where no score can change the
   best choice (the open question in NOTES.md):

       advise games/classic.dice 2 3 4 4 6 -f ones,twos,threes,fours,fives,sixes,chance,five-alike

   Should that be answered, with a line saying that the bonus is left out too?
2. **`odds` can run for minutes with no warning.** Take `dice 8`, `faces 1 7 23 101 499 2003 5001
   9973`, `rerolls 2` and ten `sum` boxes. `solve` takes 0.04 s, and `odds` takes 114 s. Should such
   a game get a warning or a refusal?
3. **`boxes` can take gigabytes for a tiny table.** With 19 seven-sided dice, 100 rerolls and three
   `sum` boxes, it took 2.3 GB, where `solve` took 133 MB. Should there be a limit?
4. **`boxes` can call a sacrifice certain when it isn't.** With `dice 12`, `faces 1 2 3 4 5 6`,
   `rerolls 0` and `box a 9 if only 6`, `--threshold 100` shows 100.00% and names the box, though it
   scores in 1 game of 6^12. Should it print `>99.99%`, as `odds` does?
5. **A record whose lines end in a lone carriage return is read as one line.** If it starts with
   `game Ann`, the decisions all become the title, and an empty game is reviewed with exit 0. Few
   editors still write such files. Should it be refused?
