# Reviews

## 2027-01-07, at 40f1813

**No bug was found.**

### What was tried
- All five commands against a separate solver in exact fractions, on about 10,000 generated games.
  Every figure, ranking and tie agreed. The games had every kind of score and condition, uneven
  dice, and up to 11 boxes, 22 dice, 100 rerolls or totals in the millions, though not all at once.
- On the same games, `advise` with names alone and scores mixed. Its totals, its last line and which
  positions it refuses all matched a search through every score that the bonus boxes could hold.
- Odd `--filled` lists and options, and faces named like keywords, such as `of`, `per` and `reach`.
- Files with a byte order mark or CRLF, in other encodings, cut short, doubled, swapped, or reached
  through a link or a pipe. Output to a full disk.
- The limits: 28 boxes, all of them in the bonus, 62 dice worth a million each, and 100 rerolls.
  `odds` near its limit took 12 s and 6 GB. No tie was missed, even with a million points a die.

### For the owner to decide
The first three are gaps that README.md or NOTES.md already names.

1. **In classic, naming only the boxes that are gone hardly ever gets advice,** though that's what
   the ticket asked for. Of 300 random sheets with 10 to 12 boxes filled, all by name alone, all 300
   were refused because of the bonus. The refusal is as NOTES.md says, and giving the upper scores
   gets past it. But it also comes when every bonus box is filled, where no score can change the
   best choice (the open question in NOTES.md):

       advise games/classic.dice 2 3 4 4 6 -f ones,twos,threes,fours,fives,sixes,chance,five-alike

   Should that be answered, with a line saying that the bonus is left out too?
2. **`odds` can run for minutes with no warning.** Take `dice 8`, `faces 1 7 23 101 499 2003 5001
   9973`, `rerolls 2` and ten `sum` boxes. `solve` takes 0.04 s, and `odds` takes 114 s. Should such
   a game get a warning or a refusal?
3. **`boxes` can take gigabytes for a tiny table.** With 19 seven-sided dice, 100 rerolls and three
   `sum` boxes, it took 2.3 GB, where `solve` took 133 MB. Should there be a limit?
4. **`boxes` can call a sacrifice certain when it isn't.** With `dice 12`, `faces 1 2 3 4 5 6`,
   `rerolls 0` and `box a 9 if only 6`, `--threshold 100` shows 100.00% and names the box, though it
   scores in 1 game of 6^12. Should it print `>99.99%`, as `odds` does?
5. **A record whose lines end in a lone carriage return is read as one line.** If it starts with
   `game Ann`, the decisions all become the title, and an empty game is reviewed with exit 0. Few
   editors still write such files. Should it be refused?

## 2027-01-07, at 38580e8

**One bug was found, which costs time. No answer was wrong.**

### The bug: listing one box first takes a game from 3 seconds to over 3 minutes

    dice 15
    faces 1 5 25 100 500 2000 10000
    rerolls 2
    box purse sum
    box p1 40000 per 1
    box p5 40000 per 5
    box p25 40000 per 25
    box p100 40000 per 100
    box p500 40000 per 500
    box p2000 40000 per 2000
    box p10000 40000 per 10000
    bonus 100000 if purse p1 p5 p25 p100 p500 p2000 p10000 reach 1000000

**What's right:** `solve` should take seconds. The game is within every limit, and has only 6,324
states. With `purse` as the last box it's the same game, and gets the same answer in 3 s.

**What it did:** it took 194 s, with no warning. These times are for four cores.

| Command | `purse` first | `purse` last |
|-|-:|-:|
| `solve` | 194 s | 3.0 s |
| `solve`, with `dice 12` | 75 s | 0.5 s |
| `solve`, with `dice 10` | 29 s | 1.1 s |
| `advise`, with `-f p1=120000` | 80 s | 0.8 s |

The game is an unusual one, but the owner has written a smaller one of its kind: thousands.dice, in
the ticket at e18fd1a, also counts a plain `sum` toward a bonus with large scores. README.md warns
that many scores take time, but only for `odds`.

### What was tried
- Longer games than the last review's. A separate solver, with no shared slots, agreed with every
  figure of `boxes`, and with the Average, Spread, Lowest and Highest of `odds`. That was on all
  four games in games/, and on 267 generated ones with 12 to 17 boxes and a bonus over any of them.
- 203 whole games of 12 to 18 boxes, played through `advise` with good and random choices, and then
  reviewed. All 5,142 costs and better choices agreed, as did the final totals, and the Average of
  `odds` in a sample of the positions.
- One core, and an emulated processor without AVX-512. Six runs printed the same bytes as usual.
- Changing one thing and comparing times: the order of the boxes, points times 1,000 or 10,000, and
  up to 100 rerolls in classic. Only the order made a surprising difference.
- Late advice in 28-box games, and the memory of `odds` within its limit.
- Names in emoji, Chinese and Hebrew, repeated and joined options, and a review fed back as a record.

### For the owner to decide
Each of these is as README.md or NOTES.md has it.

1. **`odds` can take 14 GB within its limit,** where the most that README.md reports is 6.3 GB. Take
   `dice 1`, `faces 0 2 4 6 8 10 12 14 17`, `rerolls 0`, one `sum` box and 27 boxes that score `5`.
   Should the limit be lower for games with so many states?
2. **The advice gives up on a long shot that costs nothing to try.** Take `dice 10`, `faces 1 2 3 4
   5 6`, `rerolls 1` and `box all 25 if only 6`. For `1 1 1 2 2 2 3 3 4 5` it says `score all (0)`,
   since rerolling is worth under half a millionth of a point, and so ties. `odds` follows that, and
   calls 25 impossible. Should a choice that can score beat one that can't?
3. **Thousands separators in `--reach` ask about other totals.** For classic with its points times
   10,000, `--reach 2,500,000` gives rows for 0, 2 and 500, each reached in 100.00% of games. The
   program prints its own counts with such commas. Should an entry like `000` be refused?
4. **Faces written as keycap emoji, such as 1️⃣, are names worth 0.** So a `sum` box always scores 0,
   with no warning. Should they be refused without `=POINTS`, as `½` is?
