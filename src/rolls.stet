// Counts the ways to roll each handful, in whole numbers.
import ./numbering { Numbering }

// Returns how many of the possible rolls of this many dice give each handful of that size, in the
// order of their numbers. sides[face] is how many of a die's sides show that face.
pub fn roll_counts(numbering: Numbering, sides: [Int], dice: Size) -> List<Int> {
  require sides.size == numbering.faces, dice <= numbering.dice

  // The counts add up to the number of possible rolls.
  claim result.sum() == sides.sum().power(dice)

  var counts: List<Int> = [1]
  for rolled in 0..dice {
    // Each die multiplies the total by its number of sides.
    invariant counts.sum() == sides.sum().power(rolled)

    counts = roll_one_more(numbering, sides, rolled, counts)
  }

  counts
}

// Given the counts for the dice that were rolled so far, returns those for one more die.
fn roll_one_more(numbering: Numbering, sides: [Int], rolled: Size, counts: [Int]) -> List<Int> {
  claim result.sum() == counts.sum() * sides.sum()

  start = numbering.starts[rolled]
  next_start = numbering.starts[rolled + 1]
  var next = List.filled(numbering.starts[rolled + 2] - next_start, 0)
  for at, count in counts {
    invariant next.sum() == counts[..at].sum() * sides.sum()

    for face, weight in sides {
      invariant next.sum() == counts[..at].sum() * sides.sum() + count * sides[..face].sum()

      larger = numbering.larger[(start + at) * numbering.faces + face]
      next[Int(larger) - next_start] += count * weight
    }
  }

  next
}
