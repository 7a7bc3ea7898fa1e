// Counts the ways to roll each handful, in whole numbers, and gives each face its chance.
part proofs/rolls

import ./handful { Handful, adds_die, dice_count, without_die }
import ./numbering {
  Numbering, fewer_dice_come_first, number_of, numbers_differ, start_of, starts_rise,
}

// How many rolls give this handful, if the order of the dice counts and so does each side.
pub spec fn ways(sides: [Int], handful: [u8]) -> Int {
  decreases (dice_count(handful), handful.size + 1)

  if dice_count(handful) == 0 { 1 } else { ways_ending(sides, handful, handful.size) }
}

// Those in which the last die shows one of the first few faces.
spec fn ways_ending(sides: [Int], handful: [u8], faces: Int) -> Int {
  decreases (dice_count(handful), max(faces, 0))

  if faces <= 0 or faces > handful.size or faces > sides.size { return 0 }
  face = faces - 1
  ways_ending(sides, handful, face)
    + if handful[face] > 0 { sides[face] * ways(sides, without_die(handful, face)) } else { 0 }
}

// Says whether there's a count for each handful of this many dice, and each is right.
pub spec fn are_counts(counts: [Int], numbering: Numbering, sides: [Int], dice: Int) -> Bool {
  start = start_of(numbering.faces, dice)
  counts.size == start_of(numbering.faces, dice + 1) - start and every at, count in counts {
    numbering.handfuls.get(start + at) is some(handful) and count == ways(sides, handful)
  }
}

// Returns how many of the possible rolls of this many dice give each handful of that size, in the
// order of their numbers. sides[face] is how many of a die's sides show that face.
pub fn roll_counts(numbering: Numbering, sides: [Int], dice: Size) -> List<Int> {
  require sides.size == numbering.faces, dice <= numbering.dice
  proved require numbering.is_right()
  claim are_counts(result, numbering, sides, dice)

  // The counts add up to the number of possible rolls.
  claim result.sum() == sides.sum().power(dice)

  var counts: List<Int> = [1]
  proof starts_rise(numbering.faces, 1, numbering.dice + 1)
  proof fewer_dice_come_first(numbering.handfuls[0], 1)
  for rolled in 0..dice {
    // Each die multiplies the total by its number of sides.
    invariant counts.sum() == sides.sum().power(rolled)

    counts = roll_one_more(numbering, sides, rolled, counts)
  }

  counts
}

// Given the counts for the dice that were rolled so far, returns those for one more die.
fn roll_one_more(numbering: Numbering, sides: [Int], rolled: Size, counts: [Int]) -> List<Int> {
  proved require numbering.is_right() and sides.size == numbering.faces and rolled < numbering.dice
  proved require are_counts(counts, numbering, sides, rolled)
  claim are_counts(result, numbering, sides, rolled + 1)
  claim result.sum() == counts.sum() * sides.sum()

  start = numbering.starts[rolled]
  next_start = numbering.starts[rolled + 1]
  var next = List.filled(numbering.starts[rolled + 2] - next_start, 0)
  proof starts_rise(numbering.faces, rolled + 2, numbering.dice + 1)
  spec larger_ones = numbering.handfuls[next_start..next_start + next.size]
  prove every handful in larger_ones { dice_count(handful) == rolled + 1 } by {
    fewer_dice_come_first(handful, rolled + 1)
    fewer_dice_come_first(handful, rolled + 2)
  }

  prove every handful in larger_ones { ways_so_far(sides, handful, sides.size, start, 0) == 0 } by {
    first_and_last(sides, handful, sides.size)
  }

  for at, count in counts {
    invariant next.sum() == counts[..at].sum() * sides.sum()
    invariant are_partial(next, larger_ones, sides, start + at, 0)

    for face, weight in sides {
      invariant next.sum() == counts[..at].sum() * sides.sum() + count * sides[..face].sum()
      invariant are_partial(next, larger_ones, sides, start + at, face)

      larger = numbering.larger[(start + at) * numbering.faces + face]
      spec before = next
      next[Int(larger) - next_start] += count * weight
      prove adds_die(numbering.handfuls[start + at], face, numbering.handfuls[larger])
      prove every other, handful in larger_ones {
        next[other] == ways_so_far(sides, handful, sides.size, start + at, face + 1)
      } by {
        one_more_face(sides, handful, sides.size, numbering.handfuls[start + at], face)
        prove adds_die(numbering.handfuls[start + at], face, handful)
          == (other == larger - next_start)
        prove number_of(numbering.handfuls[start + at]) == start + at
        prove count == ways(sides, numbering.handfuls[start + at])
        prove before[other] == ways_so_far(sides, handful, sides.size, start + at, face)
      }
    }
  }

  prove every other, handful in larger_ones { next[other] == ways(sides, handful) } by {
    first_and_last(sides, handful, sides.size)
  }

  next
}

// Each face's chance is its share of the die's sides.
pub spec fn are_chances(chances: [F64], sides: [Int]) -> Bool {
  chances.size == sides.size and 0 <= sides.sum() < 1 << 63 and every face, chance in chances {
    sides[face] >= 0 and identical(chance, F64(sides[face]) / F64(sides.sum()))
  }
}

pub fn face_chances(sides: [Int]) -> List<F64> {
  proved require every count in sides { count >= 0 }
  claim are_chances(result, sides)

  all_sides = sides.sum()
  sides.map(count => F64(count) / F64(all_sides))
}

spec fn float_sum(numbers: [F64]) -> F64 {
  last = numbers.last() else return 0.0
  float_sum(numbers[..numbers.size - 1]) + last
}

// Rolling a die neither loses nor invents any chance, beyond the rounding of floats.
pub proof fn chances_add_up_to_one(chances: [F64], sides: [Int]) {
  require are_chances(chances, sides), sides.size <= 1000, 1 <= sides.sum() <= 1 << 53
  claim (float_sum(chances) - 1.0).abs() <= 2e-12

  chances_add_up(chances, sides, sides.size)
}
