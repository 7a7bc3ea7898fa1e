// An unordered handful of dice.

// With two sides to a die, one more would make too many rolls to count in an Int.
pub const max_dice = 62

// Each handful has a byte for every face, so their memory grows with the square of this or more.
pub const max_faces = 1000

pub type DiceCount = Int where 1 <= it <= max_dice

// How many of the dice show each face, in the order that the game lists its faces.
pub type Handful = List<u8>

pub spec fn dice_count(handful: [u8]) -> Int { handful.sum(count => Int(count)) }

pub fn dice_in(handful: [u8]) -> Int { handful.sum(count => Int(count)) }

// Says whether `larger` is this handful with one more die, which shows this face.
pub spec fn adds_die(handful: [u8], face: Int, larger: [u8]) -> Bool {
  claim if result { dice_count(larger) == dice_count(handful) + 1 }

  0 <= face < handful.size
    and handful[face] < 255
    and larger == handful.with_item_at(face, u8(handful[face] + 1))
}

pub spec fn with_die(handful: [u8], face: Int) -> [u8] {
  require 0 <= face < handful.size and handful[face] < 255
  claim adds_die(handful, face, result)

  handful.with_item_at(face, u8(handful[face] + 1))
}

pub spec fn without_die(handful: [u8], face: Int) -> [u8] {
  require 0 <= face < handful.size and handful[face] > 0
  claim adds_die(result, face, handful)

  handful.with_item_at(face, u8(handful[face] - 1))
}

// Says whether all of the dice in `part` are in `whole`.
pub spec fn is_part(part: [u8], whole: [u8]) -> Bool {
  part.size == whole.size and every face in 0..whole.size { part[face] <= whole[face] }
}

pub fn contains(whole: [u8], part: [u8]) -> Bool {
  require whole.size == part.size
  claim result == is_part(part, whole)

  for face, count in part {
    if count > whole[face] { return false }
  }

  true
}

// Says whether `a` has more dice, or as many and later faces.
pub spec fn is_later(a: [u8], b: [u8]) -> Bool {
  dice_count(a) > dice_count(b)
    or (dice_count(a) == dice_count(b) and has_later_faces(a, b, a.size))
}

// Of the first few faces, `a` has more of the last one on which they differ.
pub spec fn has_later_faces(a: [u8], b: [u8], faces: Int) -> Bool {
  if faces <= 0 or faces > a.size or faces > b.size { return false }
  a[faces - 1] > b[faces - 1] or (a[faces - 1] == b[faces - 1] and has_later_faces(a, b, faces - 1))
}

pub proof fn a_part_has_fewer_dice(part: [u8], whole: [u8]) {
  require is_part(part, whole)
  claim part == whole or dice_count(part) < dice_count(whole)

  last = whole.size - 1
  if last >= 0 { a_part_has_fewer_dice(part[..last], whole[..last]) }
}

// Lists the handfuls that can be picked out of this one, from none of its dice to all of them.
pub fn parts(whole: [u8]) -> List<Handful> {
  claim every part in result { is_part(part, whole) }
  claim every part: Handful {
    if is_part(part, whole) { result.has(part) }
  }

  var found: List<Handful> = [[]]
  for face, count in whole {
    // Nothing is missing for the faces so far, and each longer part starts with one of these.
    invariant every part: Handful {
      if is_part(part, whole[..face]) { found.has(part) }
    }

    spec starts = found
    found = with_next_face(found, count)
    prove every part: Handful {
      if is_part(part, whole[..face + 1]) { found.has(part) }
    } by {
      prove starts.has(part[..face])
      prove part == part[..face] + [part[face]]
    }
  }

  found
}

// Follows each of these lists of counts with every count up to `most`.
fn with_next_face(starts: [Handful], most: u8) -> List<Handful> {
  claim every longer in result {
    longer.size > 0 and starts.has(longer[..longer.size - 1]) and longer[longer.size - 1] <= most
  }

  claim every start in starts {
    every count in 0..=most { result.has(start + [u8(count)]) }
  }

  var found = List<Handful>()
  for start in starts {
    for count in 0..Int(most) + 1 { found.push(start + [u8(count)]) }
  }

  found
}

expect parts([2, 0, 1]) == [[0, 0, 0], [0, 0, 1], [1, 0, 0], [1, 0, 1], [2, 0, 0], [2, 0, 1]]
