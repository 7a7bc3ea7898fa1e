// Numbers every handful of up to a game's number of dice, so that a handful is an index.
//
// Smaller handfuls come first, from the empty one at 0 to the hands, which have all of the dice.
// Those of one size are ordered by their highest die, then their next highest, and so on.
part proofs/numbering

import ./handful { DiceCount, Handful, adds_die, dice_count, dice_in, has_later_faces, is_later }

// Each core keeps several values for every handful while it solves.
pub const max_handfuls = 1 << 20

pub type Numbering {
  pub readonly faces: Size,
  pub readonly dice: DiceCount,
  pub readonly handfuls: List<Handful>,

  // The handfuls of n dice have the numbers starts[n]..starts[n + 1].
  pub readonly starts: List<Size>,

  // below[n][face] counts the handfuls of n + 1 dice that show only earlier faces.
  below: List<List<Size>>,

  // For all but the hands, larger[number * faces + face] is that handful with one more die.
  pub readonly larger: List<u32> = [],

  // smaller[smaller_starts[number]..smaller_starts[number + 1]] has that handful less one die, once
  // for each face that it shows.
  pub readonly smaller: List<u32> = [],
  pub readonly smaller_starts: List<u32> = [0],
}

// How many handfuls of this many dice there are, if a die has this many faces.
spec fn count_of(faces: Int, dice: Int) -> Int {
  decreases max(faces + dice, 0)
  claim result >= 0

  if dice == 0 { return 1 }
  if dice < 0 or faces <= 0 { return 0 }
  count_of(faces - 1, dice) + count_of(faces, dice - 1)
}

// Where the dice that show the first few faces come, among the handfuls of that many dice.
spec fn rank(handful: [u8], faces: Int) -> Int {
  if faces <= 0 or faces > handful.size { return 0 }
  rank(handful, faces - 1)
    + count_of(faces, dice_count(handful[..faces]))
    - count_of(faces, dice_count(handful[..faces - 1]))
}

// How many handfuls have fewer dice than this. Their missing dice could be said to show a blank.
pub spec fn start_of(faces: Int, dice: Int) -> Int { count_of(faces + 1, dice - 1) }

pub spec fn number_of(handful: [u8]) -> Int {
  opaque
  start_of(handful.size, dice_count(handful)) + rank(handful, handful.size)
}

// A handful's number says how many dice it has.
pub proof fn fewer_dice_come_first(handful: [u8], dice: Int) {
  claim number_of(handful) >= 0
  claim (dice_count(handful) < dice) == (number_of(handful) < start_of(handful.size, dice))

  rank_is_in_range(handful, handful.size)
  own = dice_count(handful)
  if own >= dice { count_grows(handful.size + 1, dice - 1, own - 1) }
}

pub proof fn starts_rise(faces: Size, fewer: Int, more: Int) {
  require fewer <= more
  claim start_of(faces, fewer) <= start_of(faces, more)
}

pub proof fn numbers_differ(a: [u8], b: [u8]) {
  require a.size == b.size
  claim if number_of(a) == number_of(b) { a == b }

  if number_of(a) == number_of(b) {
    fewer_dice_come_first(a, dice_count(b))
    fewer_dice_come_first(a, dice_count(a))
    fewer_dice_come_first(b, dice_count(a))
    ranks_differ(a, b, a.size)
  }
}

pub proof fn later_handfuls_have_higher_numbers(a: [u8], b: [u8]) {
  require a.size == b.size
  claim is_later(a, b) == (number_of(a) > number_of(b))

  fewer_dice_come_first(a, dice_count(b))
  fewer_dice_come_first(b, dice_count(a))
  if dice_count(a) == dice_count(b) { later_faces_rank_higher(a, b, a.size) }
}

// Each handful of up to this many dice is listed, at its number.
pub spec fn Numbering.is_listed(self, dice: Int) -> Bool {
  @starts.size == dice + 2
    and @below.size == dice
    and @handfuls.size == start_of(@faces, dice + 1)
    and (every size, start in @starts { start == start_of(@faces, size) })
    and (every size, row in @below { is_row(row, @faces, size + 1) })
    and is_in_order(@handfuls, @faces)
}

spec fn is_row(row: [Size], faces: Int, dice: Int) -> Bool {
  row.size == faces and every face, count in row { count == count_of(face, dice) }
}

spec fn is_in_order(handfuls: [Handful], faces: Int) -> Bool {
  every number, handful in handfuls { handful.size == faces and number_of(handful) == number }
}

// The links from the first few keeps each add the right die.
pub spec fn Numbering.is_linked(self, keeps: Int) -> Bool {
  0 <= keeps <= @handfuls.size and @larger.size == keeps * @faces and every number in 0..keeps {
    every face in 0..@faces {
      is_link(@handfuls, number, face, @larger[number * @faces + face])
    }
  }
}

pub spec fn is_link(handfuls: [Handful], number: Int, face: Int, larger: Int) -> Bool {
  0 <= number < handfuls.size
    and 0 <= larger < handfuls.size
    and adds_die(handfuls[number], face, handfuls[larger])
}

pub spec fn Numbering.is_right(self) -> Bool {
  @is_listed(@dice) and @is_linked(start_of(@faces, @dice))
}

// Says whether there are few enough handfuls to number. There are (faces + dice) choose dice.
pub fn fits(faces: Size, dice: DiceCount) -> Bool {
  var count: i128 = 1
  for size in 1..=dice {
    count = count * (faces + size) / size
    if count > max_handfuls { return false }
  }

  true
}

pub fn Numbering.new(faces: Size, dice: DiceCount) -> Numbering {
  require faces > 0, fits(faces, dice)
  claim result.faces == faces and result.dice == dice and result.is_right()

  var numbering = Numbering {
    faces,
    dice,
    handfuls: [List.filled(faces, u8(0))],
    starts: [0, 1],
    below: [],
  }

  proof low_faces_come_first(numbering.handfuls[0], 0, faces)
  for size in 0..dice { numbering.list_one_larger(size) }
  for number in 0..numbering.handfuls.size { numbering.link(number) }
  numbering
}

// The number of the first handful that has all of the dice.
pub fn Numbering.first_hand(self) -> Size { @starts[@dice] }

pub fn Numbering.hands(self) -> [Handful] { @handfuls[@first_hand()..] }

// The numbers of a keep with one more die, for each face.
pub inline fn Numbering.plus_one(self, number: Size) -> [u32] { @larger.chunk(number, @faces) }

// Says whether one more die of this face turns the first handful into the second.
pub fn Numbering.leads(self, number: Size, face: Int, larger: Size) -> Bool {
  claim if result and @is_right() { is_link(@handfuls, number, face, larger) }

  number < @first_hand() and 0 <= face < @faces and @larger[number * @faces + face] == larger
}

// The numbers of a handful less one die, for each face that it shows.
pub inline fn Numbering.less_one(self, number: Size) -> [u32] {
  @smaller[@smaller_starts[number]..@smaller_starts[number + 1]]
}

// Counts the handfuls that come before this one, a die at a time from its lowest.
pub fn Numbering.number(self, handful: [u8]) -> Size {
  require handful.size == @faces, dice_in(handful) <= @dice
  claim if @is_listed(@dice) {
    result == number_of(handful) and result < @handfuls.size and @handfuls[result] == handful
  }

  var size = 0, before = 0
  for face, count in handful {
    invariant size == dice_count(handful[..face])

    // The dice so far are ranked as a handful of their own.
    invariant if @is_listed(@dice) { before == rank(handful, face) }

    spec lower = size
    for die in 0..count {
      invariant size == lower + die
      invariant if @is_listed(@dice) {
        before == rank(handful, face) + count_of(face + 1, size) - count_of(face + 1, lower)
      }

      before += @below[size][face]
      size += 1
    }
  }

  proof fewer_dice_come_first(handful, @dice + 1)
  prove if @is_listed(@dice) { @handfuls[number_of(handful)] == handful } by {
    numbers_differ(@handfuls[number_of(handful)], handful)
  }

  @starts[size] + before
}

// Lists the handfuls of size + 1 dice, by adding a highest die to those of this size.
fn Numbering.list_one_larger(edit self, size: Size) {
  proved require @is_listed(size)
  claim @is_listed(size + 1)

  start = @handfuls.size
  var below = List<Size>()
  for face in 0..@faces {
    invariant is_in_order(@handfuls, @faces) and is_row(below, face, size + 1)
    invariant @handfuls.size == start + count_of(face, size + 1)

    below.push(@handfuls.size - start)
    proof count_grows_with_faces(face + 1, @faces, size)
    for number in @starts[size]..start {
      invariant @handfuls.size == start + count_of(face, size + 1) + number - @starts[size]
      invariant number - @starts[size] <= count_of(face + 1, size)

      spec smaller = @handfuls[number]
      proof fewer_dice_come_first(smaller, size)
      proof fewer_dice_come_first(smaller, size + 1)
      proof low_faces_come_first(smaller, face + 1, @faces)
      proof rank_is_in_range(smaller, face + 1)
      if @handfuls[number][face + 1..].any(count => count > 0) { break }
      var handful = copy @handfuls[number]
      handful[face] += 1
      proof adding_a_highest_die(smaller, handful, face)
      prove number_of(handful) == @handfuls.size
      @handfuls.push(handful)
    }
  }

  @below.push(below)
  @starts.push(@handfuls.size)
}

// Records the handfuls that differ from this one by a single die.
fn Numbering.link(edit self, number: Size) {
  spec keeps = start_of(old @faces, old @dice)
  proved require @is_listed(@dice) and @is_linked(min(number, keeps))
  claim @is_listed(@dice) and @is_linked(min(number + 1, keeps))

  var handful = copy @handfuls[number]
  for face in 0..@faces {
    invariant @larger.size == (old @larger).size + if number < keeps { face } else { 0 }
    invariant if number < keeps {
      every earlier in 0..face {
        is_link(@handfuls, number, earlier, @larger[number * @faces + earlier])
      }
    }

    if number < @first_hand() {
      handful[face] += 1
      @larger.push(u32(@number(handful)))
      handful[face] -= 1
    }

    if handful[face] > 0 {
      handful[face] -= 1
      @smaller.push(u32(@number(handful)))
      handful[face] += 1
    }
  }

  @smaller_starts.push(u32(@smaller.size))
}
