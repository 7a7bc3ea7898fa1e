// Numbers every handful of up to a game's number of dice, so that a handful is an index.
//
// Smaller handfuls come first, from the empty one at 0 to the hands, which have all of the dice.
// Those of one size are ordered by their highest die, then their next highest, and so on.
import ./handful { DiceCount, Handful, dice_in }

// Each core keeps several values for every handful while it solves.
pub const max_handfuls = 1 << 20

pub type Numbering {
  pub readonly faces: Size,
  pub readonly dice: DiceCount,
  pub readonly handfuls: List<Handful>,

  // The handfuls of n dice have the numbers starts[n]..starts[n + 1].
  pub readonly starts: List<Size>,

  // below[n][face] counts the handfuls of n + 1 dice that show only earlier faces.
  below: List<List<Size>>,

  // For all but the hands, larger[number * faces + face] is that handful with one more die.
  pub readonly larger: List<u32> = [],

  // smaller[smaller_starts[number]..smaller_starts[number + 1]] has that handful less one die, once
  // for each face that it shows.
  pub readonly smaller: List<u32> = [],
  pub readonly smaller_starts: List<u32> = [0],
}

// Says whether there are few enough handfuls to number. There are (faces + dice) choose dice.
pub fn fits(faces: Size, dice: DiceCount) -> Bool {
  var count: i128 = 1
  for size in 1..=dice {
    count = count * (faces + size) / size
    if count > max_handfuls { return false }
  }

  true
}

pub fn Numbering.new(faces: Size, dice: DiceCount) -> Numbering {
  require faces > 0, fits(faces, dice)

  var numbering = Numbering {
    faces,
    dice,
    handfuls: [List.filled(faces, u8(0))],
    starts: [0, 1],
    below: [],
  }

  for size in 0..dice { numbering.list_one_larger(size) }
  for number in 0..numbering.handfuls.size { numbering.link(number) }
  numbering
}

// The number of the first handful that has all of the dice.
pub fn Numbering.first_hand(self) -> Size { @starts[@dice] }

pub fn Numbering.hands(self) -> [Handful] { @handfuls[@first_hand()..] }

// The numbers of a keep with one more die, for each face.
pub inline fn Numbering.plus_one(self, number: Size) -> [u32] { @larger.chunk(number, @faces) }

// The numbers of a handful less one die, for each face that it shows.
pub inline fn Numbering.less_one(self, number: Size) -> [u32] {
  @smaller[@smaller_starts[number]..@smaller_starts[number + 1]]
}

// Counts the handfuls that come before this one, a die at a time from its lowest.
pub fn Numbering.number(self, handful: [u8]) -> Size {
  require handful.size == @faces, dice_in(handful) <= @dice

  var size = 0, before = 0
  for face, count in handful {
    for _ in 0..count {
      before += @below[size][face]
      size += 1
    }
  }

  @starts[size] + before
}

// Lists the handfuls of size + 1 dice, by adding a highest die to those of this size.
fn Numbering.list_one_larger(edit self, size: Size) {
  start = @handfuls.size
  var below = List<Size>()
  for face in 0..@faces {
    below.push(@handfuls.size - start)
    for number in @starts[size]..start {
      if @handfuls[number][face + 1..].any(count => count > 0) { break }
      var handful = copy @handfuls[number]
      handful[face] += 1
      @handfuls.push(handful)
    }
  }

  @below.push(below)
  @starts.push(@handfuls.size)
}

// Records the handfuls that differ from this one by a single die.
fn Numbering.link(edit self, number: Size) {
  var handful = copy @handfuls[number]
  for face in 0..@faces {
    if number < @first_hand() {
      handful[face] += 1
      @larger.push(u32(@number(handful)))
      handful[face] -= 1
    }

    if handful[face] > 0 {
      handful[face] -= 1
      @smaller.push(u32(@number(handful)))
      handful[face] += 1
    }
  }

  @smaller_starts.push(u32(@smaller.size))
}
