// Gives each handful a place in a turn's scratch space, in an order that's quick to sweep through.
//
// The first three faces are the inner ones, and the rest are outer. Handfuls with the same outer
// dice form a block, in the order that a Numbering gives their inner dice. So adding an outer die
// leads to the same position in another block, and adding an inner one leads along the block, in a
// pattern that's the same for every game. A sweep then follows a few links for each block, and not
// for each handful.
import ./numbering { Numbering }

pub const inner_faces = 3

// Neighboring blocks that have the same size and number of links. None of them links to another.
pub data Run {
  start: u32,
  blocks: u32,

  // Each block has this many handfuls. Its keeps come first, and then its hands.
  size: u32,
  keeps: u32,

  // For each block in turn, the places where its linked blocks start, and the chance of the face
  // that each differs by.
  links_each: u32,
  links: List<u32> = [],
  chances: List<F64> = [],
}

pub type Blocks {
  // By the handful's number.
  pub readonly places: List<u32>,

  // The positions in a block. There may be fewer than three inner faces.
  pub readonly inner: Numbering,
  pub readonly inner_chances: List<F64>,

  // These link each block to those with one more outer die, which come after its run. The places
  // are counted from the run's end.
  pub readonly upward: List<Run> = [],

  // These link each block to those with one outer die fewer, which come before its run.
  pub readonly downward: List<Run> = [],
}

// `chances` has the chance that one die shows each face.
pub fn Blocks.new(numbering: Numbering, chances: [F64]) -> Blocks {
  inner = Numbering(min(numbering.faces, inner_faces), numbering.dice)
  var blocks = Blocks {
    places: List.filled(numbering.handfuls.size, u32(0)),
    inner_chances: copy chances[..inner.faces],
    inner,
  }

  // A block is known by its first handful, which has no inner dice.
  tiers = List.filled_by(numbering.dice + 1, dice => first_handfuls(numbering, dice))
  var start = 0
  for dice, firsts in tiers {
    for first in firsts {
      start += blocks.place(numbering, first, numbering.dice - dice, start)
    }
  }

  for dice, firsts in tiers {
    room = numbering.dice - dice
    if room > 0 and not firsts.is_empty() { blocks.link_upward(numbering, chances, firsts, room) }
    for alike in firsts.chunks_by(first => numbering.less_one(first).size) {
      blocks.link_downward(numbering, chances, alike, room)
    }
  }

  blocks
}

pub inline fn Run.end(self) -> Int { Int(@start) + Int(@blocks) * @size }

// Lists the handfuls of this many outer dice, with those that show fewer faces first.
fn first_handfuls(numbering: Numbering, dice: Size) -> List<Size> {
  var firsts = List<Size>()
  for number in numbering.starts[dice]..numbering.starts[dice + 1] {
    inner_counts = numbering.handfuls[number].first_items(inner_faces)
    if inner_counts.all(count => count == 0) { firsts.push(number) }
  }

  firsts.sorted_by(first => numbering.less_one(first).size)
}

// Places a block that has room for this many inner dice, and returns its size.
fn Blocks.place(edit self, numbering: Numbering, first: Size, room: Size, start: Size) -> Size {
  var numbers = List.filled(@inner.starts[room + 1], u32(first))
  for at in 0..@inner.starts[room] {
    for face in 0..@inner.faces {
      numbers[@inner.plus_one(at)[face]] = numbering.plus_one(numbers[at])[face]
    }
  }

  for at, number in numbers { @places[number] = u32(start + at) }
  numbers.size
}

fn Blocks.link_upward(edit self, numbering: Numbering, chances: [F64], firsts: [Size], room: Size) {
  var run = @unlinked_run(firsts, room, numbering.faces - @inner.faces)
  end = u32(run.end())
  for first in firsts {
    for larger in numbering.plus_one(first)[@inner.faces..] {
      run.links.push(@places[larger] - end)
    }

    run.chances.extend(chances[@inner.faces..])
  }

  @upward.push(run)
}

fn Blocks.link_downward(
  edit self,
  numbering: Numbering,
  chances: [F64],
  firsts: [Size],
  room: Size,
) {
  var run = @unlinked_run(firsts, room, numbering.less_one(firsts[0]).size)
  for first in firsts {
    for smaller in numbering.less_one(first) { run.links.push(@places[smaller]) }
    for face, count in numbering.handfuls[first] {
      if count > 0 { run.chances.push(chances[face]) }
    }
  }

  @downward.push(run)
}

fn Blocks.unlinked_run(self, firsts: [Size], room: Size, links_each: Size) -> Run {
  Run {
    start: @places[firsts[0]],
    blocks: u32(firsts.size),
    size: u32(@inner.starts[room + 1]),
    keeps: u32(@inner.starts[room]),
    links_each: u32(links_each),
  }
}
