// Gives each handful a place in a turn's scratch space, in an order that's quick to sweep through.
//
// The first three faces are the inner ones, and the rest are outer. Handfuls with the same outer
// dice form a block, in the order that a Numbering gives their inner dice. So adding an outer die
// leads to the same position in another block, and adding an inner one leads along the block, in a
// pattern that's the same for every game. A sweep then follows a few links for each block, and not
// for each handful.
part blocks_check

import ./numbering { Numbering, max_handfuls }

pub const inner_faces = 3

// Where one more inner die of each face leads from each position that unrolled code handles.
pub const plus_one: List<u32> = Numbering(inner_faces, 6).larger

type Place = Int where 0 <= it <= max_handfuls

// Neighboring blocks that have the same size and number of links. None of them links to another.
pub data Run {
  start: Place,
  blocks: Place,

  // Each block has this many handfuls. Its keeps come first, and then its hands.
  size: Place,
  keeps: Place,

  // For each block in turn, the places where its linked blocks start, the face that each differs
  // by, and that face's chance.
  links_each: Place,
  links: List<u32>,
  faces: List<u32>,
  chances: List<F64>,

  // This much of each linked block is read. The run stays within the first `reach` places.
  shared: Place,
  reach: Place,
}
  // These take the guards out of the sweeps' inner loops.
  where start + blocks * size <= reach,
    links.size == blocks * links_each,
    chances.size == links.size,
    links.all(link => Int(link) + shared <= reach)

pub type Blocks {
  // By the handful's number.
  pub readonly places: List<u32>,

  // The other way around: the number of the handful at each place.
  pub readonly numbers: List<u32>,

  // The same places, split in two and in rising order.
  pub readonly keep_places: List<u32> = [],
  pub readonly hand_places: List<u32> = [],

  // The positions in a block. There may be fewer than three inner faces.
  pub readonly inner: Numbering,
  pub readonly inner_chances: List<F64>,

  // The chance of the face that each of `inner.smaller` lacks.
  pub readonly inner_link_chances: List<F64>,

  // These link each block to those with one more outer die, which come after its run.
  pub readonly upward: List<Run> = [],

  // These link each block to those with one outer die fewer, which come before its run.
  pub readonly downward: List<Run> = [],
}

// `chances` has the chance that one die shows each face.
pub fn Blocks.new(numbering: Numbering, chances: [F64]) -> Blocks {
  claim result.are_right(numbering, chances)

  inner = Numbering(min(numbering.faces, inner_faces), numbering.dice)
  var blocks = Blocks {
    places: List.filled(numbering.handfuls.size, u32(0)),
    numbers: List.filled(numbering.handfuls.size, u32(0)),
    inner_chances: copy chances[..inner.faces],
    inner_link_chances: inner.handfuls.flat_map(faces_shown).map(face => chances[face]),
    inner,
  }

  // A block is known by its first handful, which has no inner dice.
  tiers = List.filled_by(numbering.dice + 1, dice => first_handfuls(numbering, dice))
  var start = 0
  for dice, firsts in tiers {
    for first in firsts {
      start += blocks.place(numbering, first, numbering.dice - dice, start)
    }
  }

  for dice, firsts in tiers {
    room = numbering.dice - dice
    if room > 0 and not firsts.is_empty() { blocks.link_upward(numbering, chances, firsts, room) }
    for alike in firsts.chunks_by(first => numbering.less_one(first).size) {
      blocks.link_downward(numbering, chances, alike, room)
    }
  }

  if not blocks.are_right(numbering, chances) { panic("the handfuls are laid out wrongly") }
  blocks
}

fn faces_shown(handful: [u8]) -> List<u32> {
  var found = List<u32>()
  for face, count in handful {
    if count > 0 { found.push(u32(face)) }
  }

  found
}

// Lists the handfuls of this many outer dice, with those that show fewer faces first.
fn first_handfuls(numbering: Numbering, dice: Size) -> List<Size> {
  var firsts = List<Size>()
  for number in numbering.starts[dice]..numbering.starts[dice + 1] {
    inner_counts = numbering.handfuls[number].first_items(inner_faces)
    if inner_counts.all(count => count == 0) { firsts.push(number) }
  }

  firsts.sorted_by(first => numbering.less_one(first).size)
}

// Places a block that has room for this many inner dice, and returns its size.
fn Blocks.place(edit self, numbering: Numbering, first: Size, room: Size, start: Size) -> Size {
  var numbers = List.filled(@inner.starts[room + 1], u32(first))
  for at in 0..@inner.starts[room] {
    for face in 0..@inner.faces {
      numbers[@inner.plus_one(at)[face]] = numbering.plus_one(numbers[at])[face]
    }
  }

  for at, number in numbers {
    place = u32(start + at)
    @places[number] = place
    @numbers[place] = number
    if at < @inner.starts[room] { @keep_places.push(place) } else { @hand_places.push(place) }
  }

  numbers.size
}

fn Blocks.link_upward(edit self, numbering: Numbering, chances: [F64], firsts: [Size], room: Size) {
  (keeps, size) = (@inner.starts[room], @inner.starts[room + 1])
  outer = List.filled_by(numbering.faces - @inner.faces, at => u32(@inner.faces + at))
  faces = outer.repeat(firsts.size)

  // allow(slow-guard): each link is checked once here, and not in every sweep
  @upward.push(Run {
    start: @places[firsts[0]],
    blocks: firsts.size,
    size,
    keeps,
    links_each: outer.size,
    links: firsts.flat_map(first => {
      numbering.plus_one(first)[@inner.faces..].map(larger => @places[larger])
    }),
    chances: faces.map(face => chances[face]),
    faces,
    shared: keeps,
    reach: @places.size,
  })
}

fn Blocks.link_downward(
  edit self,
  numbering: Numbering,
  chances: [F64],
  firsts: [Size],
  room: Size,
) {
  (keeps, size) = (@inner.starts[room], @inner.starts[room + 1])
  faces = firsts.flat_map(first => faces_shown(numbering.handfuls[first]))

  // allow(slow-guard): each link is checked once here, and not in every sweep
  @downward.push(Run {
    start: @places[firsts[0]],
    blocks: firsts.size,
    size,
    keeps,
    links_each: numbering.less_one(firsts[0]).size,
    links: firsts.flat_map(first => numbering.less_one(first).map(smaller => @places[smaller])),
    chances: faces.map(face => chances[face]),
    faces,
    shared: size,
    reach: @places.size,
  })
}
