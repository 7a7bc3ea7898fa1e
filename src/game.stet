// The rules of one game, as its designer gave them.
import ./handful { DiceCount }
import ./input { Mistake }
import ./scoring { Face, Points, ScoreBox }

// Each box doubles the table, and this many would fill the largest one.
pub const max_boxes = 28
pub const max_rerolls = 100

pub type Rerolls = Int where 0 <= it <= max_rerolls

// A box's position in the game's list.
pub type BoxId = Int where 0 <= it < max_boxes

// A set of boxes, in which box n is bit n.
pub type BoxSet = u32

// It's paid once, when the scores in these boxes add up to the target.
pub data Bonus { points: Points, target: Points, boxes: BoxSet }

pub data Game {
  faces: List<Face>,
  dice: DiceCount,
  rerolls: Rerolls,
  boxes: List<ScoreBox>,
  bonus: Bonus?,
} where 1 <= boxes.size <= max_boxes

pub fn has_box(set: BoxSet, box: BoxId) -> Bool { (set >> box) & 1 == 1 }

pub spec fn has_boxes(set: BoxSet, part: BoxSet) -> Bool { set & part == part }

pub fn with_box(set: BoxSet, box: BoxId) -> BoxSet {
  claim every other in 0..28 {
    has_box(result, other) == (other == box or has_box(set, other))
  }

  set | (u32(1) << box)
}

pub fn without_box(set: BoxSet, box: BoxId) -> BoxSet { set & ~(u32(1) << box) }

pub inline fn each_box(boxes: BoxSet, visit: fn(BoxId)) {
  var remaining = boxes
  while remaining != 0 {
    visit(remaining.trailing_zeros())
    remaining &= remaining - 1  // This clears the lowest bit that's set.
  }
}

// Steps through the subsets of these boxes in rising order, from the empty set to the whole one.
pub inline fn next_subset(boxes: BoxSet, subset: BoxSet) -> BoxSet {
  proved require has_boxes(boxes, subset) and subset != boxes
  claim has_boxes(boxes, result) and result > subset
  claim every other: BoxSet {
    if has_boxes(boxes, other) { other <= subset or other >= result }
  }

  ((subset | ~boxes) +% 1) & boxes  // The carry passes over the other boxes.
}

// How many of a die's sides show each face.
pub fn Game.sides(self) -> List<Int> { @faces.map(face => Int(face.sides)) }

pub fn Game.all_boxes(self) -> BoxSet { (u32(1) << @boxes.size) - 1 }

// Lists these boxes in the game's order.
pub fn Game.box_names(self, boxes: BoxSet) -> Text {
  var names = List<Str>()
  each_box(boxes, box => names.push(@boxes[box].name))
  names.join(", ")
}

pub fn Game.counts_for_bonus(self, box: BoxId) -> Bool {
  @bonus is some(bonus) and has_box(bonus.boxes, box)
}

pub fn Game.score(self, box: BoxId, hand: [u8]) -> Int { @boxes[box].score(@faces, hand) }

pub fn find_face(faces: [Face], name: Str) -> Size {
  faces.find_where(face => face.name == name)
    else fail Mistake { message: "there's no face called '{name}'" }
}

pub fn find_box(boxes: [ScoreBox], name: Str) -> BoxId {
  boxes.find_where(box => box.name == name)
    else fail Mistake { message: "there's no box called '{name}'" }
}
