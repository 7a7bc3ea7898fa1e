// The faces of a die, and what a hand scores in a box.

// Table values are floats. This keeps a whole sheet's total precise far below a hundredth.
pub const max_points = 1_000_000

pub type Points = Int where 0 <= it <= max_points

// `sides` is how many of the die's sides show this face.
pub data Face { name: Text, points: Points, sides: Size }

// A hand that misses any of the conditions scores 0.
pub data ScoreBox { name: Text, formula: Formula, conditions: List<Condition> = [] }

// Faces are given by their position in the game's list.
pub type Formula =
  | fixed(Points)
  | sum                                     // the points of all the dice
  | sum_of(faces: List<Size>)               // the points of the dice that show these faces
  | per(points: Points, faces: List<Size>)  // so much for each die that shows one of them
  | sum_of_alike(sizes: List<Size>)         // the points of the best groups of these sizes

pub type Condition =
  | alike(sizes: List<Size>)  // groups of at least these sizes, each of a different face
  | run(length: Size)         // this many faces that are next to each other in the game's list
  | has(faces: List<Size>)    // these dice, so a face that's listed twice is needed twice
  | only(faces: List<Size>)   // no other faces
  | sum_at_least(Points)
  | sum_at_most(Points)

pub fn ScoreBox.score(self, faces: [Face], hand: [u8]) -> Int {
  require hand.size == faces.size
  claim result >= 0

  if not @conditions.all(condition => condition.is_met(faces, hand)) { return 0 }
  match @formula {
    :fixed(points) => points
    :sum => add_up(hand, face => faces[face].points)
    :sum_of(chosen) => add_up(hand, face => if chosen.has(face) { faces[face].points } else { 0 })
    :per(points, chosen) => add_up(hand, face => if chosen.has(face) { points } else { 0 })
    :sum_of_alike(sizes) => best_groups(faces, hand, sizes) else 0
  }
}

fn Condition.is_met(self, faces: [Face], hand: [u8]) -> Bool {
  match self {
    :alike(sizes) => best_groups(faces, hand, sizes) is not none
    :run(length) => longest_run(hand) >= length
    :has(needed) => needed.all(face => hand[face] >= needed.count(other => other == face))
    :only(allowed) => add_up(hand, face => Int(not allowed.has(face))) == 0
    :sum_at_least(least) => add_up(hand, face => faces[face].points) >= least
    :sum_at_most(most) => add_up(hand, face => faces[face].points) <= most
  }
}

// Adds up an amount for each die, which depends on its face. Finding the amount may take a search,
// so that's skipped for the faces that aren't showing.
fn add_up(hand: [u8], amount: fn(Size) -> Int) -> Int {
  var total = 0
  for face, count in hand {
    if count > 0 { total += count * amount(face) }
  }

  total
}

// Returns the most points that groups of these sizes can hold, or none if the hand hasn't got them.
// The largest group chooses first. Any face that it could use would also do for a smaller group, so
// its choice never shuts one out.
fn best_groups(faces: [Face], hand: [u8], sizes: [Size]) -> Int? {
  var unused = copy hand, total = 0
  for size in reverse sizes.sorted() {
    var best: Size? = none
    for face, count in unused {
      if count < size { continue }
      if best is some(rival) and faces[rival].points >= faces[face].points { continue }
      best = face
    }

    face = try best
    unused[face] = 0
    total += size * faces[face].points
  }

  total
}

fn longest_run(hand: [u8]) -> Int {
  var longest = 0, length = 0
  for count in hand {
    length = if count > 0 { length + 1 } else { 0 }
    longest = max(longest, length)
  }

  longest
}
