// Measures the points that can still be added to a sheet. They're counted in ticks, above the least
// that its open boxes can score, so a game that scores in thousands has the same ticks as one that
// scores in ones.
import ./census { count_needs }
import ./game { BoxId, each_box }
import ./input { Mistake }
import ./layout { max_states }
import ./outcomes { highest_of }
import ./scale { Scale }
import ./setup { Setup }
import ./sheet { Sheet }
import ./spans { Shifted, Span, is_tidy, union_up_to }

// Following the totals takes memory for each state and each total, so the limit is on their
// product. Counting them takes memory too, which is why a few states count as more.
const max_size = 5_000_000_000
const fewest_states = 5000

pub type Ruler {
  // The least that the open boxes can score, and the points in one tick.
  least: Int,
  tick: Int,

  // Each box's lowest score.
  lowest: List<Int>,
}

// What can still be added to a sheet, in ticks: a bonus that's in reach, and one of the scores in
// each open box.
type Addends { bonus: u32, boxes: Map<BoxId, List<u32>> }

// Covers this sheet and those that can follow it.
pub fn Ruler.new(setup: Setup, first: Sheet) -> Ruler {
  lowest = List.filled_by(setup.game.boxes.size, box => setup.outcomes.scores(box)[0])
  var least = 0, divisor = bonus_in_reach(setup, first)
  each_box(first.open_boxes(setup.game), box => {
    least += lowest[box]
    for points in setup.outcomes.scores(box) { divisor = divisor.gcd(points - lowest[box]) }
  })

  Ruler { least, tick: if divisor == 0 { 1 } else { divisor }, lowest }
}

// The ticks for a turn that ends in this box, and adds these points with any bonus.
pub fn Ruler.ticks(self, box: BoxId, points: Int) -> u32 { u32((points - @lowest[box]) / @tick) }

// The points that the rest of the game adds to the first sheet, if its turns add these ticks.
pub fn Ruler.points(self, ticks: Int) -> Int { @least + ticks * @tick }

// Refuses a sheet that has too many totals to follow. This needs no table.
pub fn check_totals(setup: Setup, first: Sheet) {
  (addends, most) = (Addends(setup, first), most_totals(setup, first))

  // Counting takes time for each score, and a few of them are often enough to pass the limit. A
  // sample's sums are all among the real ones, so it never refuses a sheet that has room.
  for one_in in [256, 16, 1] {
    if addends.sample(one_in).sums(most) is none {
      fail Mistake {
        message: "there are too many totals to follow from this sheet, which has room for "
          + "{most.with_commas()}",
      }
    }
  }
}

fn most_totals(setup: Setup, first: Sheet) -> Int {
  open = first.open_boxes(setup.game)
  scale = Scale(setup.game, setup.outcomes, first)

  // Each box outside the bonus doubles the states.
  states = count_needs(scale, max_states) << (open.count_ones() - scale.scores.size)
  max_size / max(states, fewest_states)
}

fn Addends.new(setup: Setup, first: Sheet) -> Addends {
  ruler = Ruler(setup, first)
  var boxes = Map<BoxId, List<u32>>()
  each_box(first.open_boxes(setup.game), box => {
    boxes[box] = setup.outcomes.scores(box).map(points => ruler.ticks(box, points))
  })

  Addends { bonus: u32(bonus_in_reach(setup, first) / ruler.tick), boxes }
}

// Keeps one in so many of each box's scores. Each box takes a different one from each stretch of
// them. Boxes often have the same scores, and if they kept the same ones, many of their sums would
// be equal, and the sample would be less likely to pass the limit.
fn Addends.sample(self, one_in: Size) -> Addends {
  var boxes = Map<BoxId, List<u32>>()
  for box, scores in @boxes {
    boxes[box] = scores.chunks(one_in).map(stretch => stretch[box % stretch.size])
  }

  Addends { bonus: @bonus, boxes }
}

// Returns all that these can add up to, with or without the bonus, or none if there are more than
// `most` sums. No slot can have other totals than those.
fn Addends.sums(self, most: Int) -> List<Span>? {
  var sums = try with_any_of([Span { start: 0, end: 1 }], [0, @bonus], most)
  for _, scores in @boxes { sums = try with_any_of(sums, scores, most) }
  sums
}

fn with_any_of(sums: [Span], shifts: [u32], most: Int) -> List<Span>? {
  proved require is_tidy(sums)
  claim if result is some(more) { is_tidy(more) }

  union_up_to(shifts.map(shift => Shifted { spans: sums, shift }), most)
}

// This is 0 if there's no bonus, if it's been paid or if the open boxes can't earn it.
fn bonus_in_reach(setup: Setup, sheet: Sheet) -> Int {
  bonus = setup.game.bonus else return 0
  var most = 0
  each_box(sheet.open_bonus_boxes(setup.game), box => {
    most += highest_of(setup.outcomes.scores(box))
  })

  if 0 < sheet.needed <= most { bonus.points } else { 0 }
}
