// Solves one turn, backward from its last roll. Nearly all of the program's time is spent here.
//
// The steps are the same for every sheet, so several sheets are solved side by side, one in each
// lane of a vector. A value is the number of points that are still to come, on average.
import ./game { BoxId, BoxSet }
import ./layout { Layout }
import ./setup { Setup }
import ./sheet { Sheet }

// With 8, a large game took half as long again. With 32 it was only a tenth faster.
pub const lanes = 16

// A number for each of the sheets.
pub type Lanes = [F64; lanes]

// The value of scoring in a box that's already filled.
const forbidden = -F64.infinity()

pub type Turn {
  // The boxes that are open on any of the sheets.
  pub readonly open: BoxSet = 0,

  // For each outcome of those boxes: its points, any bonus, and the value of the next sheet.
  pub readonly endings: List<Lanes>,

  // A value for each handful. Each step says what it leaves here.
  pub readonly values: List<Lanes>,
}

// A Turn is scratch space, which can be used for one group of sheets after another.
pub fn Turn.new(setup: Setup) -> Turn {
  Turn {
    endings: List.filled(setup.outcomes.points.size, [0.0; lanes]),
    values: List.filled(setup.numbering.handfuls.size, [0.0; lanes]),
  }
}

// Returns the value of each sheet, before its first roll.
pub fn Turn.solve(edit self, setup: Setup, layout: Layout, table: [F64], sheets: [Sheet]) -> Lanes {
  @start(setup, layout, table, sheets)
  for _ in 0..setup.game.rerolls {
    @value_keeps(setup)
    @choose_keeps(setup)
  }

  average_first_roll(setup, @values[setup.numbering.first_hand()..])
}

// Gives each hand the value of its best box. `table` has to cover the sheets with fewer open boxes.
pub fn Turn.start(edit self, setup: Setup, layout: Layout, table: [F64], sheets: [Sheet]) {
  require 1 <= sheets.size <= lanes

  @open = 0
  for sheet in sheets { @open |= setup.game.all_boxes() & ~sheet.filled }
  each_box(@open, box => {
    endings = setup.outcomes.starts
    look_up_endings(
      setup,
      layout,
      table,
      sheets,
      box,
      edit @endings[endings[box]..endings[box + 1]],
    )
  })

  choose_boxes(setup, @open, @endings, edit @values[setup.numbering.first_hand()..])
}

// Gives each smaller handful the value of keeping it, and rolling the rest to make a hand.
//
// Rolling several dice is the same as rolling one at a time. So this is an average over the faces
// of a single die, and not over all the ways that the rest could fall.
pub simd fn Turn.value_keeps(edit self, setup: Setup) {
  faces = setup.face_chances.size
  for kept in reverse 0..setup.numbering.first_hand() {
    larger = setup.numbering.larger[kept * faces..][..faces]
    var sum = [0.0; lanes]
    for face, chance in setup.face_chances {
      value = @values[larger[face]]
      for k in 0..lanes { sum[k] += chance * value[k] }
    }

    @values[kept] = sum
  }
}

// Gives each hand its value with one more reroll: the best of what it had and of its keeps.
//
// The best part of a handful is the whole, or else the best part of what's left without one die.
pub simd fn Turn.choose_keeps(edit self, setup: Setup) {
  starts = setup.numbering.smaller_starts
  for number in 1..@values.size {
    var best = @values[number]
    for smaller in setup.numbering.smaller[starts[number]..starts[number + 1]] {
      raise(edit best, @values[smaller])
    }

    @values[number] = best
  }
}

pub inline fn each_box(boxes: BoxSet, visit: fn(Int)) {
  var remaining = boxes
  while remaining != 0 {
    visit(remaining.trailing_zeros())
    remaining &= remaining - 1  // This clears the lowest bit that's set.
  }
}

// Fills in the value of each of one box's outcomes. Lanes that have no sheet keep what they had.
fn look_up_endings(
  setup: Setup,
  layout: Layout,
  table: [F64],
  sheets: [Sheet],
  box: BoxId,
  edit endings: [Lanes],
) {
  scores = setup.outcomes.scores(box)
  for k, sheet in sheets {
    if not sheet.is_open(box) {
      for edit ending in endings { ending[k] = forbidden }
      continue
    }

    for at, points in scores {
      (next, bonus) = sheet.fill(setup.game, box, points)
      endings[at][k] = F64(points + bonus) + table[layout.slot(next)]
    }
  }
}

simd fn choose_boxes(setup: Setup, open: BoxSet, endings: [Lanes], edit hands: [Lanes]) {
  boxes = setup.game.boxes.size
  for hand in 0..hands.size {
    outcomes = setup.outcomes.of_hand[hand * boxes..][..boxes]
    var best = [forbidden; lanes]
    each_box(open, box => raise(edit best, endings[outcomes[box]]))
    hands[hand] = best
  }
}

simd fn average_first_roll(setup: Setup, hands: [Lanes]) -> Lanes {
  var sum = [0.0; lanes]
  for hand, count in setup.hand_counts {
    value = hands[hand]
    for k in 0..lanes { sum[k] += F64(count) * value[k] }
  }

  for k in 0..lanes { sum[k] /= F64(setup.possible_rolls) }
  sum
}

inline fn raise(edit best: Lanes, other: Lanes) {
  for k in 0..lanes {
    best[k] = if best[k] > other[k] { best[k] } else { other[k] }
  }
}
