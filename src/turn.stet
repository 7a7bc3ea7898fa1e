// Solves one turn, backward from its last roll, for a sheet in each lane. A value is the number of
// points that are still to come, on average.
import ./game { BoxId, BoxSet }
import ./lanes { Lanes, add_times, lanes, raise }
import ./layout { Layout }
import ./setup { Setup }
import ./sheet { Sheet }
import ./sweeps

// The value of scoring in a box that's already filled.
const forbidden = -F64.infinity()

pub type Turn {
  // The boxes that are open on any of the sheets.
  pub readonly open: BoxSet = 0,

  // For each outcome of those boxes: its points, any bonus, and the value of the next sheet.
  pub readonly endings: List<Lanes>,

  // A value at the place of each handful. Each step says what it leaves here.
  pub readonly values: List<Lanes>,
}

// A Turn is scratch space, which can be used for one group of sheets after another.
pub fn Turn.new(setup: Setup) -> Turn {
  Turn {
    endings: List.filled(setup.outcomes.points.size, [0.0; lanes]),
    values: List.filled(setup.numbering.handfuls.size, [0.0; lanes]),
  }
}

// Returns the value of each sheet, before its first roll.
pub fn Turn.solve(edit self, setup: Setup, layout: Layout, table: [F64], sheets: [Sheet]) -> Lanes {
  @start(setup, layout, table, sheets)
  for _ in 0..setup.game.rerolls {
    @value_keeps(setup)
    @choose_keeps(setup)
  }

  average_first_roll(setup, @values)
}

// Gives each hand the value of its best box. `table` has to cover the sheets with fewer open boxes.
pub fn Turn.start(edit self, setup: Setup, layout: Layout, table: [F64], sheets: [Sheet]) {
  require 1 <= sheets.size <= lanes

  @open = 0
  for sheet in sheets { @open |= setup.game.all_boxes() & ~sheet.filled }
  each_box(@open, box => {
    endings = setup.outcomes.starts
    look_up_endings(
      setup,
      layout,
      table,
      sheets,
      box,
      edit @endings[endings[box]..endings[box + 1]],
    )
  })

  choose_boxes(setup, @open, @endings, edit @values)
}

// Gives each smaller handful the value of keeping it, and rolling the rest to make a hand.
pub inline fn Turn.value_keeps(edit self, setup: Setup) {
  sweeps.value_keeps(setup.blocks, edit @values)
}

// Gives each hand its value with one more reroll: the best of what it had and of its keeps.
pub inline fn Turn.choose_keeps(edit self, setup: Setup) {
  sweeps.choose_keeps(setup.blocks, edit @values)
}

pub inline fn each_box(boxes: BoxSet, visit: fn(Int)) {
  var remaining = boxes
  while remaining != 0 {
    visit(remaining.trailing_zeros())
    remaining &= remaining - 1  // This clears the lowest bit that's set.
  }
}

// Fills in the value of each of one box's outcomes. Lanes that have no sheet keep what they had.
fn look_up_endings(
  setup: Setup,
  layout: Layout,
  table: [F64],
  sheets: [Sheet],
  box: BoxId,
  edit endings: [Lanes],
) {
  scores = setup.outcomes.scores(box)
  for k, sheet in sheets {
    if not sheet.is_open(box) {
      for edit ending in endings { ending[k] = forbidden }
      continue
    }

    for at, points in scores {
      (next, bonus) = sheet.fill(setup.game, box, points)
      endings[at][k] = F64(points + bonus) + table[layout.slot(next)]
    }
  }
}

simd fn choose_boxes(setup: Setup, open: BoxSet, endings: [Lanes], edit values: [Lanes]) {
  boxes = setup.game.boxes.size
  for hand, place in setup.hand_places() {
    outcomes = setup.outcomes.of_hand[hand * boxes..][..boxes]
    var best = [forbidden; lanes]
    each_box(open, box => raise(edit best, endings[outcomes[box]]))
    values[place] = best
  }
}

simd fn average_first_roll(setup: Setup, values: [Lanes]) -> Lanes {
  var sum = [0.0; lanes]
  for hand, place in setup.hand_places() {
    add_times(edit sum, F64(setup.hand_counts[hand]), values[place])
  }

  for k in 0..lanes { sum[k] /= F64(setup.possible_rolls) }
  sum
}
