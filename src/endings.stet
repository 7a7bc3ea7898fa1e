// Values each way that a turn can end, and finds the best for each hand, for a sheet in each lane.
import cpu/simd
import cpu/simd512
import ./game { BoxSet, each_box, has_box, without_box }
import ./lanes { Lanes, is_any_above, lanes, raise, zeros }
import ./layout { Layout }
import ./setup { Setup }
import ./sheet { Sheet }

// The value of scoring in a box that's already filled.
pub const forbidden = -F64.infinity()

pub type Endings {
  // The boxes that are open on any of the sheets.
  pub readonly open: BoxSet = 0,

  // For each outcome of those boxes: its points, any bonus, and the value of the next sheet.
  pub readonly values: List<Lanes>,
}

// Endings are scratch space, which can be used for one group of sheets after another.
pub fn Endings.new(setup: Setup) -> Endings {
  Endings { values: List.filled(setup.outcomes.points.size, zeros) }
}

// `table` has to cover the sheets with fewer open boxes. Spare lanes repeat the last sheet.
pub simd fn Endings.look_up(
  edit self,
  setup: Setup,
  layout: Layout,
  table: [F64],
  sheets: [Sheet],
) {
  require 1 <= sheets.size <= lanes

  simd.enable_gathers()
  simd512.enable()
  group = layout.group(sheets)
  bonus = F64(setup.game.bonus?.points else 0)
  @open = 0
  for filled in group.filled { @open |= setup.game.all_boxes() & ~filled }
  each_box(@open, box => {
    scores = setup.outcomes.scores(box)
    edit values = @values[setup.outcomes.starts[box]..][..scores.size]
    var penalty = zeros
    for k in 0..lanes {
      penalty[k] = if has_box(group.filled[k], box) { forbidden } else { 0.0 }
    }

    if setup.game.counts_for_bonus(box) {
      rows = layout.next_rows(group, box)
      for at, score in layout.scores(box) {
        slots = layout.next_with(group, rows, score)
        points = F64(scores[at])
        var value = zeros
        for k in 0..lanes { value[k] = table[Int(slots[k])] }
        for k in 0..lanes {
          value[k] += penalty[k] + if group.earns(k, score) { points + bonus } else { points }
        }

        values[at] = value
      }
    } else {
      slots = layout.next(group, box)
      var next = zeros
      for k in 0..lanes { next[k] = table[Int(slots[k])] + penalty[k] }
      for at, points in scores {
        for k in 0..lanes { values[at][k] = F64(points) + next[k] }
      }
    }
  })
}

// Gives each hand, at its place in `values`, the value of its best box.
//
// A box's lowest score is the least that any hand makes there, so the best of those is a floor
// under every hand. Most hands score no more in most boxes, so this visits just the hands that beat
// it.
pub simd fn choose_boxes(setup: Setup, open: BoxSet, endings: [Lanes], edit values: [Lanes]) {
  require values.size == setup.scorers.places, endings.size == setup.scorers.outcomes

  starts = setup.outcomes.starts
  var floor = [forbidden; lanes]
  each_box(open, box => raise(edit floor, endings[starts[box]]))

  // Every hand has to be stored once, and reading two boxes meanwhile takes no longer.
  first = setup.scorers.busiest(open) else panic("no box is open")
  second = setup.scorers.busiest(without_box(open, first)) else first
  setup.scorers.each_hand(first, second, (place, in_first, in_second) => {
    var best = copy floor
    raise(edit best, endings[in_first])
    raise(edit best, endings[in_second])
    values[place] = best
  })

  each_box(without_box(without_box(open, first), second), box => {
    for outcome in starts[box] + 1..starts[box + 1] {
      value = endings[outcome]
      if not is_any_above(value, floor) { continue }
      setup.scorers.each_place(outcome, place => {
        var best = value
        raise(edit best, values[place])
        values[place] = best
      })
    }
  })
}
