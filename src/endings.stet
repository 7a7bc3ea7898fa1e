// Values each way that a turn can end, and finds the best for each hand, for a sheet in each lane.
part proofs/endings

import cpu/simd
import cpu/simd512
import ./game { BoxId, BoxSet, Game, each_box, has_box, without_box }
import ./lanes { Lane, Lanes, is_any_above, lanes, raise, zeros }
import ./layout { Group, Layout, Slots, next_is_right, next_with_is_right }
import ./setup { Setup }
import ./sheet { Sheet, bonus_for }

// The value of scoring in a box that's already filled.
pub const forbidden = -F64.infinity()

pub type Endings {
  // The boxes that are open on any of the sheets.
  pub readonly open: BoxSet = 0,

  // For each outcome of those boxes: its points, any bonus, and the value of the next sheet.
  pub readonly values: List<Lanes>,
}

// What writing these points in the box is worth: the points, any bonus and the next sheet's entry.
pub spec fn ending_value(
  game: Game,
  layout: Layout,
  table: [F64],
  sheet: Sheet,
  box: BoxId,
  points: Int,
) -> F64 {
  opaque
  next = table.get(layout.slot_after(game, sheet, box, points)) else F64.nan()
  next + F64(points + bonus_for(game, sheet, box, points))
}

// Says whether this lane has the value of every outcome of the sheet's open boxes.
pub spec fn Endings.are_for(
  self,
  setup: Setup,
  layout: Layout,
  table: [F64],
  lane: Lane,
  sheet: Sheet,
) -> Bool {
  every box in 0..setup.game.boxes.size {
    has_box_priced(@values, setup, layout, table, lane, sheet, box)
  }
}

pub spec fn has_box_priced(
  values: [Lanes],
  setup: Setup,
  layout: Layout,
  table: [F64],
  lane: Lane,
  sheet: Sheet,
  box: BoxId,
) -> Bool {
  if box < setup.game.boxes.size and can_price(setup, layout, sheet, box) {
    every outcome in setup.outcomes.starts[box]..setup.outcomes.starts[box + 1] {
      outcome < values.size
        and identical(
          values[outcome][lane],
          ending_value(setup.game, layout, table, sheet, box, setup.outcomes.points[outcome]),
        )
    }
  }
}

pub spec fn can_price(setup: Setup, layout: Layout, sheet: Sheet, box: BoxId) -> Bool {
  opaque

  claim if result {
    box < setup.game.boxes.size and not has_box(sheet.filled, box)
  }

  layout.is_for(setup.game, setup.outcomes) and layout.can_fill(setup.game, sheet, box)
}

// Endings are scratch space, which can be used for one group of sheets after another.
pub fn Endings.new(setup: Setup) -> Endings {
  Endings { values: List.filled(setup.outcomes.points.size, zeros) }
}

// `table` has to cover the sheets with fewer open boxes. Spare lanes repeat the last sheet.
pub simd fn Endings.look_up(
  edit self,
  setup: Setup,
  layout: Layout,
  table: [F64],
  sheets: [Sheet],
) {
  require 1 <= sheets.size <= lanes
  claim every lane, sheet in sheets { @are_for(setup, layout, table, lane, sheet) }

  simd.enable_gathers()
  simd512.enable()
  group = layout.group(sheets)
  @open = group.open(setup.game)
  starts = setup.outcomes.starts
  for box in 0..setup.game.boxes.size {
    invariant every lane, sheet in sheets {
      every earlier in 0..box {
        has_box_priced(@values, setup, layout, table, lane, sheet, earlier)
      }
    }

    if not has_box(@open, box) { continue }
    if setup.game.counts_for_bonus(box) {
      price_bonus_box(
        setup,
        layout,
        table,
        proof_only(sheets),
        group,
        box,
        edit @values[starts[box]..starts[box + 1]],
      )
    } else {
      price_other_box(
        setup,
        layout,
        table,
        proof_only(sheets),
        group,
        box,
        edit @values[starts[box]..starts[box + 1]],
      )
    }
  }
}

inline fn price_bonus_box(
  setup: Setup,
  layout: Layout,
  table: [F64],
  sheets: ProofOnly<List<Sheet>>,
  group: Group,
  box: BoxId,
  edit values: [Lanes],
) {
  proved require is_group_of(layout, group, sheets) and setup.game.counts_for_bonus(box)
  claim is_priced(values, setup, layout, table, sheets, box, setup.outcomes.scores(box).size)

  (scores, bonus) = (setup.outcomes.scores(box), setup.game.bonus?.points else 0)
  rows = layout.next_rows(group, box)
  for at, score in layout.scores(box) {
    invariant is_priced(values, setup, layout, table, sheets, box, at)

    slots = layout.next_with(group, rows, score)
    (points, with_bonus) = (F64(scores[at]), F64(scores[at] + bonus))
    next = entries(table, slots, group, box)
    var value = zeros
    for k in 0..lanes {
      value[k] = next[k] + if group.earns(k, score) { with_bonus } else { points }
    }

    prove every lane, sheet in sheets {
      if can_price(setup, layout, sheet, box) {
        identical(value[lane], ending_value(setup.game, layout, table, sheet, box, scores[at]))
      }
    } by {
      next_with_is_right(
        layout,
        setup.game,
        setup.outcomes,
        group,
        rows,
        lane,
        sheet,
        box,
        at,
        slots[lane],
      )
    }

    values[at] = value
  }
}

// Every score leads to the same sheet.
inline fn price_other_box(
  setup: Setup,
  layout: Layout,
  table: [F64],
  sheets: ProofOnly<List<Sheet>>,
  group: Group,
  box: BoxId,
  edit values: [Lanes],
) {
  proved require is_group_of(layout, group, sheets) and not setup.game.counts_for_bonus(box)
  claim is_priced(values, setup, layout, table, sheets, box, setup.outcomes.scores(box).size)

  slots = layout.next(group, box)
  next = entries(table, slots, group, box)
  for at, points in setup.outcomes.scores(box) {
    invariant is_priced(values, setup, layout, table, sheets, box, at)

    var value = zeros
    for k in 0..lanes { value[k] = next[k] + F64(points) }
    prove every lane, sheet in sheets {
      if can_price(setup, layout, sheet, box) {
        identical(value[lane], ending_value(setup.game, layout, table, sheet, box, points))
      }
    } by {
      next_is_right(layout, setup.game, setup.outcomes, group, lane, sheet, box, slots[lane])
    }

    values[at] = value
  }
}

// Reads the table in each lane where the box is open.
inline fn entries(table: [F64], slots: Slots, group: Group, box: BoxId) -> Lanes {
  claim every k in 0..lanes {
    identical(result[k], if has_box(group.filled[k], box) { forbidden } else { table[slots[k]] })
  }

  claim every slot in slots { slot < table.size }

  var found = zeros
  for k in 0..lanes { found[k] = table[Int(slots[k])] }
  for k in 0..lanes {
    found[k] = if has_box(group.filled[k], box) { forbidden } else { found[k] }
  }

  found
}

// Gives each hand, at its place in `values`, the value of its best box.
//
// A box's lowest score is the least that any hand makes there, so the best of those is a floor
// under every hand. Most hands score no more in most boxes, so this visits just the hands that beat
// it.
pub simd fn choose_boxes(setup: Setup, open: BoxSet, endings: [Lanes], edit values: [Lanes]) {
  require values.size == setup.scorers.places, endings.size == setup.scorers.outcomes

  starts = setup.outcomes.starts
  var floor = [forbidden; lanes]
  each_box(open, box => raise(edit floor, endings[starts[box]]))

  // Every hand has to be stored once, and reading two boxes meanwhile takes no longer.
  first = setup.scorers.busiest(open) else panic("no box is open")
  second = setup.scorers.busiest(without_box(open, first)) else first
  setup.scorers.each_hand(first, second, (place, in_first, in_second) => {
    var best = copy floor
    raise(edit best, endings[in_first])
    raise(edit best, endings[in_second])
    values[place] = best
  })

  each_box(without_box(without_box(open, first), second), box => {
    for outcome in starts[box] + 1..starts[box + 1] {
      value = endings[outcome]
      if not is_any_above(value, floor) { continue }
      setup.scorers.each_place(outcome, place => {
        var best = value
        raise(edit best, values[place])
        values[place] = best
      })
    }
  })
}
