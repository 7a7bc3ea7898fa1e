// Gives every score sheet a slot in one flat table.
//
// Each set of filled boxes has a row of slots, one for each different need toward the bonus. Rows
// are grouped in layers by how many boxes are open, starting from the full sheet. A turn leads from
// one layer to the one before, so the sheets of a layer can be solved in any order.
import ./game { BoxSet, Game, each_subset }
import ./input { Mistake }
import ./needs { Needs, count_cells }
import ./outcomes { Outcomes }
import ./sheet { Sheet }

// A table of this size takes 2 GiB.
pub const max_states = 1 << 28

type Row { start: u32, stage: u32 }

pub type Layout {
  needs: Needs,

  // Indexed by the set of filled boxes.
  rows: List<Row>,

  // The sets of filled boxes in each layer, in the order of their rows.
  orders: List<List<BoxSet>>,

  // The sheets with n open boxes have the slots layers[n]..layers[n + 1].
  pub readonly layers: List<Size>,
}

// Counts the states of a whole game. Its table may have fewer slots, since some states can't come
// about and others play alike.
pub fn count_states(game: Game, outcomes: Outcomes) -> Size {
  bonus_boxes: BoxSet = game.bonus?.boxes else 0
  states = count_cells(game, outcomes) << (game.boxes.size - bonus_boxes.count_ones())
  if states > max_states {
    fail Mistake { message: "this game has over {max_states.with_commas()} states" }
  }

  states
}

// Has slots only for this sheet and those that can follow it.
pub fn Layout.new(game: Game, outcomes: Outcomes, first: Sheet) -> Layout {
  needs = Needs(game, outcomes, first)
  open = game.all_boxes() & ~first.filled
  var orders = List.filled(open.count_ones() + 1, List<BoxSet>())
  each_subset(open, added => orders[(open & ~added).count_ones()].push(first.filled | added))

  var rows = List.filled(1 << game.boxes.size, Row { start: 0, stage: 0 })
  var layers: List<Size> = [0], start: u32 = 0
  for order in orders {
    for filled in order {
      stage = needs.stage_number(filled)
      rows[filled] = Row { start, stage }
      start += needs.stages[stage].size
    }

    layers.push(start)
  }

  Layout { needs, rows, orders, layers }
}

pub fn Layout.size(self) -> Size { @layers[@layers.size - 1] }

pub inline fn Layout.slot(self, sheet: Sheet) -> Int {
  row = @rows[sheet.filled]
  step = @needs.step
  steps = if step == 1 { sheet.needed } else { sheet.needed.ceil_div(step) }  // Division is slow.
  Int(row.start) + @needs.index(@needs.stages[row.stage], steps)
}

// Returns a sheet for each of these slots.
pub fn Layout.sheets(self, start: Size, end: Size) -> List<Sheet> {
  require start <= end <= @size()

  var sheets = List<Sheet>()
  for open, order in @orders {
    if @layers[open + 1] <= start or @layers[open] >= end { continue }
    first = max(order.partition_point(filled => @rows[filled].start <= start) - 1, 0)
    for filled in order[first..] {
      row = @rows[filled]
      if row.start >= end { break }
      needs = @needs.of(@needs.stages[row.stage])
      for steps in needs[max(start - row.start, 0)..min(end - row.start, needs.size)] {
        sheets.push(Sheet { filled, needed: steps * @needs.step })
      }
    }
  }

  sheets
}
