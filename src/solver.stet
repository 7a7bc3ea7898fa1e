// Works out the value of every score sheet, backward from the full one, on all cores.
import ./lanes { lanes }
import ./layout { Layout }
import ./setup { Setup }
import ./sheet { Sheet }
import ./turn { Turn }

pub type Solution {
  pub readonly setup: Setup,
  pub readonly layout: Layout,

  // For each slot of the layout, the points that perfect play has still to score, on average.
  pub readonly table: List<F64>,
}
  claim @layout.is_for(@setup.game, @setup.outcomes)

pub fn solve(take setup: Setup) -> Solution {
  claim identical(result.setup, setup) and result.layout.first.filled == 0

  blank = Sheet.blank(setup.game)
  solve_from(setup, blank)
}

// Solves only this sheet and those that can follow it.
pub fn solve_from(take setup: Setup, first: Sheet) -> Solution {
  claim identical(result.setup, setup) and result.layout.first == first

  layout = Layout(setup.game, setup.outcomes, first)

  // The first layer is the full sheet, which has nothing left to score.
  var table = List.filled(layout.size(), 0.0)
  for open in 1..layout.layers.size - 1 {
    start = layout.layers[open]
    end = layout.layers[open + 1]
    solve_layer(setup, layout, table[..start], edit table[start..end])
  }

  Solution { setup, layout, table }
}

pub fn Solution.value(self, sheet: Sheet) -> F64 {
  claim identical(result, @table[@layout.slot_of(sheet.filled, sheet.needed)])

  @table[@layout.slot(sheet)]
}

// Says whether the table was laid out for this sheet's filled boxes.
pub spec fn Solution.covers(self, sheet: Sheet) -> Bool {
  @layout.has_row(sheet.filled) and sheet.needed >= 0
}

pub fn Solution.into_parts(take self) -> (Setup, Layout, List<F64>) {
  Solution { setup, layout, table } = take self
  (setup, layout, table)
}

// How many of a layer's slots a core takes at a time. A small layer is shared out too, since a turn
// with many dice is slow.
pub fn chunk_size(layer_size: Size) -> Size { lanes * (layer_size / (32 * lanes)).clamp(1, 96) }

// The layer's slots come right after those that are solved.
fn solve_layer(setup: Setup, layout: Layout, solved: [F64], edit layer: [F64]) {
  layer.parallel_chunks(chunk_size(layer.size), (offset, edit chunk) => {
    start = solved.size + offset
    sheets = layout.sheets(start, start + chunk.size)
    var turn = Turn(setup)
    for at in 0..chunk.size by lanes {
      end = min(at + lanes, chunk.size)
      values = turn.solve(setup, layout, solved, sheets[at..end])
      chunk[at..end].copy_from(values[..end - at])
    }
  })
}
