// Works out the chance of every final total when the advice is followed. Nothing is sampled: each
// slot gets the distribution of what's still to come, backward from the full sheet, a layer at a
// time.
//
// Sheets that share a slot have different points on them, but the same points to come.
import ./distribution { Distribution, Part, mix }
import ./flow { Flow }
import ./game { each_box }
import ./lanes { Lane, lanes }
import ./position { Position }
import ./sheet { Card, Sheet }
import ./solver { Solution, chunk_size }
import ./totals { Ruler }

const chunks_at_once = 32

// Every total that can happen, from the lowest, with the chance of each.
pub data Outlook { totals: List<Int>, chances: List<F64> }
  where totals.size > 0,
    chances.size == totals.size,
    every at in 1..totals.size { totals[at - 1] < totals[at] }

// A distribution of ticks for each slot of a layer, whose first slot is `start`.
type Layer { start: Size, slots: List<Distribution> }

// A turn is about to start, unless the card is full. The solution has to start from its sheet.
pub fn before_turn(solution: Solution, card: Card) -> Outlook {
  (setup, layout, table) = (solution.setup, solution.layout, solution.table)
  if card.sheet.filled == setup.game.all_boxes() {
    return Outlook { totals: [card.total], chances: [1.0] }
  }

  var flow = Flow(setup)
  flow.follow(setup, layout, table, [card.sheet], [1.0; lanes])
  after_flow(solution, card, flow)
}

// The position has the card's sheet, which the solution has to start from.
pub fn from_position(solution: Solution, card: Card, position: Position) -> Outlook {
  var flow = Flow(solution.setup)
  flow.follow_from(solution.setup, solution.layout, solution.table, position)
  after_flow(solution, card, flow)
}

// The flow says how the card's turn ends.
fn after_flow(solution: Solution, card: Card, flow: Flow) -> Outlook {
  ruler = Ruler(solution.setup, card.sheet)
  var layer = Layer {
    start: 0,
    slots: List.filled(solution.layout.layers[1], Distribution.always_zero()),
  }

  for open in 1..solution.layout.layers.size - 2 {
    layer = layer_before(solution, ruler, layer, open)
  }

  rest = to_come(solution, ruler, layer, flow, 0, card.sheet)
  Outlook {
    totals: rest.numbers().map(ticks => card.total + ruler.points(ticks)),
    chances: rest.chances,
  }
}

// Works out the layer with this many open boxes, from the one that its turns lead to. That one is
// dropped as it's finished with, which halves the memory that a long game takes.
fn layer_before(solution: Solution, ruler: Ruler, take next: Layer, open: Size) -> Layer {
  layout = solution.layout
  start = layout.layers[open]
  var slots = List.filled(layout.layers[open + 1] - start, Distribution.empty()), dropped = 0
  size = chunk_size(slots.size)
  for first in 0..slots.size by size * chunks_at_once {
    needed = layout.first_led_to(open, start + first) - next.start
    for edit slot in next.slots[dropped..needed] { slot = Distribution.empty() }
    dropped = needed

    end = min(first + size * chunks_at_once, slots.size)
    slots[first..end].parallel_chunks(size, (offset, edit chunk) => {
      fill_chunk(solution, ruler, next, start + first + offset, edit chunk)
    })
  }

  Layer { start, slots }
}

fn fill_chunk(
  solution: Solution,
  ruler: Ruler,
  next: Layer,
  start: Size,
  edit chunk: [Distribution],
) {
  sheets = solution.layout.sheets(start, start + chunk.size)
  var flow = Flow(solution.setup)
  for at in 0..sheets.size by lanes {
    group = sheets[at..].first_items(lanes)
    flow.follow(solution.setup, solution.layout, solution.table, group, [1.0; lanes])
    for lane, sheet in group {
      chunk[at + lane] = to_come(solution, ruler, next, flow, lane, sheet)
    }
  }
}

// The ticks that are still to come for the sheet in this lane of the flow.
fn to_come(
  solution: Solution,
  ruler: Ruler,
  next: Layer,
  flow: Flow,
  lane: Lane,
  sheet: Sheet,
) -> Distribution {
  setup = solution.setup
  var parts = List<Part>()
  each_box(sheet.open_boxes(setup.game), box => {
    for at, points in setup.outcomes.scores(box) {
      chance = flow.chances_of(setup, setup.outcomes.starts[box] + at)[lane]
      if chance == 0.0 { continue }
      (after, bonus) = sheet.fill(setup.game, box, points)
      rest = next.slots[solution.layout.slot(after) - next.start]
      if rest.possible.is_empty() { panic("a slot was dropped too soon") }
      parts.push(Part { chance, shift: ruler.ticks(box, points + bonus), rest })
    }
  })

  mix(parts)
}
