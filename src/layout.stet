// Gives every score sheet a slot in one flat table.
//
// Each set of filled boxes has a row of slots. The first is for sheets whose bonus is settled,
// since one that's been paid and one that's out of reach leave the same game to play. The others
// are for each number of steps that could still be needed. A step is the largest number that
// divides every score in the bonus boxes, so a game that scores in hundreds needs no more slots
// than one that scores in ones.
//
// Rows are grouped in layers by how many boxes are open, starting from the full sheet. A turn leads
// from one layer to the one before, so the sheets of a layer can be solved in any order.
import ./game { BoxSet, Game, has_box }
import ./input { Mistake }
import ./outcomes { Outcomes }
import ./sheet { Sheet }

// A table of this size takes 2 GiB.
pub const max_states = 1 << 28

// After its first slot, a row has one for each number of steps needed in least..=most.
type Row { start: u32, least: u32, most: u32 }

pub type Layout {
  step: Int,

  // Indexed by the set of filled boxes.
  rows: List<Row>,

  // The sets of filled boxes, in the order of their rows.
  order: List<BoxSet>,

  // The sheets with n open boxes have the slots layers[n]..layers[n + 1].
  pub readonly layers: List<Size>,
}

// Has slots only for this sheet and those that can follow it.
pub fn Layout.new(game: Game, outcomes: Outcomes, first: Sheet) -> Layout {
  scale = Scale(game, outcomes, first)
  open = game.all_boxes() & ~first.filled
  var layout = Layout {
    step: scale.step,
    rows: List.filled(1 << game.boxes.size, Row { start: 0, least: 0, most: 0 }),
    order: [],
    layers: [0],
  }

  var start = 0
  for sets in reverse by_size(open) {
    for added in sets {
      row = scale.row(first.filled | added, start)
      layout.rows[first.filled | added] = row
      layout.order.push(first.filled | added)
      start += row.size()
    }

    layout.layers.push(start)
  }

  layout
}

// Counts the states of a whole game. Only the bonus boxes affect a row's size, so this visits each
// set of those.
pub fn count_states(game: Game, outcomes: Outcomes) -> Size {
  scale = Scale(game, outcomes, Sheet.blank(game))
  bonus_boxes: BoxSet = game.bonus?.boxes else 0
  var slots = 0
  each_subset(bonus_boxes, filled => { slots += scale.row(filled, 0).size() })
  states = slots << (game.boxes.size - bonus_boxes.count_ones())
  if states > max_states {
    fail Mistake { message: "this game has over {max_states.with_commas()} states" }
  }

  states
}

pub fn Layout.size(self) -> Size { @layers[@layers.size - 1] }

pub inline fn Layout.slot(self, sheet: Sheet) -> Int {
  row = @rows[sheet.filled]
  steps = if @step == 1 { sheet.needed } else { sheet.needed.ceil_div(@step) }  // Division is slow.
  if steps == 0 or steps > row.most { return row.start }
  if steps < row.least { panic("the filled boxes can't have scored that much") }
  Int(row.start) + 1 + steps - row.least
}

// Returns the sheets in these slots. Each needs a whole number of steps, or 0 if its bonus is
// settled.
pub fn Layout.sheets(self, start: Size, end: Size) -> List<Sheet> {
  require start <= end <= @size()

  var sheets = List<Sheet>()
  var at = @order.partition_point(filled => @rows[filled].start <= start) - 1
  for slot in start..end {
    if slot == @rows[@order[at]].start + @rows[@order[at]].size() { at += 1 }
    row = @rows[@order[at]]
    steps = if slot == row.start { 0 } else { row.least + (slot - row.start - 1) }
    sheets.push(Sheet { filled: @order[at], needed: steps * @step })
  }

  sheets
}

fn Row.size(self) -> Int { 1 + max(Int(@most) - @least + 1, 0) }

// The steps that the first sheet needs, and the most that each of its open boxes can add.
type Scale { step: Int, target: Int, highest: List<Int> }

fn Scale.new(game: Game, outcomes: Outcomes, first: Sheet) -> Scale {
  var divisor = 0, highest = List.filled(game.boxes.size, 0)
  for box in 0..game.boxes.size {
    if not game.counts_for_bonus(box) or not first.is_open(box) { continue }
    for points in outcomes.scores(box) {
      divisor = divisor.gcd(points)
      highest[box] = max(highest[box], points)
    }
  }

  step = if divisor == 0 { 1 } else { divisor }  // It's 0 if nothing scores toward a bonus.
  Scale { step, target: first.needed.ceil_div(step), highest: highest.map(points => points / step) }
}

fn Scale.row(self, filled: BoxSet, start: Size) -> Row {
  var in_filled = 0, in_open = 0
  for box, steps in @highest {
    if has_box(filled, box) { in_filled += steps } else { in_open += steps }
  }

  Row {
    start: u32(start),
    least: u32(max(@target - in_filled, 1)),
    most: u32(min(@target, in_open)),
  }
}

// Lists the subsets of these boxes, by how many boxes they have.
fn by_size(boxes: BoxSet) -> List<List<BoxSet>> {
  var sets = List.filled(boxes.count_ones() + 1, List<BoxSet>())
  each_subset(boxes, subset => sets[subset.count_ones()].push(subset))
  sets
}

// Goes in rising order, from the empty set to the whole one.
inline fn each_subset(boxes: BoxSet, visit: fn(BoxSet)) {
  var subset: BoxSet = 0
  loop {
    visit(subset)
    if subset == boxes { break }
    subset = ((subset | ~boxes) +% 1) & boxes  // The carry passes over the other boxes.
  }
}
