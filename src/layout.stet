// Gives every score sheet a slot in one flat table.
//
// Each set of filled boxes has a row of slots, one for each different need toward the bonus. Rows
// are grouped in layers by how many boxes are open, starting from the full sheet. A turn leads from
// one layer to the one before, so the sheets of a layer can be solved in any order.
part proofs/layout, proofs/sharing

import ./census { count_needs }
import ./game { BoxId, BoxSet, Game, has_box, has_boxes, next_subset, with_box }
import ./input { Mistake }
import ./lanes { Lane, lanes }
import ./needs { Needs, Stages, are_alike, count_cells, no_stage }
import ./outcomes { Outcomes }
import ./scale {
  Scale, filling_moves_a_score, filling_sets_a_bit, filling_stays_in_the_stages,
  no_box_is_filled_at_first, other_boxes_keep_the_stage, position_of, stage_of,
  the_first_stage_has_no_total, totals_are_bounded,
}
import ./sheet { Sheet, bonus_for, filling_stays_in_the_game, need_after }

// A table of this size takes 2 GiB.
pub const max_states = 1 << 28

// Counting slots takes time for each cell and each score, and laying them out takes memory for each
// cell. So cells have a limit too, toward which each counts once for every so many scores.
const max_cells_to_count = 1 << 28
const scores_per_count = 256

type Row { start: u32, stage: u32 }

pub type Slots = [u32; lanes]

// A sheet in each lane, with its need in steps and its slot's position in its row.
pub type Group { pub readonly filled: [BoxSet; lanes], steps: [i32; lanes], indexes: [u32; lanes] }

// For each lane, where a row starts and what its stage is, if the box that leads there was open.
pub type NextRows { starts: Slots, stages: Stages, is_open: [u32; lanes] }

pub type Layout {
  pub readonly first: ProofOnly<Sheet>,
  needs: Needs,

  // Indexed by the set of filled boxes.
  rows: List<Row>,

  // The sets of filled boxes in each layer, in the order of their rows.
  orders: List<List<BoxSet>>,

  // The sheets with n open boxes have the slots layers[n]..layers[n + 1].
  pub readonly layers: List<Size>,
} where layers.all(end => end <= max_states)

// Says whether these boxes can be filled on the first sheet, or on one that follows it.
pub spec fn Layout.has_row(self, filled: BoxSet) -> Bool {
  has_boxes(filled, @first.filled) and filled < @rows.size
}

pub spec fn Layout.is_for(self, game: Game, outcomes: Outcomes) -> Bool {
  @needs.is_for(game, outcomes, @first) and @rows.size == 1 << game.boxes.size and @is_sound()
}

// Each row has the stage of its filled boxes, and no two rows overlap.
pub spec fn Layout.is_sound(self) -> Bool {
  @needs.step > 0
    and @needs.is_sound()
    and @has_rows_apart()
    and (every order in @orders {
      every filled in order { has_boxes(filled, @first.filled) }
    })
    and every filled: BoxSet {
      if @has_row(filled) { @rows[filled].stage == stage_of(@needs.boxes, filled) }
    }
}

pub spec fn is_at(layout: Layout, sheet: Sheet, slot: Int) -> Bool {
  layout.has_slot(sheet) and layout.slot_of(sheet.filled, sheet.needed) == slot
}

spec fn Layout.has_rows_apart(self) -> Bool {
  opaque
  every a: BoxSet {
    every b: BoxSet {
      if @has_row(a) and @has_row(b) and a != b { are_apart(@needs, @rows[a], @rows[b]) }
    }
  }
}

pub spec fn Layout.has_slot(self, sheet: Sheet) -> Bool {
  @has_row(sheet.filled)
    and sheet.needed >= 0
    and @needs.step > 0
    and @needs.has(stage_of(@needs.boxes, sheet.filled), sheet.needed.ceil_div(@needs.step))
}

// The slot of the sheet that has these boxes filled, and needs this many points for the bonus.
pub spec fn Layout.slot_of(self, filled: BoxSet, needed: Int) -> Int {
  row = @rows.get(filled) else return -1
  stage = @needs.stages.get(row.stage) else return -1
  if @needs.step <= 0 { return -1 }
  row.start + @needs.index_of(stage, needed.ceil_div(@needs.step))
}

// The slot of the sheet that follows from writing these points in the box.
pub spec fn Layout.slot_after(self, game: Game, sheet: Sheet, box: BoxId, points: Int) -> Int {
  @slot_of(with_box(sheet.filled, box), need_after(game, sheet, box, points))
}

// Says whether the group has this sheet in this lane.
pub spec fn Layout.holds(self, group: Group, lane: Lane, sheet: Sheet) -> Bool {
  @needs.step > 0
    and group.filled[lane] == sheet.filled
    and group.steps[lane] == sheet.needed.ceil_div(@needs.step)
    and @rows.get(sheet.filled) is some(row)
    and @needs.stages.get(row.stage) is some(stage)
    and group.indexes[lane] == @needs.index_of(stage, group.steps[lane])
}

// Refuses a game if its whole table would be too large, or if finding that out would take too long.
pub fn check_size(game: Game, outcomes: Outcomes) {
  proved require outcomes.is_ordered(game.boxes.size)

  scale = Scale(game, outcomes, Sheet.blank(game))
  most_needs = max_states >> (game.boxes.size - scale.scores.size)  // Each other box doubles them.

  // A stage has no more needs than cells, and those are quick to count.
  cells = count_cells(scale)
  if cells <= most_needs { return }

  most_scores = scale.scores.map(scores => scores.size).max() else 0
  if cells * most_scores.ceil_div(scores_per_count) > max_cells_to_count {
    fail Mistake {
      message: "this game's states would take too long to count, as its bonus boxes have so wide "
        + "a range of totals",
    }
  }

  if count_needs(scale, most_needs) > most_needs {
    fail Mistake { message: "this game has over {max_states.with_commas()} states" }
  }
}

// Has slots only for this sheet and those that can follow it.
pub fn Layout.new(game: Game, outcomes: Outcomes, first: Sheet) -> Layout {
  proved require outcomes.is_ordered(game.boxes.size)
  claim result.first == first and result.is_for(game, outcomes)

  needs = Needs(game, outcomes, first)
  open = first.open_boxes(game)
  orders = layers_of(first.filled, open)
  var rows = List.filled(1 << game.boxes.size, Row { start: 0, stage: 0 })
  var layers: List<Size> = [0], start: u32 = 0
  spec var placed = SpecSet<BoxSet>()
  for layer, order in orders {
    invariant are_placed(needs, rows, placed, start)

    for at, filled in order {
      invariant every done in orders[..layer] {
        every other in done { placed.has(other) }
      }

      invariant every other in order[..at] { placed.has(other) }

      stage = needs.stage_number(filled)
      rows[filled] = Row { start, stage }
      start += needs.stages[stage].size
      spec placed = placed.with_key(filled)
    }

    layers.push(start)
  }

  prove every filled: BoxSet {
    if has_boxes(filled, first.filled) and filled < rows.size { placed.has(filled) }
  } by {
    spec added = filled & ~first.filled
    prove has_boxes(open, added) and first.filled | added == filled
  }

  Layout { first: proof_only(first), needs, rows, orders, layers }
}

// Lists every way to fill some of the open boxes, by how many stay open.
fn layers_of(filled: BoxSet, open: BoxSet) -> List<List<BoxSet>> {
  claim every order in result {
    every listed in order { has_boxes(listed, filled) }
  }

  claim every added: BoxSet {
    if has_boxes(open, added) { is_listed(result, filled, open, added) }
  }

  var orders = List.filled(open.count_ones() + 1, List<BoxSet>()), added: BoxSet = 0
  loop {
    invariant has_boxes(open, added)
    invariant every order in orders {
      every listed in order { has_boxes(listed, filled) }
    }

    invariant every earlier: BoxSet {
      if has_boxes(open, earlier) and earlier < added { is_listed(orders, filled, open, earlier) }
    }

    orders[(open & ~added).count_ones()].push(filled | added)
    if added == open { return orders }
    added = next_subset(open, added)
  }
}

spec fn is_listed(orders: [List<BoxSet>], filled: BoxSet, open: BoxSet, added: BoxSet) -> Bool {
  orders.get((open & ~added).count_ones()) is some(order) and order.has(filled | added)
}

pub fn Layout.size(self) -> Size { @layers[@layers.size - 1] }

pub fn Layout.largest_layer(self) -> Size {
  var largest = 0
  for open in 1..@layers.size { largest = max(largest, @layers[open] - @layers[open - 1]) }
  largest
}

// The first slot that a turn can lead to, from this slot or a later one in its layer. A layer's
// rows are in rising order of their filled boxes, as a number, and filling a box makes that larger.
pub fn Layout.first_led_to(self, open: Size, slot: Size) -> Size {
  (order, from) = (@orders[open - 1], @sheets(slot, slot + 1)[0].filled)
  filled = order.get(order.partition_point(other => other <= from)) else panic("a box is open")
  @rows[filled].start
}

pub inline fn Layout.slot(self, sheet: Sheet) -> Int {
  claim result == @slot_of(sheet.filled, sheet.needed)

  row = @rows[sheet.filled]
  Int(row.start) + @needs.index(@needs.stages[row.stage], @steps(sheet))
}

// Puts a sheet in each lane. Spare lanes repeat the last.
pub inline fn Layout.group(self, sheets: [Sheet]) -> Group {
  claim every k in 0..min(lanes, sheets.size) { @holds(result, k, sheets[k]) }

  var group = Group { filled: [0; lanes], steps: [0; lanes], indexes: [0; lanes] }
  for k in 0..lanes {
    invariant every lane in 0..min(k, sheets.size) { @holds(group, lane, sheets[lane]) }

    sheet = sheets[min(k, sheets.size - 1)]
    steps = @steps(sheet)
    group.filled[k] = sheet.filled
    group.steps[k] = i32(steps)
    group.indexes[k] = u32(@needs.index(@needs.stages[@rows[sheet.filled].stage], steps))
  }

  group
}

spec fn Layout.is_next(self, group: Group, lane: Lane, box: BoxId, slot: Int) -> Bool {
  @rows.get(with_box(group.filled[lane], box)) is some(row)
    and slot == row.start + group.indexes[lane]
}

// Where each sheet goes when a box outside the bonus is filled, or 0 if it's filled already.
pub inline fn Layout.next(self, group: Group, box: BoxId) -> Slots {
  claim every k in 0..lanes {
    has_box(group.filled[k], box) or @is_next(group, k, box, result[k])
  }

  var slots: Slots = [0; lanes]
  for k in 0..lanes {
    next = group.filled[k] | (u32(1) << box)
    slot = @rows[next].start + group.indexes[k]
    slots[k] = if next == group.filled[k] { 0 } else { slot }
  }

  slots
}

// Looks up the rows that filling a bonus box leads to, once for all of its scores.
pub inline fn Layout.next_rows(self, group: Group, box: BoxId) -> NextRows {
  claim every k in 0..lanes { @are_next_rows(result, group, k, box) }

  var starts: Slots = [0; lanes], stages = [no_stage; lanes], is_open = [u32(0); lanes]
  for k in 0..lanes {
    next = group.filled[k] | (u32(1) << box)
    starts[k] = @rows[next].start
    stages[k] = @needs.stages[@rows[next].stage]
    is_open[k] = u32(next != group.filled[k])
    if is_open[k] == 0 { (starts[k], stages[k]) = (0, no_stage) }
  }

  NextRows { starts, is_open, stages: Stages(stages) }
}

pub spec fn Layout.are_next_rows(
  self,
  rows: NextRows,
  group: Group,
  lane: Lane,
  box: BoxId,
) -> Bool {
  has_box(group.filled[lane], box)
    or (rows.is_open[lane] != 0
      and @rows.get(with_box(group.filled[lane], box)) is some(row)
      and rows.starts[lane] == row.start
      and @needs.stages.get(row.stage) is some(stage)
      and rows.stages.holds(lane, stage))
}

// A bonus box's scores in steps, from the lowest.
pub inline fn Layout.scores(self, box: BoxId) -> [i32] { @needs.scores[box] }

// Where each sheet goes with this score, or 0 if the box is filled already.
pub inline fn Layout.next_with(self, group: Group, rows: NextRows, score: i32) -> Slots {
  claim every k in 0..lanes { @is_next_with(group, rows, k, score, result[k]) }

  indexes = @needs.indexes_after(rows.stages, group.steps, score)
  var slots: Slots = [0; lanes]
  for k in 0..lanes {
    slots[k] = rows.starts[k] + if rows.is_open[k] != 0 { indexes[k] } else { 0 }
  }

  slots
}

pub spec fn Layout.is_next_with(
  self,
  group: Group,
  rows: NextRows,
  lane: Lane,
  score: Int,
  slot: Int,
) -> Bool {
  rows.is_open[lane] == 0
    or slot == rows.starts[lane] + @needs.index_in(rows.stages, lane, group.steps[lane] - score)
}

// The boxes that are open on any of the sheets.
pub inline fn Group.open(self, game: Game) -> BoxSet {
  claim every box in 0..game.boxes.size {
    every filled in @filled { has_box(filled, box) or has_box(result, box) }
  }

  var open: BoxSet = 0
  for k in 0..lanes { open |= game.all_boxes() & ~@filled[k] }
  open
}

// Says whether this score earns the bonus for the sheet in this lane.
pub inline fn Group.earns(self, lane: Lane, score: i32) -> Bool {
  (@steps[lane] > 0) & (@steps[lane] <= score)
}

// Says whether it puts the bonus out of reach. `rows` are those that its box leads to.
pub inline fn Group.loses(self, rows: NextRows, lane: Lane, score: i32) -> Bool {
  rows.stages.is_out_of_reach(lane, @steps[lane] - score)
}

inline fn Layout.steps(self, sheet: Sheet) -> Int {
  step = @needs.step
  if step == 1 { sheet.needed } else { sheet.needed.ceil_div(step) }  // Division is slow.
}

// Returns a sheet for each of these slots.
pub fn Layout.sheets(self, start: Size, end: Size) -> List<Sheet> {
  require start <= end <= @size()
  claim result.size == end - start
  claim if @is_sound() {
    every at, sheet in result { is_at(self, sheet, start + at) }
  }

  var sheets = List<Sheet>()
  for open, order in @orders {
    if @layers[open + 1] <= start or @layers[open] >= end { continue }
    first = max(order.partition_point(filled => @rows[filled].start <= start) - 1, 0)
    for filled in order[first..] {
      row = @rows[filled]
      if row.start >= end { break }
      needs = @needs.of(@needs.stages[row.stage])
      skipped = max(start - row.start, 0)
      if row.start + skipped != start + sheets.size { panic("the rows are out of order") }
      for index in skipped..min(end - row.start, needs.size) {
        sheet = Sheet { filled, needed: needs[index] * @needs.step }
        prove if @is_sound() { is_at(self, sheet, row.start + index) } by {
          listed_need_is_at_its_slot(self, sheet, index)
        }

        sheets.push(sheet)
      }
    }
  }

  if sheets.size != end - start { panic("a slot has no sheet") }
  sheets
}
