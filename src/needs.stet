// Finds the ways in which sheets with the same filled boxes can differ: by what they need for the
// bonus. That's counted in steps. A step is the largest number that divides every score in the
// bonus boxes, so a game that scores in hundreds has no more needs than one that scores in ones.
//
// A need is left out if the filled boxes can't add up to it. Two needs are the same if the open
// boxes can't meet one without meeting the other, as with 7 and 12 when only sixes are open. A
// bonus that's been paid and one that's out of reach leave the same game too. Both are settled, and
// need 0.
import ./game { BoxId, BoxSet, Game, has_box }
import ./lanes { Lane, lanes }
import ./outcomes { Outcomes }
import ./scale { Scale, open_for_bonus, stage_of }
import ./sheet { Sheet }

// The index of a need that no sheet can have.
const impossible = u32.max_value()

// What can be needed once a certain set of the bonus boxes is filled.
pub type Stage {
  // Unless it's settled, a sheet needs a number of steps in least..=most.
  least: u32,
  most: u32,

  // The stage has a cell for a settled bonus, and then one for each of those numbers.
  first_cell: u32,

  // Where its different needs are listed.
  first_need: u32 = 0,
  pub readonly size: u32 = 0,
}

pub const no_stage = Stage { least: 1, most: 0, first_cell: 0 }

// A stage in each lane. `before` is where the cell for 0 steps would be.
pub type Stages { settled: [i32; lanes], before: [i32; lanes], most: [i32; lanes] }

pub type Needs {
  pub readonly step: Int,

  // The bonus boxes that are open on the first sheet.
  pub readonly boxes: BoxSet,

  // By box: its scores in steps, if it's one of those.
  pub readonly scores: List<List<i32>>,

  // In a stage's number, bit n is set if the nth of those boxes is filled.
  pub readonly stages: List<Stage>,

  // For each cell, which of its stage's needs it counts as.
  indexes: List<u32> = [],
  steps: List<u32> = [],
}

// The scores of the first sheet's open bonus boxes are whole numbers of steps.
pub spec fn Needs.is_for(self, game: Game, outcomes: Outcomes, first: Sheet) -> Bool {
  @step > 0
    and @boxes == open_for_bonus(game, first)
    and @scores.size == game.boxes.size
    and every box, scores in @scores {
      if has_box(@boxes, box) {
        scores.size == outcomes.scores(box).size
          and every at, steps in scores { steps * @step == outcomes.scores(box)[at] }
      }
    }
}

pub spec fn Stage.cell_of(self, steps: Int) -> Int {
  if 0 < steps <= @most { @first_cell + 1 + steps - @least } else { @first_cell }
}

pub spec fn Needs.index_of(self, stage: Stage, steps: Int) -> Int {
  @indexes.get(stage.cell_of(steps)) else impossible
}

// Covers this sheet and those that can follow it.
pub fn Needs.new(game: Game, outcomes: Outcomes, first: Sheet) -> Needs {
  proved require outcomes.is_ordered(game.boxes.size)
  claim result.is_for(game, outcomes, first)

  scale = Scale(game, outcomes, first)
  scores = List.filled_by(game.boxes.size, box => {
    if has_box(scale.boxes, box) {
      outcomes.scores(box).map(points => i32(points / scale.step))
    } else {
      []
    }
  })

  var needs = Needs { step: scale.step, boxes: scale.boxes, scores, stages: [] }, cells = 0
  for number in 0..1 << scale.scores.size {
    stage = Stage(scale, number, cells)
    needs.stages.push(stage)
    cells += stage.cells()
  }

  can_be_left = cells_that_can_be_left(scale, needs.stages, cells)
  can_be_scored = cells_that_can_be_scored(scale, needs.stages, cells)
  for number in 0..needs.stages.size { needs.list(number, can_be_left, can_be_scored) }
  needs
}

// Counts every set of filled bonus boxes with every need in its range, before any are merged.
pub fn count_cells(game: Game, outcomes: Outcomes) -> Int {
  proved require outcomes.is_ordered(game.boxes.size)

  scale = Scale(game, outcomes, Sheet.blank(game))
  var cells = 0
  for number in 0..1 << scale.scores.size { cells += Stage(scale, number, 0).cells() }
  cells
}

// The number of the stage that a sheet with these filled boxes is in.
pub fn Needs.stage_number(self, filled: BoxSet) -> u32 {
  claim result == stage_of(@boxes, filled)

  var number: u32 = 0, remaining = @boxes, bit: u32 = 1
  while remaining != 0 {
    invariant number + bit * stage_of(remaining, filled) == stage_of(@boxes, filled)

    if has_box(filled, remaining.trailing_zeros()) { number += bit }
    remaining &= remaining - 1
    bit *= 2
  }

  number
}

// A stage's different needs in steps, from the lowest.
pub inline fn Needs.of(self, stage: Stage) -> [u32] { @steps[stage.first_need..][..stage.size] }

// Says which of the stage's needs this one counts as. It's 0 or less once the bonus has been paid.
pub inline fn Needs.index(self, stage: Stage, steps: Int) -> Int {
  claim result == @index_of(stage, steps)

  is_settled = (steps <= 0) | (steps > stage.most)
  index = @indexes[if is_settled { stage.first_cell } else { stage.cell(steps) }]
  if index == impossible or (not is_settled and steps < stage.least) {
    panic("the filled boxes can't have scored that much")
  }

  index
}

pub spec fn Stages.holds(self, lane: Lane, stage: Stage) -> Bool {
  @settled[lane] == stage.first_cell
    and @before[lane] == stage.first_cell + 1 - stage.least
    and @most[lane] == stage.most
}

pub inline fn Stages.new(stages: [Stage; lanes]) -> Stages {
  claim every k in 0..lanes { result.holds(k, stages[k]) }

  var settled = [i32(0); lanes], before = [i32(0); lanes], most = [i32(0); lanes]
  for k in 0..lanes {
    settled[k] = i32(stages[k].first_cell)
    before[k] = i32(stages[k].cell(0))
    most[k] = i32(stages[k].most)
  }

  Stages { settled, before, most }
}

pub spec fn Needs.index_in(self, stages: Stages, lane: Lane, steps: Int) -> Int {
  cell = if 0 < steps <= stages.most[lane] {
    stages.before[lane] + steps
  } else {
    stages.settled[lane]
  }

  @indexes.get(cell) else impossible
}

// Takes a score from the need in each lane, and says which of that lane's stage's needs is left.
// What a lane with `no_stage` is given means nothing.
pub inline fn Needs.indexes_after(
  self,
  stages: Stages,
  steps: [i32; lanes],
  score: i32,
) -> [u32; lanes] {
  claim every k in 0..lanes { result[k] == @index_in(stages, k, steps[k] - score) }

  var cells = [i32(0); lanes], indexes = [u32(0); lanes]
  for k in 0..lanes {
    left = steps[k] - score
    cell = stages.before[k] + left
    cells[k] = if (left > 0) & (left <= stages.most[k]) { cell } else { stages.settled[k] }
  }

  for k in 0..lanes { indexes[k] = @indexes[Int(cells[k])] }
  indexes
}

// Lists a stage's needs. Each is rounded up to a sum that the open boxes can score.
fn Needs.list(edit self, number: Size, can_be_left: [Bool], can_be_scored: [Bool]) {
  stage = @stages[number]
  first_need = @steps.size
  var alike = 0, is_possible = false
  for at in 0..stage.cells() {
    cell = Int(stage.first_cell) + at
    alike += 1
    is_possible = is_possible or can_be_left[cell]
    if at == 0 or can_be_scored[cell] or at == stage.cells() - 1 {
      @indexes.grow_by(alike, if is_possible { u32(@steps.size - first_need) } else { impossible })
      if is_possible {
        @steps.push(if at == 0 { 0 } else { stage.least + u32(at - 1) })
      }

      (alike, is_possible) = (0, false)
    }
  }

  @stages[number] = Stage {
    ..stage,
    first_need: u32(first_need),
    size: u32(@steps.size - first_need),
  }
}

fn Stage.new(scale: Scale, number: Size, first_cell: Size) -> Stage {
  (in_filled, in_open) = scale.highest(number)
  Stage {
    least: u32(max(scale.target - in_filled, 1)),
    most: u32(min(scale.target, in_open)),
    first_cell: u32(first_cell),
  }
}

fn Stage.cells(self) -> Int { 1 + max(Int(@most) - @least + 1, 0) }

inline fn Stage.cell(self, steps: Int) -> Int { Int(@first_cell) + 1 + steps - @least }

// Marks the needs that some scores in the filled boxes would leave.
fn cells_that_can_be_left(scale: Scale, stages: [Stage], cells: Size) -> List<Bool> {
  var marks = List.filled(cells, false)
  for number, stage in stages {
    marks[stage.first_cell] = scale.can_be_settled(number)
    if number == 0 {
      if stage.cells() > 1 { marks[stage.cell(scale.target)] = true }
      continue
    }

    box = number.trailing_zeros()
    before = stages[number - (1 << box)]
    for score in scale.scores[box] {
      least = max(Int(stage.least), before.least - score)
      for need in least..=min(Int(stage.most), before.most - score) {
        marks[stage.cell(need)] |= marks[before.cell(need + score)]
      }
    }
  }

  marks
}

// Marks the needs that the open boxes could meet exactly, if each could also score 0. That 0 keeps
// a need that's been met apart from one that's only sure to be.
fn cells_that_can_be_scored(scale: Scale, stages: [Stage], cells: Size) -> List<Bool> {
  var marks = List.filled(cells, false)
  for number in reverse 0..stages.size - 1 {
    box = (number + 1).trailing_zeros()  // This is its first open box.
    (stage, after) = (stages[number], stages[number + (1 << box)])
    for score in [0] + scale.scores[box] {
      if stage.least <= score <= stage.most { marks[stage.cell(score)] = true }
      least = max(Int(stage.least), after.least + score)
      for need in least..=min(Int(stage.most), after.most + score) {
        marks[stage.cell(need)] |= marks[after.cell(need - score)]
      }
    }
  }

  marks
}
