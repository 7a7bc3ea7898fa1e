// Finds the ways in which sheets with the same filled boxes can differ: by what they need for the
// bonus. That's counted in steps. A step is the largest number that divides every score in the
// bonus boxes, so a game that scores in hundreds has no more needs than one that scores in ones.
//
// A need is left out if the filled boxes can't add up to it. Two needs are the same if the open
// boxes can't meet one without meeting the other, as with 7 and 12 when only sixes are open. A
// bonus that's been paid and one that's out of reach leave the same game too. Both are settled, and
// need 0.
//
// census.stet counts these needs for the limit on states, so the two have to change together.
part proofs/needs

import ./game { BoxId, BoxSet, Game, has_box }
import ./lanes { Lane, lanes }
import ./outcomes { Outcomes }
import ./scale {
  Scale, filling_moves_a_score, stage_of, the_last_stage_has_nothing_open, totals_are_bounded,
}
import ./sheet { Sheet, open_for_bonus }

// The index of a need that no sheet can have.
const impossible = u32.max_value()

// Carrying this many marks is as quick as looking for a quicker way.
const little_work = 1000

// What can be needed once a certain set of the bonus boxes is filled.
pub type Stage {
  // Unless it's settled, a sheet needs a number of steps in least..=most.
  least: u32,
  most: u32,

  // The stage has a cell for a settled bonus, and then one for each of those numbers.
  first_cell: u32,

  // Where its different needs are listed.
  first_need: u32 = 0,
  pub readonly size: u32 = 0,
}

pub const no_stage = Stage { least: 1, most: 0, first_cell: 0 }

// A stage in each lane. `before` is where the cell for 0 steps would be.
pub type Stages { settled: [i32; lanes], before: [i32; lanes], most: [i32; lanes] }

type Lists {
  // For each cell, which of its stage's needs it counts as.
  indexes: List<u32> = [],

  // Each stage's different needs.
  steps: List<u32> = [],
}

pub type Needs {
  pub readonly step: Int,

  // The bonus boxes that are open on the first sheet.
  pub readonly boxes: BoxSet,

  // By box: its scores in steps, if it's one of those.
  pub readonly scores: List<List<i32>>,

  // In a stage's number, bit n is set if the nth of those boxes is filled.
  pub readonly stages: List<Stage>,

  lists: Lists,
  pub readonly scale: ProofOnly<Scale>,
}

// The scores of the first sheet's open bonus boxes are whole numbers of steps.
pub spec fn Needs.is_for(self, game: Game, outcomes: Outcomes, first: Sheet) -> Bool {
  @step > 0
    and @boxes == open_for_bonus(game, first)
    and @scale.is_for(game, outcomes, first)
    and @scale.step == @step
    and @is_sound()
    and @scores.size == game.boxes.size
    and every box, scores in @scores {
      if has_box(@boxes, box) {
        scores.size == outcomes.scores(box).size
          and every at, steps in scores { steps * @step == outcomes.scores(box)[at] }
      }
    }
}

pub spec fn Stage.cell_of(self, steps: Int) -> Int {
  if 0 < steps <= @most { @first_cell + 1 + steps - @least } else { @first_cell }
}

pub spec fn Needs.index_of(self, stage: Stage, steps: Int) -> Int {
  @lists.indexes.get(stage.cell_of(steps)) else impossible
}

// Says whether this need counts as one of those that the stage lists.
pub spec fn Needs.has(self, number: Size, steps: Int) -> Bool {
  @stages.get(number) is some(stage)
    and is_in_range(@scale, stage, steps)
    and @index_of(stage, steps) < stage.size
}

// Each need that the filled boxes can leave counts as a listed one, which the open boxes meet just
// when they meet it. Each listed need counts as itself.
pub spec fn Needs.is_sound(self) -> Bool {
  opaque
  @stages.size == 1 << @scale.scores.size
    and every number, stage in @stages { @is_sound_at(number, stage) }
}

pub spec fn Needs.is_sound_at(self, number: Size, stage: Stage) -> Bool {
  opaque
  stage.first_need + stage.size <= @lists.steps.size
    and @scale.totals_fit(number)
    and (every total: Int {
      if @scale.can_add(number, :filled, total) { @has(number, max(@scale.target - total, 0)) }
    })
    and (every steps: Int {
      if @has(number, steps) {
        are_alike(@scale, number, steps, @listed(stage, @index_of(stage, steps)))
      }
    })
    and every index in 0..stage.size {
      @has(number, @listed(stage, index)) and @index_of(stage, @listed(stage, index)) == index
    }
}

pub spec fn Needs.listed(self, stage: Stage, index: Int) -> Int {
  @lists.steps.get(stage.first_need + index) else 0
}

// Whatever the open boxes add up to, it earns the bonus with both of these needs or with neither.
pub spec fn are_alike(scale: Scale, number: Size, a: Int, b: Int) -> Bool {
  opaque
  every total: Int {
    if scale.can_add(number, :open, total) { (0 < a <= total) == (0 < b <= total) }
  }
}

// Covers this sheet and those that can follow it.
pub fn Needs.new(game: Game, outcomes: Outcomes, first: Sheet) -> Needs {
  proved require outcomes.is_ordered(game.boxes.size)
  claim result.is_for(game, outcomes, first)

  scale = Scale(game, outcomes, first)
  scores = List.filled_by(game.boxes.size, box => {
    if has_box(scale.boxes, box) {
      outcomes.scores(box).map(points => i32(points / scale.step))
    } else {
      []
    }
  })

  var ranges = List<Stage>(), cells = 0
  for number in 0..1 << scale.scores.size {
    invariant ranges.size == number
      and are_ranges(scale, ranges)
      and cells == end_of(ranges, number)

    stage = Stage(scale, number, cells)
    ranges.push(stage)
    cells += stage.cells()
  }

  can_be_left = cells_that_can_be_left(scale, ranges, cells)
  can_be_scored = cells_that_can_be_scored(scale, ranges, cells)
  var lists = Lists {}
  spec planned = ranges
  for number, edit stage in ranges {
    invariant lists.indexes.size == end_of(planned, number)
    invariant every later in number..ranges.size { ranges[later] == planned[later] }
    invariant every done in 0..number {
      is_same_range(ranges[done], planned[done])
        and is_listed(ranges[done], lists, can_be_left, can_be_scored)
    }

    spec before = lists
    stage = lists.add(stage, can_be_left, can_be_scored)
    prove every done in 0..number {
      is_listed(ranges[done], lists, can_be_left, can_be_scored)
    } by {
      stays_listed(ranges[done], before, lists, can_be_left, can_be_scored)
    }
  }

  needs = Needs {
    step: scale.step,
    boxes: scale.boxes,
    scores,
    stages: ranges,
    lists,
    scale: proof_only(scale),
  }

  prove every number, stage in needs.stages { needs.is_sound_at(number, stage) } by {
    listed_is_sound(needs, number, planned[number], can_be_left, can_be_scored)
  }

  needs
}

// Counts every set of filled bonus boxes with every need in its range, before any are merged.
pub fn count_cells(scale: Scale) -> Int {
  var cells = 0
  for number in 0..1 << scale.scores.size { cells += Stage(scale, number, 0).cells() }
  cells
}

// The number of the stage that a sheet with these filled boxes is in.
pub fn Needs.stage_number(self, filled: BoxSet) -> u32 {
  claim result == stage_of(@boxes, filled)

  var number: u32 = 0, remaining = @boxes, bit: u32 = 1
  while remaining != 0 {
    invariant number + bit * stage_of(remaining, filled) == stage_of(@boxes, filled)

    if has_box(filled, remaining.trailing_zeros()) { number += bit }
    remaining &= remaining - 1
    bit *= 2
  }

  number
}

// A stage's different needs in steps, from the lowest.
pub inline fn Needs.of(self, stage: Stage) -> [u32] {
  @lists.steps[stage.first_need..][..stage.size]
}

// Says which of the stage's needs this one counts as. It's 0 or less once the bonus has been paid.
pub inline fn Needs.index(self, stage: Stage, steps: Int) -> Int {
  claim result == @index_of(stage, steps)

  is_settled = (steps <= 0) | (steps > stage.most)
  index = @lists.indexes[if is_settled { stage.first_cell } else { stage.cell(steps) }]
  if index == impossible or (not is_settled and steps < stage.least) {
    panic("the filled boxes can't have scored that much")
  }

  index
}

pub spec fn Stages.holds(self, lane: Lane, stage: Stage) -> Bool {
  @settled[lane] == stage.first_cell
    and @before[lane] == stage.first_cell + 1 - stage.least
    and @most[lane] == stage.most
}

pub inline fn Stages.new(stages: [Stage; lanes]) -> Stages {
  claim every k in 0..lanes { result.holds(k, stages[k]) }

  var settled = [i32(0); lanes], before = [i32(0); lanes], most = [i32(0); lanes]
  for k in 0..lanes {
    settled[k] = i32(stages[k].first_cell)
    before[k] = i32(stages[k].cell(0))
    most[k] = i32(stages[k].most)
  }

  Stages { settled, before, most }
}

// Says whether this need is more than the open boxes can score, in this lane's stage.
pub inline fn Stages.is_out_of_reach(self, lane: Lane, steps: i32) -> Bool { steps > @most[lane] }

pub spec fn Needs.index_in(self, stages: Stages, lane: Lane, steps: Int) -> Int {
  cell = if 0 < steps <= stages.most[lane] {
    stages.before[lane] + steps
  } else {
    stages.settled[lane]
  }

  @lists.indexes.get(cell) else impossible
}

// Takes a score from the need in each lane, and says which of that lane's stage's needs is left.
// What a lane with `no_stage` is given means nothing.
pub inline fn Needs.indexes_after(
  self,
  stages: Stages,
  steps: [i32; lanes],
  score: i32,
) -> [u32; lanes] {
  claim every k in 0..lanes { result[k] == @index_in(stages, k, steps[k] - score) }

  var cells = [i32(0); lanes], indexes = [u32(0); lanes]
  for k in 0..lanes {
    left = steps[k] - score
    cell = stages.before[k] + left
    cells[k] = if (left > 0) & (left <= stages.most[k]) { cell } else { stages.settled[k] }
  }

  for k in 0..lanes { indexes[k] = @lists.indexes[Int(cells[k])] }
  indexes
}

// Lists a stage's needs. Each is rounded up to a sum that the open boxes can score.
fn Lists.add(edit self, stage: Stage, can_be_left: [Bool], can_be_scored: [Bool]) -> Stage {
  proved require @indexes.size == stage.first_cell and stage.least > 0
  claim (old @indexes).is_prefix_of(@indexes) and (old @steps).is_prefix_of(@steps)
  claim @indexes.size == stage.first_cell + stage.cells()
  claim is_same_range(result, stage) and is_listed(result, self, can_be_left, can_be_scored)

  first_need = @steps.size
  var alike = 0, is_possible = false
  for at in 0..stage.cells() {
    invariant 0 <= alike <= at and @indexes.size == stage.first_cell + at - alike
    invariant alike == 0 or (alike < at and at < stage.cells())
    invariant every cell in @indexes.size..stage.first_cell + at {
      not is_marked(can_be_scored, cell) and (is_possible or not is_marked(can_be_left, cell))
    }

    invariant every cell in stage.first_cell..@indexes.size {
      is_indexed(stage, self, first_need, @steps.size, cell, can_be_left, can_be_scored)
    }

    cell = Int(stage.first_cell) + at
    alike += 1
    is_possible = is_possible or can_be_left[cell]
    if at == 0 or can_be_scored[cell] or at == stage.cells() - 1 {
      @indexes.grow_by(alike, if is_possible { u32(@steps.size - first_need) } else { impossible })
      if is_possible {
        @steps.push(if at == 0 { 0 } else { stage.least + u32(at - 1) })
      }

      (alike, is_possible) = (0, false)
    }
  }

  Stage { ..stage, first_need: u32(first_need), size: u32(@steps.size - first_need) }
}

fn Stage.new(scale: Scale, number: Size, first_cell: Size) -> Stage {
  claim is_range(scale, number, result) and result.first_cell == first_cell

  (in_filled, in_open) = scale.highest(number)
  Stage {
    least: u32(max(scale.target - in_filled, 1)),
    most: u32(min(scale.target, in_open)),
    first_cell: u32(first_cell),
  }
}

fn Stage.cells(self) -> Int { 1 + max(Int(@most) - @least + 1, 0) }

inline fn Stage.cell(self, steps: Int) -> Int { Int(@first_cell) + 1 + steps - @least }

// Marks the needs that some scores in the filled boxes would leave.
fn cells_that_can_be_left(scale: Scale, stages: [Stage], cells: Size) -> List<Bool> {
  proved require are_ranges(scale, stages) and stages.size == 1 << scale.scores.size
  claim every number, stage in stages { has_all_left(scale, number, stage, result) }

  var marks = List.filled(cells, false)
  for number, stage in stages {
    // A stage's marks come from a stage with one box fewer filled, which is done already.
    invariant every done in 0..number { has_all_left(scale, done, stages[done], marks) }

    marks[stage.first_cell] |= scale.can_be_settled(number)
    if number == 0 {
      if stage.cells() > 1 { marks[stage.cell(scale.target)] = true }
      proof first_is_left(scale, stage, marks)
      continue
    }

    box = quickest_box(scale, stages, number, among: number)
    before = stages[number - (1 << box)]
    proof filled_box(scale, number, box)
    spec settled = marks
    for at, score in scale.scores[box] {
      invariant keeps_marks(settled, marks)
      invariant every done in scale.scores[box][..at] {
        is_carried(settled, before, marks, stage, done)
      }

      carry_marks(edit marks, before, stage, score)
    }

    proof all_are_left(scale, number - (1 << box), box, number, before, stage, settled, marks)
  }

  marks
}

// Marks the needs that the open boxes could meet exactly, if each could also score 0. That 0 keeps
// a need that's been met apart from one that's only sure to be.
fn cells_that_can_be_scored(scale: Scale, stages: [Stage], cells: Size) -> List<Bool> {
  proved require are_ranges(scale, stages) and stages.size == 1 << scale.scores.size
  claim every number, stage in stages { has_all_scored(scale, number, stage, result) }

  var marks = List.filled(cells, false)
  proof last_is_scored(scale, stages[stages.size - 1], marks)
  for number in reverse 0..stages.size - 1 {
    // A stage's marks come from a stage with one more box filled, which is done already.
    invariant every done in number..stages.size { has_all_scored(scale, done, stages[done], marks) }

    box = quickest_box(scale, stages, number, among: stages.size - 1 - number)
    proof open_box(scale, number, box)
    (stage, after) = (stages[number], stages[number + (1 << box)])
    spec earlier = marks
    scores = [0] + scale.scores[box]
    for at, score in scores {
      invariant keeps_marks(earlier, marks)
      invariant every done in scores[..at] {
        is_carried(earlier, after, marks, stage, -done) and has_mark(marks, stage, done)
      }

      if stage.least <= score <= stage.most { marks[stage.cell(score)] = true }
      carry_marks(edit marks, after, stage, -score)
    }

    proof all_are_scored(scale, number, box, number + (1 << box), stage, after, earlier, marks)
  }

  marks
}

// A stage gets the same marks by way of any of these boxes, from the stage that differs by just
// that one. But carrying them takes a pass for each of the box's scores, and it may have thousands.
fn quickest_box(scale: Scale, stages: [Stage], number: Size, among: Size) -> BoxId {
  proved require 0 < among < 1 << scale.scores.size
  claim result < scale.scores.size and (among >> result) & 1 == 1

  var quickest = among.trailing_zeros(), least_work = Int.max_value()
  for box in among.trailing_zeros()..scale.scores.size {
    if (among >> box) & 1 == 0 { continue }
    cells = min(stages[number].cells(), stages[number ^ (1 << box)].cells())
    work = scale.scores[box].size * cells
    if work <= little_work { return box }
    if work < least_work { (quickest, least_work) = (box, work) }
  }

  quickest
}

// Marks each need in one stage if the other has a mark on the need that's this much higher.
fn carry_marks(edit marks: [Bool], source: Stage, stage: Stage, higher: Int) {
  claim keeps_marks(old marks, marks) and is_carried(old marks, source, marks, stage, higher)

  least = max(Int(stage.least), source.least - higher)
  for need in least..min(Int(stage.most), source.most - higher) + 1 {
    marks[stage.cell(need)] |= marks[source.cell(need + higher)]
  }
}
