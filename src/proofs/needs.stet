// Why every need that can come about is listed, and why those that count as one play alike. A
// mark too many would only cost a slot, so all that's proved of the marks is that none is missing.
part of needs

spec fn is_range(scale: Scale, number: Size, stage: Stage) -> Bool {
  stage.least == max(scale.target - scale.most(number, :filled), 1)
    and stage.most == min(scale.target, scale.most(number, :open))
    and scale.totals_fit(number)
}

spec fn is_same_range(a: Stage, b: Stage) -> Bool {
  a.least == b.least and a.most == b.most and a.first_cell == b.first_cell
}

spec fn are_ranges(scale: Scale, stages: [Stage]) -> Bool {
  every number, stage in stages {
    is_range(scale, number, stage) and stage.first_cell == end_of(stages, number)
  }
}

// Where the cells of the first few stages end.
spec fn end_of(stages: [Stage], count: Int) -> Int {
  last = stages.get(count - 1) else return 0
  last.first_cell + last.cells()
}

spec fn is_in_range(scale: Scale, stage: Stage, steps: Int) -> Bool {
  0 <= steps <= scale.target and (steps == 0 or steps > stage.most or steps >= stage.least)
}

spec fn is_marked(marks: [Bool], cell: Int) -> Bool { 0 <= cell < marks.size and marks[cell] }

spec fn keeps_marks(before: [Bool], marks: [Bool]) -> Bool {
  marks.size == before.size and every cell in 0..marks.size {
    if is_marked(before, cell) { is_marked(marks, cell) }
  }
}

// The need is marked, unless it's outside the stage's range.
spec fn has_mark(marks: [Bool], stage: Stage, need: Int) -> Bool {
  need < stage.least
    or need > stage.most
    or is_marked(marks, stage.first_cell + 1 + need - stage.least)
}

spec fn is_carried(
  before: [Bool],
  source: Stage,
  marks: [Bool],
  stage: Stage,
  higher: Int,
) -> Bool {
  every need in source.least - higher..source.most - higher + 1 {
    if has_mark(before, source, need + higher) { has_mark(marks, stage, need) }
  }
}

spec fn has_all_left(scale: Scale, number: Size, stage: Stage, marks: [Bool]) -> Bool {
  every total: Int {
    if scale.can_add(number, :filled, total) {
      is_marked(marks, stage.cell_of(scale.target - total))
    }
  }
}

spec fn has_all_scored(scale: Scale, number: Size, stage: Stage, marks: [Bool]) -> Bool {
  every total: Int {
    if scale.can_add(number, :open, total) { has_mark(marks, stage, total) }
  }
}

proof fn filled_box(scale: Scale, number: Size, box: BoxId) {
  require number < 1 << scale.scores.size, box < scale.scores.size, (number >> box) & 1 == 1
  claim 1 << box <= number and scale.fills(number - (1 << box), box, number)
}

proof fn open_box(scale: Scale, number: Size, box: BoxId) {
  require number < 1 << scale.scores.size, box < scale.scores.size
  require (((1 << scale.scores.size) - 1 - number) >> box) & 1 == 1
  claim number + (1 << box) < 1 << scale.scores.size
    and scale.fills(number, box, number + (1 << box))
}

proof fn first_is_left(scale: Scale, stage: Stage, marks: [Bool]) {
  require is_range(scale, 0, stage),
    has_mark(marks, stage, scale.target),
    is_settled_marked(scale, 0, stage, marks)
  claim has_all_left(scale, 0, stage, marks)
}

spec fn is_settled_marked(scale: Scale, number: Size, stage: Stage, marks: [Bool]) -> Bool {
  if scale.most(number, :filled) >= scale.target or scale.most(number, :open) < scale.target {
    is_marked(marks, stage.first_cell)
  }
}

proof fn all_are_left(
  scale: Scale,
  from: Size,
  box: BoxId,
  number: Size,
  before: Stage,
  stage: Stage,
  earlier: [Bool],
  marks: [Bool],
) {
  require scale.fills(from, box, number),
    is_range(scale, from, before),
    is_range(scale, number, stage)
  require has_all_left(scale, from, before, earlier), is_settled_marked(scale, number, stage, marks)
  require every score in scale.scores[box] { is_carried(earlier, before, marks, stage, score) }
  claim has_all_left(scale, number, stage, marks)

  prove every total: Int {
    if scale.can_add(number, :filled, total) {
      is_marked(marks, stage.cell_of(scale.target - total))
    }
  } by {
    filling_moves_a_score(scale, from, box, number, total)
    if scale.options(box, :filled).first_where(score => scale.can_add(from, :filled, total - score))
        is some(score) {
      totals_are_bounded(scale, from, :filled, total - score)
    }
  }
}

proof fn last_is_scored(scale: Scale, stage: Stage, marks: [Bool]) {
  spec last = (1 << scale.scores.size) - 1

  require is_range(scale, last, stage)

  claim has_all_scored(scale, last, stage, marks)

  the_last_stage_has_nothing_open(scale)
}

proof fn all_are_scored(
  scale: Scale,
  number: Size,
  box: BoxId,
  next: Size,
  stage: Stage,
  after: Stage,
  earlier: [Bool],
  marks: [Bool],
) {
  require scale.fills(number, box, next),
    is_range(scale, number, stage),
    is_range(scale, next, after)
  require has_all_scored(scale, next, after, earlier)
  require every score in scale.options(box, :open) {
    is_carried(earlier, after, marks, stage, -score) and has_mark(marks, stage, score)
  }

  claim has_all_scored(scale, number, stage, marks)

  prove every total: Int {
    if scale.can_add(number, :open, total) { has_mark(marks, stage, total) }
  } by {
    filling_moves_a_score(scale, number, box, next, total)
    if scale.options(box, :open).first_where(score => scale.can_add(next, :open, total - score))
        is some(score) {
      totals_are_bounded(scale, next, :open, total - score)
    }
  }
}

// The cell counts as a listed need that's no lower, with no mark of a score between the two.
spec fn is_indexed(
  stage: Stage,
  lists: Lists,
  first: Int,
  end: Int,
  cell: Int,
  left: [Bool],
  scored: [Bool],
) -> Bool {
  index = lists.indexes.get(cell) else return false
  if index == impossible and not is_marked(left, cell) { return true }
  need = lists.steps.get(first + index) else return false
  first + index < end
    and if cell == stage.first_cell {
      need == 0
    } else {
      stage.least <= need <= stage.most
        and cell <= stage.cell_of(need)
        and every lower in cell..stage.cell_of(need) { not is_marked(scored, lower) }
    }
}

spec fn is_own_index(stage: Stage, lists: Lists, first: Int, at: Int) -> Bool {
  need = lists.steps.get(at) else return false
  index = lists.indexes.get(stage.cell_of(need)) else return false
  (need == 0 or stage.least <= need <= stage.most) and index == at - first
}

spec fn is_listed(stage: Stage, lists: Lists, left: [Bool], scored: [Bool]) -> Bool {
  opaque
  (first, end) = (stage.first_need, stage.first_need + stage.size)
  end <= lists.steps.size
    and (every cell in stage.first_cell..stage.first_cell + stage.cells() {
      is_indexed(stage, lists, first, end, cell, left, scored)
    })
    and every at in first..end { is_own_index(stage, lists, first, at) }
}

proof fn stays_listed(stage: Stage, before: Lists, lists: Lists, left: [Bool], scored: [Bool]) {
  require is_listed(stage, before, left, scored)
  require before.indexes.is_prefix_of(lists.indexes), before.steps.is_prefix_of(lists.steps)
  claim is_listed(stage, lists, left, scored)
}

proof fn listed_is_sound(needs: Needs, number: Size, range: Stage, left: [Bool], scored: [Bool]) {
  spec scale = needs.scale
  spec stage = needs.stages[number]

  require number < needs.stages.size,
    is_same_range(stage, range),
    is_listed(stage, needs.lists, left, scored)
  require is_range(scale, number, range),
    has_all_left(scale, number, range, left),
    has_all_scored(scale, number, range, scored)

  claim needs.is_sound_at(number, stage)

  prove every total: Int {
    if scale.can_add(number, :filled, total) { needs.has(number, max(scale.target - total, 0)) }
  } by {
    totals_are_bounded(scale, number, :filled, total)
  }
}
