// Why the slots that are found for a group are those of the next sheets.
part of layout

pub spec fn Layout.can_fill(self, game: Game, sheet: Sheet, box: BoxId) -> Bool {
  @has_row(sheet.filled)
    and sheet.needed >= 0
    and box < game.boxes.size
    and not has_box(sheet.filled, box)
}

// A box outside the bonus changes neither the need nor the stage.
pub proof fn next_is_right(
  layout: Layout,
  game: Game,
  outcomes: Outcomes,
  group: Group,
  lane: Lane,
  sheet: Sheet,
  box: BoxId,
  slot: Int,
) {
  require layout.is_for(game, outcomes),
    layout.can_fill(game, sheet, box),
    not game.counts_for_bonus(box)
  require layout.holds(group, lane, sheet), layout.is_next(group, lane, box, slot)
  claim slot == layout.slot_of(with_box(sheet.filled, box), sheet.needed)

  next = with_box(sheet.filled, box)
  prove layout.has_row(next)
  other_boxes_keep_the_stage(layout.needs.boxes, sheet.filled, next)
}

// A score is a whole number of steps, so it makes no difference when the need is rounded up to one.
pub proof fn next_with_is_right(
  layout: Layout,
  game: Game,
  outcomes: Outcomes,
  group: Group,
  rows: NextRows,
  lane: Lane,
  sheet: Sheet,
  box: BoxId,
  at: Size,
  slot: Int,
) {
  require outcomes.is_ordered(game.boxes.size),
    layout.is_for(game, outcomes),
    layout.can_fill(game, sheet, box),
    game.counts_for_bonus(box)
  require layout.holds(group, lane, sheet), layout.are_next_rows(rows, group, lane, box)
  require at < layout.scores(box).size,
    layout.is_next_with(group, rows, lane, layout.scores(box)[at], slot)
  claim at < outcomes.scores(box).size
  claim slot == layout.slot_after(game, sheet, box, outcomes.scores(box)[at])
  claim group.earns(lane, layout.scores(box)[at]) == (0 < sheet.needed <= outcomes.scores(box)[at])

  prove has_box(layout.needs.boxes, box)

  (step, score) = (layout.needs.step, layout.scores(box)[at])
  prove outcomes.scores(box)[at] == score * step
  steps_subtract(sheet.needed, score, step)
}

proof fn steps_subtract(needed: Int, score: Int, step: Int) {
  require step > 0
  claim (needed - score * step).ceil_div(step) == needed.ceil_div(step) - score
  claim (needed <= score * step) == (needed.ceil_div(step) <= score)
  claim (needed > 0) == (needed.ceil_div(step) > 0)
}

spec fn end_of(needs: Needs, row: Row) -> Int {
  row.start + (needs.stages.get(row.stage)?.size else 0)
}

spec fn are_apart(needs: Needs, a: Row, b: Row) -> Bool {
  end_of(needs, a) <= b.start or end_of(needs, b) <= a.start
}

// These sets of filled boxes have their rows, which all end by this slot.
spec fn are_placed(needs: Needs, rows: [Row], placed: SpecSet<BoxSet>, end: Int) -> Bool {
  (every filled: BoxSet {
    if placed.has(filled) {
      filled < rows.size
        and rows[filled].stage == stage_of(needs.boxes, filled)
        and end_of(needs, rows[filled]) <= end
    }
  })
    and every a: BoxSet {
      every b: BoxSet {
        if placed.has(a) and placed.has(b) and a != b { are_apart(needs, rows[a], rows[b]) }
      }
    }
}

proof fn listed_need_is_at_its_slot(layout: Layout, sheet: Sheet, index: Int) {
  spec needs = layout.needs
  spec number = stage_of(needs.boxes, sheet.filled)

  require layout.is_sound(),
    layout.has_row(sheet.filled),
    number < needs.stages.size,
    0 <= index < needs.stages[number].size
  require sheet.needed == needs.listed(needs.stages[number], index) * needs.step

  claim is_at(layout, sheet, layout.rows[sheet.filled].start + index)

  steps_subtract(0, -needs.listed(needs.stages[number], index), needs.step)
}
