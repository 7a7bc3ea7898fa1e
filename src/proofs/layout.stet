// Why the slots that are found for a group are those of the next sheets.
part of layout

pub spec fn Layout.can_fill(self, game: Game, sheet: Sheet, box: BoxId) -> Bool {
  @has_row(sheet.filled)
    and sheet.needed >= 0
    and box < game.boxes.size
    and not has_box(sheet.filled, box)
}

// A box outside the bonus changes neither the need nor the stage.
pub proof fn next_is_right(
  layout: Layout,
  game: Game,
  outcomes: Outcomes,
  group: Group,
  lane: Lane,
  sheet: Sheet,
  box: BoxId,
  slot: Int,
) {
  require layout.is_for(game, outcomes),
    layout.can_fill(game, sheet, box),
    not game.counts_for_bonus(box)
  require layout.holds(group, lane, sheet), layout.is_next(group, lane, box, slot)
  claim slot == layout.slot_of(with_box(sheet.filled, box), sheet.needed)

  next = with_box(sheet.filled, box)
  prove layout.has_row(next)
  other_boxes_keep_the_stage(layout.needs.boxes, sheet.filled, next)
}

// A score is a whole number of steps, so it makes no difference when the need is rounded up to one.
pub proof fn next_with_is_right(
  layout: Layout,
  game: Game,
  outcomes: Outcomes,
  group: Group,
  rows: NextRows,
  lane: Lane,
  sheet: Sheet,
  box: BoxId,
  at: Size,
  slot: Int,
) {
  require outcomes.is_ordered(game.boxes.size),
    layout.is_for(game, outcomes),
    layout.can_fill(game, sheet, box),
    game.counts_for_bonus(box)
  require layout.holds(group, lane, sheet), layout.are_next_rows(rows, group, lane, box)
  require at < layout.scores(box).size,
    layout.is_next_with(group, rows, lane, layout.scores(box)[at], slot)
  claim at < outcomes.scores(box).size
  claim slot == layout.slot_after(game, sheet, box, outcomes.scores(box)[at])
  claim group.earns(lane, layout.scores(box)[at]) == (0 < sheet.needed <= outcomes.scores(box)[at])

  prove has_box(layout.needs.boxes, box)

  (step, score) = (layout.needs.step, layout.scores(box)[at])
  prove outcomes.scores(box)[at] == score * step
  steps_subtract(sheet.needed, score, step)
}

proof fn steps_subtract(needed: Int, score: Int, step: Int) {
  require step > 0
  claim (needed - score * step).ceil_div(step) == needed.ceil_div(step) - score
  claim (needed <= score * step) == (needed.ceil_div(step) <= score)
  claim (needed > 0) == (needed.ceil_div(step) > 0)
}
