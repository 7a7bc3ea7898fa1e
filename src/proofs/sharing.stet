// Why a table whose sheets share slots, or have none, is as good as one with a slot for each.
part of layout

pub data Move { box: BoxId, points: Size }

spec fn sheet_after(game: Game, sheet: Sheet, move: Move) -> Sheet {
  Sheet {
    filled: with_box(sheet.filled, move.box),
    needed: need_after(game, sheet, move.box, move.points),
  }
}

spec fn can_make(game: Game, outcomes: Outcomes, filled: BoxSet, move: Move) -> Bool {
  outcomes.is_ordered(game.boxes.size)
    and move.box < game.boxes.size
    and not has_box(filled, move.box)
    and outcomes.scores(move.box).has(move.points)
}

// Each move writes a score that's possible in a box that's open.
spec fn can_play(game: Game, outcomes: Outcomes, filled: BoxSet, moves: [Move]) -> Bool {
  move = moves.first() else return true
  can_make(game, outcomes, filled, move)
    and can_play(game, outcomes, with_box(filled, move.box), moves[1..])
}

spec fn played_out(game: Game, sheet: Sheet, moves: [Move]) -> Sheet {
  move = moves.first() else return sheet
  played_out(game, sheet_after(game, sheet, move), moves[1..])
}

spec fn bonus_from(game: Game, sheet: Sheet, moves: [Move]) -> Int {
  move = moves.first() else return 0
  bonus_for(game, sheet, move.box, move.points)
    + bonus_from(game, sheet_after(game, sheet, move), moves[1..])
}

// That's so whether the table starts from the blank sheet or from a position's.
pub proof fn every_later_sheet_has_a_slot(
  layout: Layout,
  game: Game,
  outcomes: Outcomes,
  moves: [Move],
) {
  require layout.is_for(game, outcomes), layout.first.is_of(game)
  require can_play(game, outcomes, layout.first.filled, moves)
  claim layout.has_slot(played_out(game, layout.first, moves))

  no_box_is_filled_at_first(layout.needs.boxes, layout.first.filled)
  the_first_stage_has_no_total(layout.needs.scale, 0)
  steps_subtract(layout.first.needed, 0, layout.needs.step)
  later_sheets_have_slots(layout, game, outcomes, layout.first, 0, moves)
}

// Sheets that share a slot have the same boxes filled, and any play earns the same bonus on both.
pub proof fn sheets_in_one_slot_play_alike(
  layout: Layout,
  game: Game,
  outcomes: Outcomes,
  a: Sheet,
  b: Sheet,
  moves: [Move],
) {
  require layout.is_for(game, outcomes), layout.has_slot(a), layout.has_slot(b)
  require layout.slot_of(a.filled, a.needed) == layout.slot_of(b.filled, b.needed)
  claim a.filled == b.filled
  claim if can_play(game, outcomes, a.filled, moves) {
    bonus_from(game, a, moves) == bonus_from(game, b, moves)
  }

  needs = layout.needs
  prove a.filled == b.filled by {
    if a.filled != b.filled {
      prove are_apart(needs, layout.rows[a.filled], layout.rows[b.filled])
    }
  }

  number = number_at(layout, a)
  stage = needs.stages[number]
  listed = needs.listed(stage, needs.index_of(stage, steps_at(layout, a)))
  prove needs.is_sound_at(number, stage)
  prove are_alike(needs.scale, number, steps_at(layout, a), listed)
    and are_alike(needs.scale, number, steps_at(layout, b), listed)
  if can_play(game, outcomes, a.filled, moves) {
    alike_sheets_play_alike(layout, game, outcomes, a, b, moves)
  }
}

spec fn number_at(layout: Layout, sheet: Sheet) -> Int {
  stage_of(layout.needs.boxes, sheet.filled)
}

spec fn steps_at(layout: Layout, sheet: Sheet) -> Int {
  if layout.needs.step > 0 { sheet.needed.ceil_div(layout.needs.step) } else { 0 }
}

spec fn is_covered(layout: Layout, sheet: Sheet) -> Bool {
  layout.has_row(sheet.filled)
    and sheet.needed >= 0
    and number_at(layout, sheet) < layout.needs.stages.size
}

// What a move does to the stage, the need and the bonus, all in steps.
proof fn one_move(layout: Layout, game: Game, outcomes: Outcomes, sheet: Sheet, move: Move) {
  spec scale = layout.needs.scale
  spec next = sheet_after(game, sheet, move)
  spec position = position_of(scale.boxes, move.box)
  spec score = move.points / scale.step
  spec steps = steps_at(layout, sheet)

  require layout.is_for(game, outcomes),
    is_covered(layout, sheet),
    can_make(game, outcomes, sheet.filled, move)

  claim is_covered(layout, next)
  claim if game.counts_for_bonus(move.box) {
    scale.fills(number_at(layout, sheet), position, number_at(layout, next))
      and scale.options(position, :filled).has(score)
      and steps_at(layout, next) == max(steps - score, 0)
      and (0 < sheet.needed <= move.points) == (0 < steps <= score)
  } else {
    number_at(layout, next) == number_at(layout, sheet) and next.needed == sheet.needed
  }

  filling_stays_in_the_game(game, sheet.filled, move.box)
  prove layout.has_row(next.filled)
  if not game.counts_for_bonus(move.box) {
    other_boxes_keep_the_stage(scale.boxes, sheet.filled, next.filled)
  } else if outcomes.scores(move.box).find(move.points) is some(at) {
    prove has_box(scale.boxes, move.box)
    prove scale.scores[position][at] * scale.step == move.points
    prove scale.scores[position][at] == score
    filling_sets_a_bit(scale.boxes, sheet.filled, move.box)
    prove scale.fills(number_at(layout, sheet), position, number_at(layout, next))
    filling_stays_in_the_stages(scale, number_at(layout, sheet), position, number_at(layout, next))
    steps_subtract(sheet.needed, score, scale.step)
  }
}

// The filled boxes have scored `total` steps since the first sheet.
proof fn later_sheets_have_slots(
  layout: Layout,
  game: Game,
  outcomes: Outcomes,
  sheet: Sheet,
  total: Int,
  moves: [Move],
) {
  spec scale = layout.needs.scale

  require layout.is_for(game, outcomes),
    is_covered(layout, sheet),
    can_play(game, outcomes, sheet.filled, moves)
  require scale.can_add(number_at(layout, sheet), :filled, total),
    steps_at(layout, sheet) == max(scale.target - total, 0)
  decreases moves.size

  claim layout.has_slot(played_out(game, sheet, moves))

  number = number_at(layout, sheet)
  totals_are_bounded(scale, number, :filled, total)
  if moves.first() is some(move) {
    next = sheet_after(game, sheet, move)
    one_move(layout, game, outcomes, sheet, move)
    if game.counts_for_bonus(move.box) {
      score = move.points / scale.step
      filling_moves_a_score(
        scale,
        number,
        position_of(scale.boxes, move.box),
        number_at(layout, next),
        total + score,
      )
      later_sheets_have_slots(layout, game, outcomes, next, total + score, moves[1..])
    } else {
      later_sheets_have_slots(layout, game, outcomes, next, total, moves[1..])
    }
  } else {
    prove layout.needs.is_sound_at(number, layout.needs.stages[number])
  }
}

proof fn alike_sheets_play_alike(
  layout: Layout,
  game: Game,
  outcomes: Outcomes,
  a: Sheet,
  b: Sheet,
  moves: [Move],
) {
  spec scale = layout.needs.scale

  require layout.is_for(game, outcomes),
    is_covered(layout, a),
    is_covered(layout, b),
    a.filled == b.filled
  require are_alike(scale, number_at(layout, a), steps_at(layout, a), steps_at(layout, b))
  require can_play(game, outcomes, a.filled, moves)
  decreases moves.size

  claim bonus_from(game, a, moves) == bonus_from(game, b, moves)

  if moves.first() is some(move) {
    (next_a, next_b) = (sheet_after(game, a, move), sheet_after(game, b, move))
    one_move(layout, game, outcomes, a, move)
    one_move(layout, game, outcomes, b, move)
    if game.counts_for_bonus(move.box) {
      position = position_of(scale.boxes, move.box)
      prove layout.needs.is_sound_at(
        number_at(layout, a),
        layout.needs.stages[number_at(layout, a)],
      )
      needs_stay_alike(
        scale,
        number_at(layout, a),
        position,
        number_at(layout, next_a),
        move.points / scale.step,
        steps_at(layout, a),
        steps_at(layout, b),
      )
    }

    alike_sheets_play_alike(layout, game, outcomes, next_a, next_b, moves[1..])
  }
}

proof fn needs_stay_alike(
  scale: Scale,
  before: Size,
  box: BoxId,
  after: Size,
  score: Int,
  a: Int,
  b: Int,
) {
  require scale.fills(before, box, after),
    scale.options(box, :filled).has(score),
    are_alike(scale, before, a, b)
  require scale.totals_fit(before)
  claim (0 < a <= score) == (0 < b <= score)
  claim are_alike(scale, after, max(a - score, 0), max(b - score, 0))

  filling_moves_a_score(scale, before, box, after, score)
  prove every total: Int {
    if scale.can_add(after, :open, total) { (0 < a - score <= total) == (0 < b - score <= total) }
  } by {
    totals_are_bounded(scale, after, :open, total)
    filling_moves_a_score(scale, before, box, after, total + score)
  }
}
