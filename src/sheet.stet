// A score sheet, cut down to what matters for the rest of the game.
import ./game { BoxId, BoxSet, Game, has_box, with_box }

// `needed` is how far the bonus boxes are from their target. It's 0 once the bonus has been paid,
// and in a game that has none.
pub data Sheet { filled: BoxSet, needed: Int }

pub fn Sheet.blank(game: Game) -> Sheet { Sheet { filled: 0, needed: game.bonus?.target else 0 } }

pub fn Sheet.is_open(self, box: BoxId) -> Bool { not has_box(@filled, box) }

pub fn Sheet.open_boxes(self, game: Game) -> BoxSet { game.all_boxes() & ~@filled }

pub fn Sheet.open_bonus_boxes(self, game: Game) -> BoxSet {
  claim result == open_for_bonus(game, self)

  (game.bonus?.boxes else 0) & @open_boxes(game)
}

// The bonus boxes that are open on this sheet.
pub spec fn open_for_bonus(game: Game, sheet: Sheet) -> BoxSet {
  if game.bonus is some(bonus) { bonus.boxes & game.all_boxes() & ~sheet.filled } else { 0 }
}

// Says whether the sheet has only this game's boxes, and no negative need.
pub spec fn Sheet.is_of(self, game: Game) -> Bool {
  @filled < 1 << game.boxes.size and @needed >= 0
}

// What's still needed for the bonus once these points are written in the box.
pub spec fn need_after(game: Game, sheet: Sheet, box: BoxId, points: Int) -> Int {
  if game.bonus is some(bonus) and has_box(bonus.boxes, box) {
    if points >= sheet.needed { 0 } else { sheet.needed - points }
  } else {
    sheet.needed
  }
}

// The bonus is paid by the score that meets what was needed.
pub spec fn bonus_for(game: Game, sheet: Sheet, box: BoxId, points: Int) -> Int {
  if game.bonus is some(bonus) and has_box(bonus.boxes, box) and 0 < sheet.needed <= points {
    bonus.points
  } else {
    0
  }
}

// Returns the sheet after these points are written in the box, and the bonus that this earns.
pub inline fn Sheet.fill(self, game: Game, box: BoxId, points: Int) -> (Sheet, Int) {
  claim result.0.filled == with_box(@filled, box)
  claim result.0.needed == need_after(game, self, box, points)
  claim result.1 == bonus_for(game, self, box, points)

  needed = if game.counts_for_bonus(box) { max(@needed - points, 0) } else { @needed }
  earned = if @needed > 0 and needed == 0 { game.bonus?.points else 0 } else { 0 }
  (Sheet { filled: with_box(@filled, box), needed }, earned)
}

// A sheet, with the points that are on it so far. Those include the bonus once it's been paid.
pub data Card { sheet: Sheet, total: Int = 0 }

pub fn Card.blank(game: Game) -> Card { Card { sheet: Sheet.blank(game) } }

// Says whether writing these points in the box turns one card into the other.
pub spec fn is_written(game: Game, card: Card, box: BoxId, points: Int, next: Card) -> Bool {
  next.sheet.filled == with_box(card.sheet.filled, box)
    and next.sheet.needed == need_after(game, card.sheet, box, points)
    and next.total == card.total + points + bonus_for(game, card.sheet, box, points)
}

pub proof fn filling_stays_in_the_game(game: Game, filled: BoxSet, box: BoxId) {
  require filled < 1 << game.boxes.size, box < game.boxes.size
  claim with_box(filled, box) < 1 << game.boxes.size
}

pub fn Card.write(edit self, game: Game, box: BoxId, points: Int) {
  claim is_written(game, old self, box, points, self)

  (sheet, bonus) = @sheet.fill(game, box, points)
  @sheet = sheet
  @total += points + bonus
}
