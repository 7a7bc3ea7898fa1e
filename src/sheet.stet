// A score sheet, cut down to what matters for the rest of the game.
import ./game { BoxId, BoxSet, Game, has_box, with_box }

// `needed` is how far the bonus boxes are from their target. It's 0 once the bonus has been paid,
// and in a game that has none.
pub data Sheet { filled: BoxSet, needed: Int }

pub fn Sheet.blank(game: Game) -> Sheet { Sheet { filled: 0, needed: game.bonus?.target else 0 } }

pub fn Sheet.is_open(self, box: BoxId) -> Bool { not has_box(@filled, box) }

// Returns the sheet after these points are written in the box, and the bonus that this earns.
pub inline fn Sheet.fill(self, game: Game, box: BoxId, points: Int) -> (Sheet, Int) {
  needed = if game.counts_for_bonus(box) { max(@needed - points, 0) } else { @needed }
  earned = if @needed > 0 and needed == 0 { game.bonus?.points else 0 } else { 0 }
  (Sheet { filled: with_box(@filled, box), needed }, earned)
}

// A sheet, with the points that are on it so far. Those include the bonus once it's been paid.
pub data Card { sheet: Sheet, total: Int = 0 }

pub fn Card.blank(game: Game) -> Card { Card { sheet: Sheet.blank(game) } }

pub fn Card.write(edit self, game: Game, box: BoxId, points: Int) {
  (sheet, bonus) = @sheet.fill(game, box, points)
  @sheet = sheet
  @total += points + bonus
}
