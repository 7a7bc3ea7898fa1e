// The solver as it was before it was tuned, for one sheet at a time. It has no table, no lanes and
// no shortcuts, but unlike plain.tests it's quick enough for games with many dice and faces.
import ./game { Game }
import ./handful { parts }
import ./numbering { Numbering }
import ./points { millionths }
import ./position { Choice }
import ./sheet { Sheet }

pub type Stepwise {
  pub game: Game,
  pub numbering: Numbering,
  chances: List<F64>,

  // Each unfinished sheet that was asked about, or can follow one that was.
  pub readonly known: Map<Sheet, F64> = Map(),
}

pub fn Stepwise.new(game: Game) -> Stepwise {
  all_sides = F64(game.faces.sum(face => face.sides))
  Stepwise {
    game,
    numbering: Numbering(game.faces.size, game.dice),
    chances: game.faces.map(face => F64(face.sides) / all_sides),
  }
}

// The points that are still to come, on average.
pub fn Stepwise.value(edit self, sheet: Sheet) -> F64 {
  if sheet.filled == @game.all_boxes() { return 0.0 }
  if @known.get(sheet) is some(known) { return known }
  value = @keeps(sheet, @game.rerolls)[0]
  @known[sheet] = value
  value
}

pub fn Stepwise.score(edit self, sheet: Sheet, hand: [u8], box: Int) -> F64 {
  points = @game.score(box, hand)
  (next, bonus) = sheet.fill(@game, box, points)
  F64(points + bonus) + @value(next)
}

// The value of each handful by its number, if `rerolls` are left once the rest has been rolled.
pub fn Stepwise.keeps(edit self, sheet: Sheet, rerolls: Int) -> List<F64> {
  numbering = copy @numbering
  var values = List.filled(numbering.handfuls.size, 0.0)
  for number in numbering.first_hand()..values.size {
    for box in 0..@game.boxes.size {
      if not sheet.is_open(box) { continue }
      values[number] = max(values[number], @score(sheet, numbering.handfuls[number], box))
    }
  }

  for left in 0..=rerolls {
    for kept in reverse 0..numbering.first_hand() {
      values[kept] = 0.0
      for face, chance in @chances {
        values[kept] += chance * values[numbering.larger[kept * numbering.faces + face]]
      }
    }

    if left == rerolls { break }
    starts = numbering.smaller_starts
    for number in 0..values.size {
      for smaller in numbering.smaller[starts[number]..starts[number + 1]] {
        values[number] = max(values[number], values[smaller])
      }
    }
  }

  values
}

// The chance that a turn which follows the advice ends in each box and score.
pub fn Stepwise.endings(edit self, sheet: Sheet) -> Map<(Int, Int), F64> {
  numbering = copy @numbering
  var found = Map<(Int, Int), F64>(), held = List.filled(numbering.handfuls.size, 0.0)
  held[0] = 1.0
  for rerolls in reverse 0..=@game.rerolls {
    for kept in 0..numbering.first_hand() {
      for face, chance in @chances {
        held[numbering.larger[kept * numbering.faces + face]] += chance * held[kept]
      }

      held[kept] = 0.0
    }

    keeps = if rerolls > 0 { @keeps(sheet, rerolls - 1) } else { [] }
    for hand in numbering.hands() {
      chance = replace(edit held[numbering.number(hand)], 0.0)
      match @advice(sheet, hand, keeps) {
        :score(box) => found.get_or_insert((box, @game.score(box, hand)), 0.0) += chance
        :keep(kept) => held[numbering.number(kept)] += chance
      }
    }
  }

  found
}

// Tries the choices in the order that ties are broken. `keeps` is empty if there's no reroll.
fn Stepwise.advice(edit self, sheet: Sheet, hand: [u8], keeps: [F64]) -> Choice {
  var best = Choice.score(0), highest = -1
  for box in 0..@game.boxes.size {
    if not sheet.is_open(box) { continue }
    value = millionths(@score(sheet, hand, box))
    if value > highest { (best, highest) = (:score(box), value) }
  }

  if keeps.is_empty() { return best }
  for number in reverse parts(hand).map(part => @numbering.number(part)).sorted() {
    if number >= @numbering.first_hand() { continue }
    value = millionths(keeps[number])
    if value > highest {
      (best, highest) = (:keep(@numbering.handfuls[number]), value)
    }
  }

  best
}
