// A slow and obvious solver, which the tests compare the real one with. It rolls every ordered
// sequence of sides, tries every subset of the dice, and pays the bonus at the end of the game. It
// shares only the scoring of a box with the real one.
import ./game { Game }

// The score in each box, or none where it's open.
pub type Card = List<Int?>

// The face of each die, in order from the lowest.
pub type Dice = List<Int>

pub type Plain {
  pub game: Game,
  cards: Map<Card, F64> = Map(),
  keeps: Map<(Card, Dice, Int), F64> = Map(),
}

pub fn Plain.new(game: Game) -> Plain { Plain { game } }

pub fn Plain.blank(self) -> Card { List.filled_by(@game.boxes.size, _ => none) }

// The total at the end of the game, on average, counting what's already on the card.
pub fn Plain.final_score(edit self, card: Card) -> F64 {
  if not card.has(none) { return F64(@total(card)) }
  if @cards.get(card) is some(known) { return known }
  value = @after_keeping(card, [], @game.rerolls)
  @cards[card] = value
  value
}

// `rerolls` is how many will be left once the other dice have been rolled.
pub fn Plain.after_keeping(edit self, card: Card, kept: Dice, rerolls: Int) -> F64 {
  if @keeps.get((card, kept, rerolls)) is some(known) { return known }
  rolls = @rolls(kept)
  var sum = 0.0
  for dice in rolls { sum += @best(card, dice, rerolls) }
  @keeps[(card, kept, rerolls)] = sum / F64(rolls.size)
  sum / F64(rolls.size)
}

pub fn Plain.best(edit self, card: Card, dice: Dice, rerolls: Int) -> F64 {
  var best = 0.0
  for box, score in card {
    if score is none { best = max(best, @final_score(@scored(card, dice, box))) }
  }

  if rerolls == 0 { return best }
  for subset in 0..(1 << dice.size) - 1 {
    var kept = Dice()
    for at, face in dice {
      if (subset >> at) & 1 == 1 { kept.push(face) }
    }

    best = max(best, @after_keeping(card, kept, rerolls - 1))
  }

  best
}

// Every equally likely result of rolling the dice that weren't kept.
pub fn Plain.rolls(self, kept: Dice) -> List<Dice> {
  if kept.size == @game.dice { return [kept.sorted()] }
  var rolls = List<Dice>()
  for at, face in @game.faces {
    for _ in 0..face.sides { rolls.append(@rolls(kept + [at])) }
  }

  rolls
}

pub fn Plain.scored(self, card: Card, dice: Dice, box: Int) -> Card {
  var next = copy card
  next[box] = @game.score(box, @counts(dice))
  next
}

pub fn Plain.counts(self, dice: Dice) -> List<u8> {
  List.filled_by(@game.faces.size, face => u8(dice.count(die => die == face)))
}

// The points on the card, with the bonus if it's been earned.
pub fn Plain.total(self, card: Card) -> Int {
  total = card.sum(score => score else 0)
  bonus = @game.bonus else return total
  var toward_bonus = 0
  for box, score in card {
    if (bonus.boxes >> box) & 1 == 1 { toward_bonus += score else 0 }
  }

  if toward_bonus >= bonus.target { total + bonus.points } else { total }
}

pub fn dice_of(counts: [u8]) -> Dice {
  var dice = Dice()
  for face, count in counts { dice.grow_by(count, face) }
  dice
}
