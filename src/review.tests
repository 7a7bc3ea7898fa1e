import random
import ./notation { show_dice }
import ./plain { Plain, dice_of }
import ./position { Position }
import ./record
import ./samples
import ./setup { Setup }
import ./solver { solve }

// Plays at random, and has the plain solver price each decision and each roll as it happens.
test "costs and luck match the plain solver's" (small: samples.Small, seed: u16) {
  game = small.game()
  var rng = random.new(seed), plain = Plain(game), card = plain.blank()
  var text = "", costs = List<F64>(), luck = 0.0, outlook = plain.final_score(card)
  var sheet = Sheet.blank(game), kept = List<Int>(), rerolls: Int = game.rerolls
  while card.has(none) {
    dice = rng.choice(plain.rolls(kept)) else panic("there's always a roll")
    hand = plain.counts(dice)
    best = plain.best(card, dice, rerolls)
    luck += best - outlook
    match rng.choice(Position { sheet, hand, rerolls }.choices(game)) else panic("a box is open") {
      :keep(handful) => {
        text.add("{show_dice(game, hand)} keep {show_dice(game, handful)}\n")
        (kept, rerolls) = (dice_of(handful), rerolls - 1)
        outlook = plain.after_keeping(card, kept, rerolls)
      }
      :score(box) => {
        text.add("{show_dice(game, hand)} score b{box}\n")
        (kept, rerolls) = ([], game.rerolls)
        card = plain.scored(card, dice, box)
        sheet = sheet.fill(game, box, game.score(box, hand)).0
        outlook = plain.final_score(card)
      }
    }

    costs.push(best - outlook)
  }

  review = review_game(solve(Setup(game)), record.parse(game, text)[0])
  expect review.verdicts.size == costs.size
  for at, cost in costs {
    expect (F64(review.verdicts[at].cost) - cost * 1e6).abs() < 1.001
  }

  expect (F64(review.luck()) - luck * 1e6).abs() < F64(costs.size + 1)
  expect review.outlook() == exactly(plain.total(card))
}
