import random
import ./advice { ranked_choices }
import ./game_file
import ./notation { show_dice }
import ./plain { Plain, dice_of }
import ./position { Position }
import ./record
import ./samples
import ./setup { Setup }
import ./solver { solve }

// Plays at random, and has the plain solver price each decision and each roll as it happens.
test "costs and luck match the plain solver's" (small: samples.Small, seed: u16) {
  game = small.game()
  var rng = random.new(seed), plain = Plain(game), card = plain.blank()
  var text = "", costs = List<F64>(), luck = 0.0, expected_total = plain.final_score(card)
  var sheet = Sheet.blank(game), kept = List<Int>(), rerolls: Int = game.rerolls
  while card.has(none) {
    dice = rng.choice(plain.rolls(kept)) else panic("there's always a roll")
    hand = plain.counts(dice)
    best = plain.best(card, dice, rerolls)
    luck += best - expected_total
    match rng.choice(Position { sheet, hand, rerolls }.choices(game)) else panic("a box is open") {
      :keep(handful) => {
        text.add("{show_dice(game, hand)} keep {show_dice(game, handful)}\n")
        (kept, rerolls) = (dice_of(handful), rerolls - 1)
        expected_total = plain.after_keeping(card, kept, rerolls)
      }
      :score(box) => {
        text.add("{show_dice(game, hand)} score b{box}\n")
        (kept, rerolls) = ([], game.rerolls)
        card = plain.scored(card, dice, box)
        sheet = sheet.fill(game, box, game.score(box, hand)).0
        expected_total = plain.final_score(card)
      }
    }

    costs.push(best - expected_total)
  }

  (solution, played) = (solve(Setup(game)), record.parse(game, text)[0])
  review = review_game(solution, played)
  expect review.verdicts.size == costs.size
  for at, cost in costs {
    expect (F64(review.verdicts[at].cost) - cost * 1e6).abs() < 1.001
    expect review.verdicts[at].best
      == ranked_choices(solution, played.decisions[at].position)[0].choice
  }

  expect (F64(review.luck()) - luck * 1e6).abs() < F64(costs.size + 1)
  expect review.expected_total() == exactly(plain.total(card))
}

test "a game with more turns than lanes is priced as advice would price it" {
  boxes = List.filled_by(10, at => "box b{at} {at + 1} per {at % 2}\n").join("")
  game = game_file.parse("dice 2\nfaces 0 1\nrerolls 2\n{boxes}bonus 9 if b0 b9 reach 11")
  turns = List.filled_by(10, at => "0 1 keep 1\n".repeat(at % 3) + "1 1 score b{at}\n")
  (solution, played) = (solve(Setup(game)), record.parse(game, turns.join(""))[0])
  review = review_game(solution, played)
  for at, decision in played.decisions {
    ranked = ranked_choices(solution, decision.position)
    value = ranked.first_where(priced => priced.choice == decision.choice)?.value
    expect some(ranked[0].value - review.verdicts[at].cost) == value
  }
}

test "a longer game, finished or not, is priced as advice would price it" (seed: u32) {
  set_time_limit(120s)
  var rng = random.new(seed), text = "game\n"
  game = samples.long(edit rng, 6 + rng.below(5))
  for box in 0..game.boxes.size - rng.below(2) {
    var hand = samples.any_hand(edit rng, game)
    for _ in 0..rng.below(game.rerolls + 1) {
      dice = dice_of(hand)
      hand[dice[rng.below(dice.size)]] -= 1
      text.add("{dice.map(face => game.faces[face].name).join(" ")} keep {show_dice(game, hand)}\n")
      hand[rng.below(hand.size)] += 1
    }

    text.add("{show_dice(game, hand)} score b{box}\n")
  }

  (solution, played) = (solve(Setup(game)), record.parse(game, text)[0])
  review = review_game(solution, played)
  for at, decision in played.decisions {
    ranked = ranked_choices(solution, decision.position)
    made = ranked.first_where(priced => priced.choice == decision.choice) else panic("it's legal")
    expect review.verdicts[at] == Verdict {
      best: ranked[0].choice,
      cost: ranked[0].value - made.value,
      expected_total: exactly(decision.total) + made.value,
    }
  }
}
