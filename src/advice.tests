import random
import ./game_file
import ./plain { Plain, dice_of }
import ./samples
import ./setup { Setup }
import ./sheet { Sheet }
import ./solver { solve, solve_from }

fn ranked_at_start(game_text: Str, take hand: List<u8>, rerolls: Int) -> List<Choice> {
  game = game_file.parse(game_text)
  position = Position { sheet: Sheet.blank(game), hand, rerolls }
  ranked_choices(solve(Setup(game)), position).map(priced => priced.choice)
}

test "a 4 is worth keeping with one reroll left, but not with two" {
  game = "dice 2\nfaces 1 2 3 4 5 6\nrerolls 2\nbox chance sum"
  expect ranked_at_start(game, [0, 0, 0, 1, 0, 1], 1)[0] == :score(0)
  expect ranked_at_start(game, [0, 0, 0, 1, 0, 1], 2)[0] == :keep([0, 0, 0, 0, 0, 1])
}

test "when nothing matters, scoring comes first, and then keeping the most" {
  game = "dice 2\nfaces a b b c c c c\nrerolls 2\nbox one 7\nbox two 7"
  expect ranked_at_start(game, [1, 0, 1], 2)
    == [:score(0), :score(1), :keep([0, 0, 1]), :keep([1, 0, 0]), :keep([0, 0, 0])]
}

// Both will be filled in the end, so it can't matter which is first.
test "two boxes with fixed scores tie, whatever the die and the other boxes" {
  (sides, rerolls, others) = (each(2..=20), each(0..=4), each(1..=3))
  faces = List.filled_by(sides, at => "{at + 1}").join(" ")
  (line, first, second) = (each("sum", "10 if has 1"), each(0, 5, 20), each(10, 25, 9000))
  game = game_file.parse(
    "dice 1\nfaces {faces}\nrerolls {rerolls}\nbox a {first}\nbox b {second}\n"
      + List.filled_by(others, at => "box c{at} {line}\n").join("")
  )
  solution = solve(Setup(game))
  hand = solution.setup.numbering.hands()[0]
  fixed = ranked_choices(solution, Position { sheet: Sheet.blank(game), hand, rerolls: 0 })
    .filter(priced => priced.choice is :score(0) | :score(1))
  expect fixed[0].choice == :score(0) and fixed[0].value == fixed[1].value
}

test "each choice has the plain solver's value" (small: samples.Small, draws: [u8; 4]) {
  game = small.game()
  solution = solve(Setup(game))
  hands = solution.setup.numbering.hands()
  var plain = Plain(game), card = plain.blank(), sheet = Sheet.blank(game)
  for draw in draws[..game.boxes.size] {
    hand = hands[Int(draw) % hands.size]
    dice = dice_of(hand)
    so_far = F64(plain.total(card))
    from_here = solve_from(Setup(game), sheet)
    for rerolls in 0..=game.rerolls {
      ranked = ranked_choices(solution, Position { sheet, hand, rerolls })
      expect ranked == ranked_choices(from_here, Position { sheet, hand, rerolls })
      expect is_near(ranked[0].value, plain.best(card, dice, rerolls) - so_far)
      expect ranked.map(priced => -priced.value).is_sorted()
      for priced in ranked {
        expected = match priced.choice {
          :score(box) => plain.final_score(plain.scored(card, dice, box))
          :keep(kept) => plain.after_keeping(card, dice_of(kept), rerolls - 1)
        }

        expect is_near(priced.value, expected - so_far)
      }
    }

    // Make the worst choice, to reach sheets that good play wouldn't.
    ranked = ranked_choices(solution, Position { sheet, hand, rerolls: 0 })
    :score(box) = ranked[ranked.size - 1].choice else panic("there's no reroll")
    card = plain.scored(card, dice, box)
    sheet = sheet.fill(game, box, game.score(box, hand)).0
  }
}

test "in a longer game, a position's own table gives the whole table's advice" (seed: u32) {
  set_time_limit(120s)
  var rng = random.new(seed)
  game = samples.long(edit rng, 7 + rng.below(4))
  solution = solve(Setup(game))
  for open in 1..game.boxes.size {
    position = Position {
      sheet: samples.any_sheet(edit rng, game, open),
      hand: samples.any_hand(edit rng, game),
      rerolls: rng.below(game.rerolls + 1),
    }

    from_here = solve_from(Setup(game), position.sheet)
    expect ranked_choices(from_here, position) == ranked_choices(solution, position)
  }
}

fn is_near(value: Millionths, points: F64) -> Bool { (F64(value) - points * 1e6).abs() < 0.501 }
