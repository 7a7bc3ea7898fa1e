import random
import ./asking
import ./plain { Plain }
import ./samples
import ./solver { solve }

// The nearest float, to compare with a model's.
fn Chance.share(self) -> F64 {
  match self {
    :impossible => 0.0
    :uncertain(share) => share
    :certain => 1.0
  }
}

fn is_near(a: F64, b: F64) -> Bool { (a - b).abs() < 1e-9 }

test "a forecast matches a tally of every final card" (small: samples.Small) {
  game = small.game()
  solution = solve(Setup(game))
  found = forecast(solution)
  plain = Plain(game)
  cards = asking.final_cards(solution, plain.blank())
  for box, given in found.boxes {
    var average = 0.0, sacrifice_chance = 0.0
    for card, chance in cards {
      average += chance * F64(card[box] else panic("the card is full"))
      if card[box] == 0 { sacrifice_chance += chance }
    }

    expect is_near(given.average, average)
    expect is_near(given.sacrificed.share(), sacrifice_chance)
  }

  var bonus_chance = 0.0
  for card, chance in cards {
    if plain.total(card) > card.sum(score => score else 0) { bonus_chance += chance }
  }

  expect is_near(found.bonus.share(), bonus_chance)
}

test "the boxes' averages add up to the expected score, in a game of several chunks" {
  game = samples.twelve_boxes()
  solution = solve(Setup(game))
  layer_size = solution.layout.layers[7] - solution.layout.layers[6]
  expect layer_size > 2 * chunk_size(layer_size)
  found = forecast(solution)
  var total = 9.0 * found.bonus.share()
  for box in found.boxes { total += box.average }
  expect (total - solution.value(Sheet.blank(game))).abs() < 1e-6
}

// This follows each sheet by itself, whether or not it shares a slot.
test "a longer game's forecast matches asking for advice on every sheet" (seed: u32) {
  set_time_limit(120s)
  var rng = random.new(seed)
  game = samples.long(edit rng, 5 + rng.below(2))
  solution = solve(Setup(game))
  var averages = List.filled(game.boxes.size, 0.0), sacrifices = copy averages, bonus_chance = 0.0
  var sheets = Map.of_pairs([(Sheet.blank(game), 1.0)])
  for _ in game.boxes {
    for sheet, reached in replace(edit sheets, Map()) {
      for (box, points), chance in asking.endings(solution, sheet) {
        next = sheet.fill(game, box, points).0
        sheets.get_or_insert(next, 0.0) += reached * chance
        averages[box] += reached * chance * F64(points)
        if points == 0 { sacrifices[box] += reached * chance }
        if sheet.needed > 0 and next.needed == 0 { bonus_chance += reached * chance }
      }
    }
  }

  found = forecast(solution)
  expect is_near(found.bonus.share(), bonus_chance)
  for box, given in found.boxes {
    expect is_near(given.average, averages[box])
      and is_near(given.sacrificed.share(), sacrifices[box])
  }
}
