import random
import ./handful { parts }
import ./samples

// Random numbers show a link that's missing, which a game's values may hide by being in order.
fn random_values(setup: Setup) -> List<Lanes> {
  var rng = random.new(7), values = List.filled(setup.blocks.places.size, zeros)
  for edit value in values {
    for k in 0..lanes { value[k] = rng.float() }
  }

  values
}

fn each_setup() -> Setup {
  Setup(samples.wide.game(samples.shapes[each(0..samples.shapes.size)]))
}

fn place_of(setup: Setup, handful: [u8]) -> Int {
  setup.blocks.places[setup.numbering.number(handful)]
}

test "each handful gets the value of its best part, in every lane" {
  set_time_limit(120s)
  setup = each_setup()
  given = random_values(setup)
  var values = copy given
  choose_keeps(setup.blocks, edit values)
  for handful in setup.numbering.handfuls {
    var best = zeros
    for part in parts(handful) {
      for k, value in given[place_of(setup, part)] { best[k] = max(best[k], value) }
    }

    expect values[place_of(setup, handful)] == best
  }
}

test "the total weighs each hand's best part by its count" {
  setup = each_setup()
  var values = random_values(setup), best = random_values(setup)
  total = total_of_best(setup.blocks, setup.weights, edit values)
  choose_keeps(setup.blocks, edit best)
  for k in 0..lanes {
    var expected = 0.0
    for at, hand in setup.numbering.hands() {
      expected += F64(setup.hand_counts[at]) * best[place_of(setup, hand)][k]
    }

    expect (total[k] / expected - 1.0).abs() < 1e-12
  }
}

test "rolling a die at a time gives each hand the chance that the whole-number counts do" {
  setup = each_setup()
  var chances = List.filled(setup.blocks.places.size, zeros)
  chances[0] = [1.0; lanes]
  roll(setup.blocks, edit chances)
  for at, hand in setup.numbering.hands() {
    for chance in chances[place_of(setup, hand)] {
      expect (chance * F64(setup.possible_rolls) / F64(setup.hand_counts[at]) - 1.0).abs() < 1e-12
    }
  }
}

// The keeps' values are proved, so this ties `roll` to them.
test "rolling keeps forward earns what averaging says that they're worth" {
  setup = each_setup()
  var values = random_values(setup), chances = random_values(setup).reversed()
  held = copy chances
  value_keeps(setup, edit values)
  roll(setup.blocks, edit chances)
  for k in 0..lanes {
    var kept = 0.0, rolled = 0.0
    for place in setup.blocks.keep_places { kept += held[place][k] * values[place][k] }
    for place in setup.blocks.hand_places { rolled += chances[place][k] * values[place][k] }
    expect (rolled / kept - 1.0).abs() < 1e-12
  }
}
