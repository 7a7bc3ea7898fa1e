import random
import ./game { Game }
import ./game_file
import ./layout { Layout }
import ./samples
import ./spans { count }

fn totals_of(game: Game, first: Sheet) -> Int {
  count(Addends(Setup(game), first).sums(max_size) else panic("no test has so many"))
}

// Works out the size as README.md defines it.
fn check_size(game: Game, first: Sheet) {
  setup = Setup(game)
  var sums = Set.of([0]), toward_bonus = 0
  for box in 0..game.boxes.size {
    if not first.is_open(box) { continue }
    listed = setup.outcomes.scores(box)
    sums = Set.of(sums.keys().flat_map(sum => listed.map(points => sum + points)))
    if game.counts_for_bonus(box) { toward_bonus += listed[listed.size - 1] }
  }

  if game.bonus is some(bonus) and 0 < first.needed <= toward_bonus {
    sums.extend(sums.keys().map(sum => sum + bonus.points))
  }

  states = Layout(game, setup.outcomes, first).size()
  expect totals_of(game, first) == sums.size
  expect most_totals(setup, first) == 5_000_000_000 / max(states, 5000)
}

test "a sheet's size is its own table's states, and the sums of its open boxes' scores" (
  seed: u32,
) {
  var rng = random.new(seed)
  game = if each(true, false) { samples.long(edit rng, 6) } else { samples.uneven(edit rng) }
  check_size(game, samples.any_sheet(edit rng, game, rng.below(game.boxes.size + 1)))
}

test "the room for totals goes by a sheet's own states, where there are thousands" (seed: u32) {
  var rng = random.new(seed)
  game = samples.long(edit rng, 14)
  check_size(game, samples.any_sheet(edit rng, game, 13))
}

test "a sample keeps some of each box's own scores, and not the same ones for each" {
  scores = List.filled_by(5, at => u32(10 * at))
  addends = Addends { bonus: 7, boxes: Map.of_pairs([(0, scores), (3, scores)]) }
  expect addends.sample(one_in: 2)
    == Addends { bonus: 7, boxes: Map.of_pairs([(0, [0, 20, 40]), (3, [10, 30, 40])]) }
  expect addends.sample(one_in: 1) == addends
}

// With 2^16 states, there's room for 76,293 totals. These boxes add up to every number from 0 to
// 32,767 + 2 * last.
test "a sheet is accepted up to the limit" {
  (last, is_accepted) = each((21_762, true), (21_763, false))
  boxes = List.filled_by(15, at => "box b{at} {1 << at} if has a\n").join("")
  game = game_file.parse("dice 2\nfaces a b\nrerolls 0\n{boxes}box last {last} per a")
  expect totals_of(game, Sheet.blank(game)) == 32_768 + 2 * last
  if is_accepted {
    check_totals(Setup(game), Sheet.blank(game))
  } else {
    expect check_totals(Setup(game), Sheet.blank(game)) fails Mistake { .. }
  }
}

test "multiplying every score by 1,000 changes neither the ticks nor the room for them" {
  text = "dice 3\nfaces a=1# b=2# c=5#\nrerolls 1\nbox x sum\nbox y 4# per a\nbox z 7#\n"
    + "bonus 9# if x y reach 13#"
  (small, large) =
    (game_file.parse(text.replace("#", "")), game_file.parse(text.replace("#", "000")))
  expect Addends(Setup(small), Sheet.blank(small)).sums(1000)
    == Addends(Setup(large), Sheet.blank(large)).sums(1000)
  expect most_totals(Setup(small), Sheet.blank(small))
    == most_totals(Setup(large), Sheet.blank(large))
}

test "the long games are within the limit" {
  game = [samples.classic(), samples.caravan(), samples.grand()][each(0..3)]
  check_size(game, Sheet.blank(game))
  check_totals(Setup(game), Sheet.blank(game))
}
