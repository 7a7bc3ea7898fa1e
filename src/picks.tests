import random
import ./advice { ranked_choices }
import ./game { Game }
import ./game_file
import ./samples
import ./sheet { Sheet }
import ./solver { Solution, solve }

fn choice_at(setup: Setup, tag: Int) -> Choice {
  if tag < setup.numbering.first_hand() { return :keep(setup.numbering.handfuls[tag]) }
  outcome = outcome_tag(setup, 0) - tag
  :score(setup.outcomes.starts.partition_point(start => start <= outcome) - 1)
}

// Compares the pick for every hand, sheet and number of rerolls with the advice, whether or not
// perfect play would get there. Returns whether the values could be packed.
fn check_picks(solution: Solution, sheets: [Sheet]) -> Bool {
  setup = solution.setup
  places = setup.blocks.places
  var turn = Turn(setup), keys = List.filled(places.size, zeros)
  var picks = Picks(setup, places.size), one_by_one = Picks(setup, places.size)
  turn.start(setup, solution.layout, solution.table, sheets)
  picks.pick_boxes(setup, turn.endings, edit keys)
  for rerolls in 0..=setup.game.rerolls {
    if rerolls > 0 {
      turn.step_back(setup, rerolls)
      picks.pick_keeps(setup, turn, rerolls, edit keys)
    }

    one_by_one.pick_one_by_one(setup, turn.endings, turn.values, rerolls)
    for at, hand in setup.numbering.hands() {
      place = places[setup.numbering.first_hand() + at]
      expect picks.advice[rerolls][place] == one_by_one.advice[rerolls][place]
      for lane, sheet in sheets {
        expect choice_at(setup, picks.advice[rerolls][place][lane])
          == ranked_choices(solution, Position { sheet, hand, rerolls })[0].choice
      }
    }
  }

  picks.packing is not none
}

fn any_sheets(edit rng: random.Rng, game: Game, count: Int) -> List<Sheet> {
  List.filled_by(count, _ => samples.any_sheet(edit rng, game, 1 + rng.below(game.boxes.size)))
}

test "keys and pairs both pick the advice, with a different sheet in each lane" (seed: u32) {
  set_time_limit(120s)
  var rng = random.new(seed)
  game = samples.long(edit rng, 3 + rng.below(5))
  expect check_picks(solve(Setup(game)), any_sheets(edit rng, game, 1 + rng.below(lanes)))
}

test "keys and pairs both pick the advice where most choices tie" {
  set_time_limit(120s)
  (faces, dice) = each(("a b", 9), ("a b c", 7), ("a b c d e", 4))
  boxes =
    each("box x 7\nbox y 7\nbox z 7", "box x 5 if alike 3\nbox y 5 if alike 3\nbox z 5 if run 2")
  game = game_file.parse("dice {dice}\nfaces {faces}\nrerolls 2\n{boxes}")
  sheets = [0b000, 0b001, 0b101].map(filled => Sheet { filled: u32(filled), needed: 0 })
  expect check_picks(solve(Setup(game)), sheets)
}

// These tags take 9 bits, which leaves room for 8,796,091 points between the worst ending and
// the best. That is 25 dice at 351,843 each.
test "the advice is picked on both sides of the widest values that can be packed" {
  set_time_limit(120s)
  (points, is_packed) = each((351_843, true), (351_844, false), (1_000_000, false))
  game = game_file.parse(
    "dice 25\nfaces a b\nrerolls 2\nbox a {points} per a\nbox b {points} per a\nbox c 3 if alike 14"
  )
  expect check_picks(solve(Setup(game)), [Sheet.blank(game), Sheet { filled: 0b110, needed: 0 }])
    == is_packed
}
