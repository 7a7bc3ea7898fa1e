import ./numbering { Numbering }
import ./samples

test "each hand's outcome is its score, in the right box" (small: samples.Small) {
  game = small.game()
  numbering = Numbering(game.faces.size, game.dice)
  outcomes = Outcomes(game, numbering.hands())
  for at, hand in numbering.hands() {
    for box in 0..game.boxes.size {
      outcome = outcomes.of_hand[at * game.boxes.size + box]
      expect outcomes.starts[box] <= outcome < outcomes.starts[box + 1]
      expect outcomes.points[outcome] == game.score(box, hand)
    }
  }
}

test "the classic game's boxes list just the scores that are possible" {
  outcomes = Outcomes(samples.classic(), Numbering(6, 5).hands())
  expect outcomes.scores(2) == [0, 3, 6, 9, 12, 15]
  expect outcomes.scores(8) == [0, 25]
  expect outcomes.scores(12).size == 26
}
