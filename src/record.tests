import ./game_file
import ./input { mistake_from }
import ./sheet { Sheet }

fn two_boxes() -> Game {
  game_file.parse("dice 2\nfaces 1 2 3\nrerolls 2\nbox a sum\nbox b 5\nbonus 10 if a reach 5")
}

fn record_mistake(lines: [Str]) -> Text {
  mistake_from(() => { _ = parse(two_boxes(), lines.join("\n")) })
}

test "each decision has its position" {
  text = "1 1 keep nothing\n3 1 keep 3 # a comment\n\n2 3 score a\n1 2 score b"
  [played] = parse(two_boxes(), text) else panic("there's one game")
  blank = Sheet { filled: 0, needed: 5 }
  expect played.decisions.map(decision => decision.position) == [
    Position { sheet: blank, hand: [2, 0, 0], rerolls: 2 },
    Position { sheet: blank, hand: [1, 0, 1], rerolls: 1 },
    Position { sheet: blank, hand: [0, 1, 1], rerolls: 0 },
    Position { sheet: Sheet { filled: 1, needed: 0 }, hand: [1, 1, 0], rerolls: 2 },
  ]
  expect played.decisions.map(decision => decision.choice)
    == [:keep([0, 0, 0]), :keep([0, 0, 1]), :score(0), :score(1)]
  expect played.decisions.map(decision => decision.total) == [0, 0, 0, 15]
  expect played.card.total == 20
}

test "a game line starts afresh, even in the middle of a turn" {
  games = parse(two_boxes(), "1 1 score a\n1 3 keep 3\ngame Ann again\n1 1 score a\ngame")
  expect games.map(played => played.title) == ["", "Ann again", ""]
  expect games.map(played => played.decisions.size) == [2, 1, 0]
}

test "a # starts a comment only at the start of a word" {
  expect parse(two_boxes(), "#note\ngame match#2 #note\n1 1 score a #")[0].title == "match#2"
  expect record_mistake(["1 1 score a#note"]) == "1: there's no box called 'a#note'"
}

test "a game that couldn't have been played is refused" {
  expect record_mistake(["1 2 keep 3"]) == "1: that keeps a die which wasn't rolled"
  expect record_mistake(["1 2 keep 1 1"]) == "1: that keeps a die which wasn't rolled"
  expect record_mistake(["1 2 keep 2 1"]) == "1: that leaves no die to reroll"
  expect record_mistake(["1 2 keep 1 2 2"]) == "1: that's more dice than the game has"
  expect record_mistake(["1 2 keep 2", "1 3 score a"]) == "2: these dice should include the kept 2"
  expect record_mistake(["1 2 keep 2", "1 2 keep 2", "1 2 keep 2"])
    == "3: there's no reroll left in this turn"
  expect record_mistake(["1 2 score a", "1 2 score a"]) == "2: the box 'a' is already filled"
  expect record_mistake(["1 2 score a", "1 2 score b", "1 2 keep 1"])
    .starts_with("3: this game is over")
}

test "a line that can't be read is refused" {
  expect record_mistake(["# only a comment"]) == "there's no game to review"
  expect record_mistake(["1 score a"]) == "1: expected 2 dice, but found 1"
  expect record_mistake(["1 4 score a"]) == "1: there's no face called '4'"
  expect record_mistake(["1 2 score c"]) == "1: there's no box called 'c'"
  line = each("1 2", "1 2 keep", "1 2 score", "1 2 score a b")
  expect record_mistake([line]).starts_with("1: expected the dice")
}
