// Games for the tests.
import random
import ./game { Game }
import ./game_file
import ./position { Position }
import ./sheet { Sheet }

const classic_file: [u8] = embed "../games/classic.dice"
const caravan_file: [u8] = embed "../games/caravan.dice"
const grand_file: [u8] = embed "../games/grand.dice"

pub fn classic() -> Game { game_file.parse(classic_file.utf8_lossy()) }

pub fn caravan() -> Game { game_file.parse(caravan_file.utf8_lossy()) }

pub fn grand() -> Game { game_file.parse(grand_file.utf8_lossy()) }

// Its turns are quick, and its middle layers are large enough to be shared out in many parts.
pub fn twelve_boxes() -> Game {
  boxes = List.filled_by(12, at => "box b{at} {at + 1} per {at % 3}\n").join("")
  game_file.parse("dice 2\nfaces 0 1 2\nrerolls 1\n{boxes}bonus 9 if b0 b1 b2 reach 7")
}

// A generated game, up to its bonus. Its boxes are named from b0 on.
type Draft { lines: Text, boxes: Int = 0, bonus_boxes: List<Text> = [] }

fn Draft.new(dice: Int, rerolls: Int, faces: Str) -> Draft {
  Draft { lines: "dice {dice}\nrerolls {rerolls}\nfaces {faces}\n" }
}

fn Draft.add_box(edit self, score: Str, is_in_bonus: Bool) {
  @lines.add("box b{@boxes} {score}\n")
  if is_in_bonus { @bonus_boxes.push("b{@boxes}") }
  @boxes += 1
}

// The game has no bonus if the target is 0, or if no box counts toward it.
fn Draft.game(self, bonus: Int, target: Int) -> Game {
  if target == 0 or @bonus_boxes.is_empty() { return game_file.parse(@lines) }
  game_file.parse("{@lines}bonus {bonus} if {@bonus_boxes.join(" ")} reach {target}")
}

// Box lines for a die whose faces are a, b and c.
table Line | text: Str {
  low      | "sum of a"
  middle   | "2 per b"
  high     | "sum of b c"
  chance   | "sum"
  pair     | "sum of alike 2"
  triple   | "20 if alike 3"
  run      | "7 if run 2"
  small    | "5 if sum <= 3"
  free     | "4"
}

type UpToTwo = Int where 0 <= it <= 2
type Target = Int where 0 <= it <= 14

// A game that's small enough to solve by brute force. Tests generate these.
pub data Small {
  extra_dice: UpToTwo,
  rerolls: UpToTwo,
  extra_sides: UpToTwo,
  boxes: [Line; 4],
  boxes_left_out: UpToTwo,
  in_bonus: [Bool; 4],
  target: Target,
}

pub fn Small.game(self) -> Game {
  var draft = Draft(1 + @extra_dice, @rerolls, "a=1 b=2 {"b=2 ".repeat(@extra_sides)}c=5")
  for at in 0..4 - @boxes_left_out { draft.add_box(@boxes[at].text, @in_bonus[at]) }
  draft.game(bonus: 9, target: @target)
}

// Numbers of faces and dice, from a single face or die to many of each.
pub const shapes: List<(Int, Int)> = [
  (1, 3),
  (2, 9),
  (3, 8),
  (4, 7),
  (5, 4),
  (6, 1),
  (6, 6),
  (7, 5),
  (8, 5),
  (9, 3),
  (12, 2),
]

// Three boxes and a bonus, for dice of any shape. Tests generate these.
pub data Wide {
  rerolls: UpToTwo,
  doubled_face: u8,
  boxes: [Line; 3],
  in_bonus: [Bool; 3],
  target: Target,
}

pub fn Wide.game(self, shape: (Int, Int)) -> Game {
  (faces, dice) = shape
  names = List.filled_by(faces, face => "f{face}")
  var sides = ""
  for face, name in names {
    sides.add("{name}={face + 1} ".repeat(1 + Int(face == Int(@doubled_face) % (faces + 1))))
  }

  var draft = Draft(dice, @rerolls, sides)
  for at, line in @boxes {
    // The lines' faces become the last, the first and the middle one.
    words = line.text.words().map(word => match word {
      "a" => names[faces - 1][..]
      "b" => names[0][..]
      "c" => names[faces / 2][..]
      else => word
    })

    draft.add_box(words.join(" "), @in_bonus[at])
  }

  draft.game(bonus: 9, target: @target)
}

pub const wide = Wide {
  rerolls: 2,
  doubled_face: 4,
  boxes: [:low, :pair, :run],
  in_bonus: [true, false, true],
  target: 12,
}

// A game with this many boxes, up to three dice and up to five rerolls. Its scores have gaps and
// common factors, and its target is anywhere from 1 to a little more than its bonus boxes can
// reach.
pub fn long(edit rng: random.Rng, boxes: Int) -> Game {
  (dice, unit) = (1 + rng.below(3), [1, 1, 2, 7, 100, 1500][rng.below(6)])
  rerolls = rng.below(6)
  faces = "a={unit} c={5 * unit}" + " b={2 * unit}".repeat(1 + rng.below(3))
  var draft = Draft(dice, rerolls, faces)

  // Large scores keep their common factor, or the game could have too many states and be refused.
  odd = Int(unit < 100)
  var in_reach = 0
  for box in 0..boxes {
    points = unit * (1 + rng.below(12))
    (line, highest) = match rng.below(8) {
      0 => ("sum", 5 * unit * dice)
      1 => ("sum of a b", 2 * unit * dice)
      2 => ("{points}", points)
      3 => ("{points} if alike 2", points)
      4 => ("{points + odd} if has c", points + odd)
      5 => ("{points} per a", points * dice)
      6 => ("{points} per b c", points * dice)
      else => ("sum if only b c", 5 * unit * dice)
    }

    is_in_bonus = box == boxes / 2 or rng.below(3) > 0
    draft.add_box(line, is_in_bonus)
    if is_in_bonus { in_reach += highest }
  }

  target = 1 + rng.below(in_reach + in_reach / 10)
  draft.game(bonus: unit * rng.below(60), target: target)
}

// A game of up to six boxes, whose scores range from ones to thousands with no common factor. Its
// target is often just at or just past a total that its bonus boxes can score.
pub fn uneven(edit rng: random.Rng) -> Game {
  dice = 1 + rng.below(2)
  var draft =
    Draft(dice, rerolls: 0, faces: "a={any_points(edit rng)} b=1 c={any_points(edit rng)}")
  for box in 0..1 + rng.below(6) {
    points = any_points(edit rng)
    lines = ["sum", "sum of a b", "{points}", "{points} if has c", "{points} per a", "0"]
    line = lines[rng.below(lines.size)]
    draft.add_box(line, is_in_bonus: box == 0 or rng.below(5) > 0)
  }

  game = draft.game(bonus: 9, target: 1)
  var total = 0
  for box in 0..game.boxes.size {
    if game.counts_for_bonus(box) { total += game.score(box, any_hand(edit rng, game)) }
  }

  target = [max(total, 1), total + 1, 1 + rng.below(2 * total + 1)][rng.below(3)]
  draft.game(bonus: 9, target: target)
}

// A game of up to four boxes, whose dice nearly always show the same face. So some things that can
// happen are too unlikely for a float, as they are with dozens of fair dice.
pub fn loaded(edit rng: random.Rng) -> Game {
  (dice, boxes) = (1 + rng.below(2), 1 + rng.below(4))
  var draft = Draft(dice, rerolls: [0, 1, 7, 7, 9][rng.below(5)], faces: "a=0 b=1 c=2")
  lines = ["sum", "sum", "sum of c", "3 if has c", "1 if only b c", "2 per a", "1", "0"]
  for box in 0..boxes {
    line = lines[rng.below(lines.size)]
    draft.add_box(line, is_in_bonus: box == 0 or rng.below(5) > 0)
  }

  target = 1 + rng.below([2, 3 * boxes][rng.below(2)])
  var game = draft.game(bonus: 9 * rng.below(3), target: target)
  game.faces[min(rng.below(4), 2)].sides = 1 << (52 / dice)
  game
}

fn any_points(edit rng: random.Rng) -> Int { 1 + rng.below([4, 70, 200, 3000][rng.below(4)]) }

pub fn any_hand(edit rng: random.Rng, game: Game) -> List<u8> {
  var hand = List.filled(game.faces.size, u8(0))
  for _ in 0..game.dice { hand[rng.below(hand.size)] += 1 }
  hand
}

pub fn any_position(edit rng: random.Rng, game: Game, sheet: Sheet) -> Position {
  Position { sheet, hand: any_hand(edit rng, game), rerolls: rng.below(game.rerolls + 1) }
}

// Fills boxes until this many are open. Each gets the best of a few hands, or of many, so that the
// bonus may be paid, in reach or out of reach.
pub fn any_sheet(edit rng: random.Rng, game: Game, open: Int) -> Sheet {
  var boxes = List.filled_by(game.boxes.size, box => box), sheet = Sheet.blank(game)
  rng.shuffle(edit boxes)
  hands = 1 + rng.below(30)
  for box in boxes[open..] {
    var points = 0
    for _ in 0..hands {
      points = max(points, game.score(box, any_hand(edit rng, game)))
    }

    sheet = sheet.fill(game, box, points).0
  }

  sheet
}
