// Games for the tests.
import random
import ./game { Game }
import ./game_file
import ./position { Position }
import ./sheet { Sheet }

const classic_file: [u8] = embed "../games/classic.dice"
const caravan_file: [u8] = embed "../games/caravan.dice"
const grand_file: [u8] = embed "../games/grand.dice"

pub fn classic() -> Game { game_file.parse(classic_file.utf8_lossy()) }

pub fn caravan() -> Game { game_file.parse(caravan_file.utf8_lossy()) }

pub fn grand() -> Game { game_file.parse(grand_file.utf8_lossy()) }

// Box lines for a die whose faces are a, b and c.
table Line | text: Str {
  low      | "sum of a"
  middle   | "2 per b"
  high     | "sum of b c"
  chance   | "sum"
  pair     | "sum of alike 2"
  triple   | "20 if alike 3"
  run      | "7 if run 2"
  small    | "5 if sum <= 3"
  free     | "4"
}

type UpToTwo = Int where 0 <= it <= 2
type Target = Int where 0 <= it <= 14

// A game that's small enough to solve by brute force. Tests generate these.
pub data Small {
  extra_dice: UpToTwo,
  rerolls: UpToTwo,
  extra_sides: UpToTwo,
  boxes: [Line; 4],
  boxes_left_out: UpToTwo,
  in_bonus: [Bool; 4],
  target: Target,
}

pub fn Small.game(self) -> Game {
  var text = "dice {1 + @extra_dice}\nrerolls {@rerolls}\n"
  text.add("faces a=1 b=2 {"b=2 ".repeat(@extra_sides)}c=5\n")
  var bonus_boxes = ""
  for at in 0..4 - @boxes_left_out {
    text.add("box b{at} {@boxes[at].text}\n")
    if @in_bonus[at] { bonus_boxes.add(" b{at}") }
  }

  if @target > 0 and bonus_boxes != "" { text.add("bonus 9 if{bonus_boxes} reach {@target}\n") }
  game_file.parse(text)
}

// Numbers of faces and dice, from a single face or die to many of each.
pub const shapes: List<(Int, Int)> = [
  (1, 3),
  (2, 9),
  (3, 8),
  (4, 7),
  (5, 4),
  (6, 1),
  (6, 6),
  (7, 5),
  (8, 5),
  (9, 3),
  (12, 2),
]

// Three boxes and a bonus, for dice of any shape. Tests generate these.
pub data Wide {
  rerolls: UpToTwo,
  doubled_face: u8,
  boxes: [Line; 3],
  in_bonus: [Bool; 3],
  target: Target,
}

pub fn Wide.game(self, shape: (Int, Int)) -> Game {
  (faces, dice) = shape
  names = List.filled_by(faces, face => "f{face}")
  var text = "dice {dice}\nrerolls {@rerolls}\nfaces"
  for face, name in names {
    text.add(" {name}={face + 1}".repeat(1 + Int(face == Int(@doubled_face) % (faces + 1))))
  }

  var bonus_boxes = ""
  for at, line in @boxes {
    // The lines' faces become the last, the first and the middle one.
    words = line.text.words().map(word => match word {
      "a" => names[faces - 1][..]
      "b" => names[0][..]
      "c" => names[faces / 2][..]
      else => word
    })

    text.add("\nbox b{at} {words.join(" ")}")
    if @in_bonus[at] { bonus_boxes.add(" b{at}") }
  }

  if @target > 0 and bonus_boxes != "" { text.add("\nbonus 9 if{bonus_boxes} reach {@target}") }
  game_file.parse(text)
}

pub const wide = Wide {
  rerolls: 2,
  doubled_face: 4,
  boxes: [:low, :pair, :run],
  in_bonus: [true, false, true],
  target: 12,
}

// A game with this many boxes, up to three dice and up to five rerolls. Its scores have gaps and
// common factors, and its target is anywhere from 1 to a little more than its bonus boxes can
// reach.
pub fn long(edit rng: random.Rng, boxes: Int) -> Game {
  (dice, unit) = (1 + rng.below(3), [1, 1, 2, 7, 100, 1500][rng.below(6)])
  var text = "dice {dice}\nrerolls {rng.below(6)}\nfaces a={unit} c={5 * unit}"
  text.add(" b={2 * unit}".repeat(1 + rng.below(3)))

  // Large scores keep their common factor, or the game could have too many states and be refused.
  odd = Int(unit < 100)
  var bonus_boxes = "", in_reach = 0
  for box in 0..boxes {
    points = unit * (1 + rng.below(12))
    (line, highest) = match rng.below(8) {
      0 => ("sum", 5 * unit * dice)
      1 => ("sum of a b", 2 * unit * dice)
      2 => ("{points}", points)
      3 => ("{points} if alike 2", points)
      4 => ("{points + odd} if has c", points + odd)
      5 => ("{points} per a", points * dice)
      6 => ("{points} per b c", points * dice)
      else => ("sum if only b c", 5 * unit * dice)
    }

    text.add("\nbox b{box} {line}")
    if box == boxes / 2 or rng.below(3) > 0 {
      bonus_boxes.add(" b{box}")
      in_reach += highest
    }
  }

  target = 1 + rng.below(in_reach + in_reach / 10)
  game_file.parse("{text}\nbonus {unit * rng.below(60)} if{bonus_boxes} reach {target}")
}

// A game of up to six boxes, whose scores range from ones to thousands with no common factor. Its
// target is often just at or just past a total that its bonus boxes can score.
pub fn uneven(edit rng: random.Rng) -> Game {
  var text = "dice {1 + rng.below(2)}\nrerolls 0\nfaces a={any_points(edit rng)} b=1"
  text.add(" c={any_points(edit rng)}")
  var bonus_boxes = ""
  for box in 0..1 + rng.below(6) {
    points = any_points(edit rng)
    lines = ["sum", "sum of a b", "{points}", "{points} if has c", "{points} per a", "0"]
    text.add("\nbox b{box} {lines[rng.below(lines.size)]}")
    if box == 0 or rng.below(5) > 0 { bonus_boxes.add(" b{box}") }
  }

  game = game_file.parse("{text}\nbonus 9 if{bonus_boxes} reach 1")
  var total = 0
  for box in 0..game.boxes.size {
    if game.counts_for_bonus(box) { total += game.score(box, any_hand(edit rng, game)) }
  }

  target = [max(total, 1), total + 1, 1 + rng.below(2 * total + 1)][rng.below(3)]
  game_file.parse("{text}\nbonus 9 if{bonus_boxes} reach {target}")
}

// A game of up to four boxes, whose dice nearly always show the same face. So some things that can
// happen are too unlikely for a float, as they are with dozens of fair dice.
pub fn loaded(edit rng: random.Rng) -> Game {
  (dice, boxes) = (1 + rng.below(2), 1 + rng.below(4))
  var text = "dice {dice}\nrerolls {[0, 1, 7, 7, 9][rng.below(5)]}\nfaces a=0 b=1 c=2"
  var bonus_boxes = ""
  lines = ["sum", "sum", "sum of c", "3 if has c", "1 if only b c", "2 per a", "1", "0"]
  for box in 0..boxes {
    text.add("\nbox b{box} {lines[rng.below(lines.size)]}")
    if box == 0 or rng.below(5) > 0 { bonus_boxes.add(" b{box}") }
  }

  target = 1 + rng.below([2, 3 * boxes][rng.below(2)])
  var game = game_file.parse("{text}\nbonus {9 * rng.below(3)} if{bonus_boxes} reach {target}")
  game.faces[min(rng.below(4), 2)].sides = 1 << (52 / dice)
  game
}

fn any_points(edit rng: random.Rng) -> Int { 1 + rng.below([4, 70, 200, 3000][rng.below(4)]) }

pub fn any_hand(edit rng: random.Rng, game: Game) -> List<u8> {
  var hand = List.filled(game.faces.size, u8(0))
  for _ in 0..game.dice { hand[rng.below(hand.size)] += 1 }
  hand
}

pub fn any_position(edit rng: random.Rng, game: Game, sheet: Sheet) -> Position {
  Position { sheet, hand: any_hand(edit rng, game), rerolls: rng.below(game.rerolls + 1) }
}

// Fills boxes until this many are open. Each gets the best of a few hands, or of many, so that the
// bonus may be paid, in reach or out of reach.
pub fn any_sheet(edit rng: random.Rng, game: Game, open: Int) -> Sheet {
  var boxes = List.filled_by(game.boxes.size, box => box), sheet = Sheet.blank(game)
  rng.shuffle(edit boxes)
  hands = 1 + rng.below(30)
  for box in boxes[open..] {
    var points = 0
    for _ in 0..hands {
      points = max(points, game.score(box, any_hand(edit rng, game)))
    }

    sheet = sheet.fill(game, box, points).0
  }

  sheet
}
