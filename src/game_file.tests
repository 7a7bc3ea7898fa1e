import ./input { mistake_from }

const start = "dice 2\nfaces 1 2 3\nrerolls 1\n"
const sample: [u8] = embed "../games/harbor.dice"

fn game_mistake(text: Str) -> Text {
  mistake_from(() => { _ = parse(text) })
}

test "a game with every kind of line is read whole" {
  text = "# A comment.\r\n\r\nrerolls 0\nfaces 7 star king=10 star 1=5 # two stars\ndice 3\n"
    + "box a 4\nbox b sum\nbox c sum of 1 king\nbox d 2 per star\nbonus 9 if b d reach 20\n"
    + "box e sum of alike 2 1 if alike 2 and run 2 and has 7 7 and only 7 1\n"
    + "box f 1 if sum >= 3 and sum <= 8"
  expect parse(text) == Game {
    faces: [
      Face { name: "7", points: 7, sides: 1 },
      Face { name: "star", points: 0, sides: 2 },
      Face { name: "king", points: 10, sides: 1 },
      Face { name: "1", points: 5, sides: 1 },
    ],
    dice: 3,
    rerolls: 0,
    boxes: [
      ScoreBox { name: "a", formula: :fixed(4) },
      ScoreBox { name: "b", formula: :sum },
      ScoreBox { name: "c", formula: :sum_of([3, 2]) },
      ScoreBox { name: "d", formula: :per(2, [1]) },
      ScoreBox {
        name: "e",
        formula: :sum_of_alike([2, 1]),
        conditions: [:alike([2]), :run(2), :has([0, 0]), :only([0, 3])],
      },
      ScoreBox { name: "f", formula: :fixed(1), conditions: [:sum_at_least(3), :sum_at_most(8)] },
    ],
    bonus: Bonus { points: 9, target: 20, boxes: 0b1010 },
  }
}

test "a line that's missing, repeated or unknown is refused" {
  expect game_mistake("") == "the game has no 'dice' line"
  expect game_mistake("dice 1") == "the game has no 'faces' line"
  expect game_mistake("dice 1\nfaces 1") == "the game has no 'rerolls' line"
  expect game_mistake(start) == "the game has no 'box' line"
  keyword = each("dice", "faces", "rerolls")
  expect game_mistake("{start}{keyword} 2") == "4: there's already a '{keyword}' line"
  expect game_mistake("dice") == "1: expected 'dice COUNT'"
  expect game_mistake("\nroll 5").starts_with("2: expected a line that starts with")
}

test "a bad face is refused" {
  expect game_mistake("faces a=1 a=2") == "1: the face 'a' has two values"
  expect game_mistake("faces a=-1") == "1: expected a number from 0 to 1000000, but found '-1'"
  name = each("", "-1", "keep", "a,b", "\u{1b}")
  expect game_mistake("faces {name}=1") == "1: '{name}' can't be a name"
}

test "a bad box is refused" {
  expect game_mistake("box a 1") == "1: the 'faces' line has to come before any box"
  expect game_mistake("{start}box a 1\nbox a 2") == "5: there's already a box called 'a'"
  expect game_mistake("{start}box a sum of 4") == "4: there's no face called '4'"
  expect game_mistake("{start}box a if run 2").starts_with("4: expected a score")
  ending = each("if", "if run 2 and", "if and run 2", "if sum > 2")
  expect game_mistake("{start}box a 1 {ending}").starts_with("4: expected a condition")
}

test "a bad bonus is refused" {
  game = "{start}box a 1\n"
  expect game_mistake("{game}bonus 5 if b reach 1") == "5: there's no box called 'b'"
  expect game_mistake("{game}bonus 5 if a a reach 1") == "5: the box 'a' is listed twice"
  expect game_mistake("{game}bonus 5 if reach 1").starts_with("5: expected 'bonus POINTS")
  expect game_mistake("{game}bonus 5 if a reach 0").starts_with("5: expected a number from 1")
  expect game_mistake(game + "bonus 5 if a reach 1\n".repeat(2))
    == "6: there's already a 'bonus' line"
}

test "a game with too many boxes, faces, rolls or handfuls is refused" {
  boxes = List.filled_by(29, at => "box b{at} 1\n")
  expect game_mistake(start + boxes[..28].join("")) == "no mistake"
  expect game_mistake(start + boxes.join("")) == "32: a game has at most 28 boxes"
  faces = List.filled_by(1001, at => " {at}")
  expect game_mistake("dice 2\nfaces{faces[..1000].join("")} 0\nrerolls 0\nbox a 1") == "no mistake"
  expect game_mistake("faces{faces.join("")}") == "1: a die has at most 1000 faces"
  expect game_mistake("dice 24\nfaces 1 2 3 4 5 6\nrerolls 0\nbox a 1") == "no mistake"
  expect game_mistake("dice 25\nfaces 1 2 3 4 5 6\nrerolls 0\nbox a 1")
    == "these dice have too many possible rolls to count in 63 bits"
  expect game_mistake("dice 12\nfaces a b c d e f g h i j k l\nrerolls 0\nbox a 1")
    == "these dice make over 1,048,576 handfuls"
}

test "a damaged file is read or refused" (position: u16, new_byte: u8?) {
  var bytes = copy sample
  at = Int(position) % bytes.size
  if new_byte is some(byte) { bytes[at] = byte } else { bytes.truncate(at) }
  expect not game_mistake(bytes.utf8_lossy()).is_empty()
}

test "a face that's a number, but not in plain digits, isn't taken to be worth 0" {
  name = each("+1", "1.5", "2.0", "1-6", "−1", "½", "２", "6\u{200b}")
  expect game_mistake("faces 0 {name}")
    == "1: write the face '{name}' as a whole number in plain digits, or give it =POINTS"
}

table Sign | text: Str | factor: F64 {
  unsigned | ""        | 1.0
  plus     | "+"       | 1.0
  minus    | "−"       | -1.0
  dash     | "–"       | -1.0
}

table Ending | text: Str  | value: F64 {
  whole      | ""         | 0.0
  point      | ".0"       | 0.0
  decimal    | ".25"      | 0.25
  half       | "½"        | 0.5
  invisible  | "\u{2060}" | 0.0
}

table Digits | zero: Char {
  plain      | '0'
  full_width | '０'
  arabic     | '٠'
}

fn spelled(number: Int, digits: Digits) -> Text {
  var text = ""
  for digit in "{number}".bytes {
    text.push_char(Char.of(u32(Int(digits.zero) + Int(digit - '0'))) else panic("it's a digit"))
  }

  text
}

// Returns what a die's only face is worth, or none if it's refused.
fn points_of(side: Str) -> Int? {
  game = parse("dice 1\nrerolls 0\nfaces {side}\nbox a sum") catch _ { return none }
  game.faces[0].points
}

test "however a number is written, a face is worth it or is refused" (whole: u16) {
  (sign, digits, ending) = (each(Sign.all), each(Digits.all), each(Ending.all))
  name = "{sign.text}{spelled(whole, digits)}{ending.text}"
  if points_of(name) is some(points) {
    expect F64(points) == sign.factor * (F64(whole) + ending.value)
  } else {
    expect name != "{whole}"
  }

  // It can still be given points, or be a part of a name.
  expect points_of("{name}=7") == 7
  expect points_of("x{name}") == 0 and points_of("{name}♠") == 0
}

expect points_of("+") == 0 and points_of("−") == 0 and points_of("...") == 0

test "words are split at any kind of space" {
  space = each("\u{a0}", "\u{202f}", "\u{2003}", "\u{3000}")
  text = "dice 1\nrerolls 0\nfaces a b c=3 4 \nbox x sum"
  expect parse(text.replace("b c", "b{space}c")) == parse(text)
  expect parse(text.replace(" ", space)) == parse(text)
}

test "a # inside a name doesn't turn the rest of the line into a comment" {
  expect game_mistake("faces C C# D D# E") == "1: 'C#' can't be a name"
  expect game_mistake("{start}box lucky#3 sum") == "4: 'lucky#3' can't be a name"
}

test "whatever a name has in it, the die gets every face as written, or is refused" (other: Char) {
  char = if each(true, false) { Char(u8(each(0..128))) } else { other }
  name = "x{char}{each("", "y")}"
  game = parse("dice 1\nrerolls 0\nfaces a {name} z\nbox a sum") catch _ {
    expect char is '=' | ',' | '#' or char.is_unsafe_to_print()
    return
  }

  expect game.faces.map(face => face.name[..]) == unicode.words("a {name} z")
}
