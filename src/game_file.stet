// Reads a game from the text that its designer wrote. README.md describes the format.
import unicode
import ./game {
  Bonus, BoxSet, Game, Rerolls, find_box, find_face, max_boxes, max_rerolls, has_box, with_box,
}
import ./handful { DiceCount, max_dice, max_faces }
import ./input { Mistake, each_line, number_between }
import ./numbering
import ./scoring { Condition, Face, Formula, Points, ScoreBox, max_points }

// These have a meaning of their own where a name could be, in a game file or a record.
const reserved_words: List<Text> = ["if", "and", "alike", "keep", "nothing", "score", "game"]

// What the lines have said so far.
type Draft {
  faces: List<Face> = [],
  dice: DiceCount? = none,
  rerolls: Rerolls? = none,
  boxes: List<ScoreBox> = [],
  bonus: Bonus? = none,
}

pub fn parse(text: Str) -> Game {
  var draft = Draft {}
  each_line(text, words => draft.read_line(words))

  Draft { faces, dice: given_dice, rerolls: given_rerolls, boxes, bonus } = take draft
  dice = given_dice else fail missing("dice")
  if faces.is_empty() { fail missing("faces") }
  rerolls = given_rerolls else fail missing("rerolls")
  if boxes.is_empty() { fail missing("box") }

  if faces.sum(face => face.sides).checked_pow(dice) is none {
    fail Mistake { message: "these dice have too many possible rolls to count in 63 bits" }
  }

  if not numbering.fits(faces.size, dice) {
    fail Mistake { message: "these dice make over {numbering.max_handfuls.with_commas()} handfuls" }
  }

  Game { faces, dice, rerolls, boxes, bonus }
}

fn Draft.read_line(edit self, words: [Str]) {
  match words {
    ["dice", count] => {
      if @dice is not none { fail repeated("dice") }
      @dice = number_between(count, 1, max_dice)
    }
    ["rerolls", count] => {
      if @rerolls is not none { fail repeated("rerolls") }
      @rerolls = number_between(count, 0, max_rerolls)
    }
    ["faces", _, ..] => {
      if not @faces.is_empty() { fail repeated("faces") }
      for side in words[1..] { @add_side(side) }
    }
    ["box", name, _, ..] => @add_box(name, words[2..])
    ["bonus", points, "if", _, .., "reach", target] => {
      if @bonus is not none { fail repeated("bonus") }
      @bonus = Bonus {
        points: parse_points(points),
        target: number_between(target, 1, max_points),
        boxes: @box_set(words[3..words.size - 2]),
      }
    }
    else => fail Mistake { message: "expected {usage(words[0])}" }
  }
}

table usage(keyword: Str) -> Str {
  "dice"    => "'dice COUNT'"
  "rerolls" => "'rerolls COUNT'"
  "faces"   => "'faces FACE...'"
  "box"     => "'box NAME SCORE', which may end with 'if CONDITION'"
  "bonus"   => "'bonus POINTS if BOX... reach TARGET'"
  else      => "a line that starts with dice, faces, rerolls, box or bonus"
}

// Reads one side of the die, such as 6, star or king=10.
fn Draft.add_side(edit self, word: Str) {
  (name, given_points) = word.cut('=')
  check_name(name)
  points = if given_points is some(digits) { parse_points(digits) } else { implied_points(name) }

  if edit @faces.first_where(face => face.name == name) is some(face) {
    if face.points != points { fail Mistake { message: "the face '{name}' has two values" } }
    face.sides += 1
  } else {
    if @faces.size == max_faces {
      fail Mistake { message: "a die has at most {max_faces} faces" }
    }

    @faces.push(Face { name, points, sides: 1 })
  }
}

// What a face is worth if it has no =POINTS.
fn implied_points(name: Str) -> Points {
  if name.bytes.all(byte => byte.is_digit()) { return parse_points(name) }
  if looks_like_a_number(name) {
    fail Mistake {
      message: "write the face '{name}' as a whole number in plain digits, or give it =POINTS",
    }
  }

  0
}

// It has a numeral, and otherwise only signs, separators and characters that don't show.
fn looks_like_a_number(name: Str) -> Bool {
  chars = name.char_list()
  chars.any(is_numeral) and chars.all(char => {
    is_numeral(char)
      or char is '+' | '-' | '−' | '–' | '.' | '/' | '_'
      or unicode.is_default_ignorable(char)
  })
}

fn is_numeral(char: Char) -> Bool { unicode.category(char) is :decimal_number | :other_number }

fn Draft.add_box(edit self, name: Str, words: [Str]) {
  check_name(name)
  if @faces.is_empty() {
    fail Mistake { message: "the 'faces' line has to come before any box" }
  }

  if @boxes.size == max_boxes {
    fail Mistake { message: "a game has at most {max_boxes} boxes" }
  }

  if @boxes.any(box => box.name == name) {
    fail Mistake { message: "there's already a box called '{name}'" }
  }

  formula_end = words.find("if") else words.size
  var box = ScoreBox { name, formula: parse_formula(@faces, words[..formula_end]) }
  if formula_end < words.size {
    for condition in words[formula_end + 1..].split_where(word => word == "and") {
      box.conditions.push(parse_condition(@faces, condition))
    }
  }

  @boxes.push(box)
}

fn Draft.box_set(self, names: [Str]) -> BoxSet {
  var set: BoxSet = 0
  for name in names {
    box = find_box(@boxes, name)
    if has_box(set, box) { fail Mistake { message: "the box '{name}' is listed twice" } }
    set = with_box(set, box)
  }

  set
}

fn parse_formula(faces: [Face], words: [Str]) -> Formula {
  match words {
    ["sum"] => :sum
    ["sum", "of", "alike", _, ..] => :sum_of_alike(parse_sizes(words[3..]))
    ["sum", "of", _, ..] => :sum_of(parse_faces(faces, words[2..]))
    [points, "per", _, ..] => :per(parse_points(points), parse_faces(faces, words[2..]))
    [points] => :fixed(parse_points(points))
    else => fail Mistake {
      message: "expected a score: POINTS, POINTS per FACE..., sum, sum of FACE... or "
        + "sum of alike SIZE...",
    }
  }
}

fn parse_condition(faces: [Face], words: [Str]) -> Condition {
  match words {
    ["alike", _, ..] => :alike(parse_sizes(words[1..]))
    ["run", length] => :run(number_between(length, 1, max_dice))
    ["has", _, ..] => :has(parse_faces(faces, words[1..]))
    ["only", _, ..] => :only(parse_faces(faces, words[1..]))
    ["sum", ">=", points] => :sum_at_least(parse_points(points))
    ["sum", "<=", points] => :sum_at_most(parse_points(points))
    else => fail Mistake {
      message: "expected a condition: alike SIZE..., run LENGTH, has FACE..., only FACE..., "
        + "sum >= POINTS or sum <= POINTS",
    }
  }
}

fn parse_points(word: Str) -> Points { number_between(word, 0, max_points) }

fn parse_faces(faces: [Face], names: [Str]) -> List<Size> {
  names.map(name => find_face(faces, name))
}

fn parse_sizes(words: [Str]) -> List<Size> {
  words.map(word => Size(number_between(word, 1, max_dice)))
}

// A name has to be safe to print, to fit in an argument such as ones=3,twos=6, and not to be a word
// with a comment stuck to it.
fn check_name(name: Str) {
  if name.is_empty()
      or name.starts_with("-")
      or reserved_words.has(name)
      or name.char_list().any(char => char is '=' | ',' | '#' or char.is_unsafe_to_print()) {
    fail Mistake { message: "'{name}' can't be a name" }
  }
}

fn missing(keyword: Str) -> Mistake { Mistake { message: "the game has no '{keyword}' line" } }

fn repeated(keyword: Str) -> Mistake { Mistake { message: "there's already a '{keyword}' line" } }
