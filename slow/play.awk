# Prints a record of finished games, played at random, for a game file.
#
#     awk -v games=1000 -f slow/play.awk games/grand.dice

# Awks have different random numbers, so this makes its own.
function below(n) {
  seed = (seed * 16807) % 2147483647
  return seed % n
}

function play_turn(box,    left, held, die, line, kept) {
  held = 0
  for (left = rerolls; ; left--) {
    line = ""
    for (die = 0; die < dice; die++) {
      if (die >= held) hand[die] = sides[below(side_count)]
      line = line hand[die] " "
    }
    if (left == 0 || below(10) == 0) break

    # Keep the dice that match one of them, and some others, but never all.
    kept = ""
    held = 0
    favorite = hand[below(dice)]
    for (die = 0; die < dice && held < dice - 1; die++) {
      if (hand[die] == favorite || below(4) == 0) kept = kept " " (hand[held++] = hand[die])
    }
    print line "keep" (held ? kept : " nothing")
  }
  print line "score " box
}

{ sub(/#.*/, "") }
$1 == "dice" { dice = $2 }
$1 == "rerolls" { rerolls = $2 }
$1 == "box" { boxes[box_count++] = $2 }
$1 == "faces" {
  for (at = 2; at <= NF; at++) {
    sub(/=.*/, "", $at)
    sides[side_count++] = $at
  }
}

END {
  seed = 1
  for (game = 1; game <= games; game++) {
    print "game Player " game
    for (open = box_count; open > 0; open--) {
      at = below(open)
      box = boxes[at]
      boxes[at] = boxes[open - 1]
      boxes[open - 1] = box
      play_turn(box)
    }
  }
}
