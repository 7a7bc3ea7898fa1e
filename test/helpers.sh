# What the scripts here and in slow/ share. They read it with `.`, and it isn't a test itself.

# Some of them go on to work in another folder.
PROGRAM=$(realpath "$PROGRAM")

# Checks that a whole line of the file `out` matches this pattern.
expect_line() {
  grep -qxE -- "$1" out || { echo "expected the line '$1' in:"; cat out; exit 1; }
}

# Prints the lines for this many boxes, from b1 on, that each score the sum.
sum_boxes() {
  for box in $(seq "$1"); do echo "box b$box sum"; done
}
