// Returns the mistake that a reader finds, after its line's number if it has one.
pub fn mistake_from(read_it: fn() fails Mistake) -> Text {
  read_it() catch mistake {
    return if mistake.line is some(line) { "{line}: {mistake.message}" } else { mistake.message }
  }

  "no mistake"
}
