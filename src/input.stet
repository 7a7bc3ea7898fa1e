// What the readers of game files, records and arguments have in common.
import unicode

// Something that's wrong with what the user wrote. The first line of a file is 1.
pub data Mistake { message: Text, line: Int? = none }

// Calls `handle` with the words of each line that has any, and adds the line's number to a mistake.
// A # starts a comment, but not inside a word, where that would cut a name such as C# short.
pub fn each_line(text: Str, handle: fn([Str]) fails Mistake) {
  for index, line in lines_of(text) {
    var words = unicode.words(line)
    if words.find_where(word => word.starts_with("#")) is some(comment) { words.truncate(comment) }
    if words.is_empty() { continue }
    handle(words) catch mistake { fail Mistake { ..mistake, line: index + 1 } }
  }
}

// A line ends with a line feed, a carriage return and a line feed, or a lone carriage return.
fn lines_of(text: Str) -> List<Str> { text.lines().flat_map(line => line.split('\r').list()) }

pub fn number_between(word: Str, low: Int, high: Int) -> Int {
  claim if succeeds { low <= result <= high }

  if word.parse_digits(10) is some(number) and low <= number <= high { return number }
  fail Mistake { message: "expected a number from {low} to {high}, but found '{word}'" }
}
