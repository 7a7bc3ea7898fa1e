// An unordered handful of dice.

// With two sides to a die, one more would make too many rolls to count in an Int.
pub const max_dice = 62

pub type DiceCount = Int where 1 <= it <= max_dice

// How many of the dice show each face, in the order that the game lists its faces.
pub type Handful = List<u8>

pub fn dice_in(handful: [u8]) -> Int { handful.sum(count => Int(count)) }
