// How likely something is, as `boxes` and `odds` give it.
import ./points { millionths, show }

// Whether it's impossible or certain never depends on rounding. So an uncertain one's share of the
// games may be 0.0 or 1.0, if that's the nearest float.
pub type Chance = impossible | uncertain(share: F64) | certain

// Takes the shares of games in which something happens, and in which it doesn't. Each has to be
// above 0 if there's any such game. The first isn't enough, since it may have been rounded up to 1.
pub fn Chance.new(happens: F64, does_not: F64) -> Chance {
  claim (result == :impossible) == (happens == 0.0)
  claim (result == :certain) == (happens != 0.0 and does_not == 0.0)

  if happens == 0.0 { return :impossible }
  if does_not == 0.0 { :certain } else { :uncertain(happens) }
}

// Only what's impossible prints as 0.00%, and only what's certain as 100.00%.
pub fn Chance.text(self) -> Text {
  match self {
    :impossible => "0.00%"
    :certain => "100.00%"
    :uncertain(share) => {
      hundredths = (millionths(100.0 * share) + 5000) / 10_000
      if hundredths <= 0 { return "<0.01%" }
      if hundredths >= 10_000 { ">99.99%" } else { "{show(hundredths * 10_000)}%" }
    }
  }
}
