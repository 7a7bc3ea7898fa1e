// A card on which the player has named some filled boxes without their scores.
import ./game { BoxId, BoxSet, each_box, with_box }
import ./input { Mistake }
import ./setup { Setup }
import ./sheet { Card }
import ./spans { Shifted, Span, touching, union }

// The card's total leaves out what's written in the unscored boxes. Its need for the bonus counts
// each of them at its lowest score, so that it's a sheet that can come about.
pub data PartialCard { card: Card, unscored: BoxSet = 0 }

pub fn PartialCard.fill_unscored(edit self, setup: Setup, box: BoxId) {
  lowest = setup.outcomes.scores(box)[0]
  @card.write(setup.game, box, lowest)
  @card.total -= lowest
  @unscored = with_box(@unscored, box)
}

// Refuses a card if what's in its unscored boxes could decide the bonus. Otherwise the game plays
// out the same whatever is in them, so their lowest scores can stand in.
pub fn PartialCard.check_bonus(self, setup: Setup) {
  (bonus, sheet) = (setup.game.bonus else return, @card.sheet)
  unknown = scores_in(setup, bonus.boxes & @unscored)
  open = scores_in(setup, bonus.boxes & ~sheet.filled)
  slack = unknown.sum(scores => highest(scores) - scores[0])
  if bonus.points > 0 and can_just_miss(open, sheet.needed, slack) {
    fail Mistake {
      message: "the bonus depends on scores that weren't given, so write BOX=SCORE for "
        + setup.game.box_names(bonus.boxes & @unscored),
    }
  }
}

// Says whether one score from each box can add up to less than is needed, but by `slack` at most.
fn can_just_miss(boxes: [List<Int>], needed: Int, slack: Int) -> Bool {
  if slack == 0 { return false }

  // These are the needs that the boxes so far can just miss.
  var missed: List<Span> = [Span { start: 1, end: u32(slack + 1) }]
  for at, scores in boxes {
    // Following only those that can still lead to `needed` is quicker, if there are many scores.
    least = needed - boxes[at + 1..].sum(later => highest(later))
    parts = scores.map(score => Shifted {
      spans: touching(missed, least - score, needed - score),
      shift: u32(score),
    })

    missed = union(parts, Int.max_value()) else panic("there's no limit")
  }

  not touching(missed, needed, needed).is_empty()
}

// The possible scores in each of these boxes, from lowest to highest.
fn scores_in(setup: Setup, boxes: BoxSet) -> List<List<Int>> {
  var scores = List<List<Int>>()
  each_box(boxes, box => scores.push(copy setup.outcomes.scores(box)))
  scores
}

fn highest(scores: [Int]) -> Int { scores[scores.size - 1] }
