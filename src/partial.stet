// A card on which the player has named some filled boxes without their scores.
import ./game { BoxId, BoxSet, with_box }
import ./input { Mistake }
import ./setup { Setup }
import ./sheet { Card }

// The card's total leaves out what's written in the unscored boxes. Its need for the bonus counts
// each of them at its lowest score, so that it's a sheet that can come about.
pub data PartialCard { card: Card, unscored: BoxSet = 0 }

pub fn PartialCard.fill_unscored(edit self, setup: Setup, box: BoxId) {
  lowest = setup.outcomes.scores(box)[0]
  @card.write(setup.game, box, lowest)
  @card.total -= lowest
  @unscored = with_box(@unscored, box)
}

// Refuses a card whose unscored boxes count toward the bonus.
pub fn PartialCard.check_bonus(self, setup: Setup) {
  bonus = setup.game.bonus else return
  unknown = @unscored & bonus.boxes
  if unknown != 0 {
    fail Mistake {
      message: "the bonus depends on scores that weren't given, so write BOX=SCORE for "
        + setup.game.box_names(unknown),
    }
  }
}
