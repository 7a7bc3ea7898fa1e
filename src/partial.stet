// A card on which the player has named some filled boxes without their scores.
part proofs/partial

import ./game { BoxId, BoxSet, has_box, with_box }
import ./input { Mistake }
import ./outcomes { highest_of }
import ./setup { Setup }
import ./sheet { Card, bonus_for, open_for_bonus }
import ./spans { Shifted, Span, has, is_tidy, touching, union }

// The card's total leaves out what's written in the unscored boxes. Its need for the bonus counts
// each of them at its lowest score, so that it's a sheet that can come about. That's only a guess,
// so the card has to be resolved before anything is advised from it.
pub data PartialCard { card: Card, unscored: BoxSet = 0 }

// A partial card whose unsaid scores can't change the advice. Only `resolve_bonus` makes one.
pub type ResolvedCard {
  pub readonly card: Card,
  pub readonly unscored: BoxSet,

  // The bonus may have been paid, and the card's total doesn't count it.
  pub readonly is_bonus_left_out: Bool,
}

pub fn PartialCard.fill_unscored(edit self, setup: Setup, box: BoxId) {
  // The box is filled and named as left out, and nothing but a bonus is added to the total.
  claim @card.sheet.filled == with_box(old @card.sheet.filled, box)
  claim if old @card.sheet.needed >= 0 { @card.sheet.needed >= 0 }
  claim @unscored == with_box(old @unscored, box)
  claim @card.total
    == old @card.total + bonus_for(setup.game, old @card.sheet, box, setup.outcomes.scores(box)[0])

  lowest = setup.outcomes.scores(box)[0]
  @card.write(setup.game, box, lowest)
  @card.total -= lowest
  @unscored = with_box(@unscored, box)
}

// The lowest scores can stand in for the unscored boxes, unless what's in them could decide the
// bonus. Then the card is refused if a bonus box is open. If none is, the bonus is left out.
pub fn PartialCard.resolve_bonus(self, setup: Setup) -> ResolvedCard {
  claim if succeeds { result.card == @card and result.unscored == @unscored }

  // A score is never asked for once no choice can affect the bonus.
  claim if fails { open_for_bonus(setup.game, @card.sheet) != 0 }

  // A bonus that's said to be left out hasn't been paid on the card, and can't be later.
  claim if succeeds and result.is_bonus_left_out {
    @card.sheet.needed > 0 and open_for_bonus(setup.game, @card.sheet) == 0
  }

  resolved = ResolvedCard { card: @card, unscored: @unscored, is_bonus_left_out: false }
  bonus = setup.game.bonus else return resolved
  unknown = scores_in(setup, bonus.boxes & @unscored)
  open = @card.sheet.open_bonus_boxes(setup.game)
  if bonus.points == 0 or not can_decide(unknown, scores_in(setup, open), @card.sheet.needed) {
    return resolved
  }

  if open != 0 {
    fail Mistake {
      message: "the bonus depends on scores that weren't given, so write BOX=SCORE for "
        + setup.game.box_names(bonus.boxes & @unscored),
    }
  }

  ResolvedCard { ..resolved, is_bonus_left_out: true }
}

// Says whether the game can end so that the bonus is earned with some scores in the unknown boxes,
// and not with others. `needed` is what's left to score if they hold their lowest.
fn can_decide(unknown: [List<Int>], open: [List<Int>], needed: Int) -> Bool {
  proved require are_scores(unknown) and are_scores(open)
  claim result == any hidden: Int {
    any later: Int {
      can_add(unknown, hidden)
        and can_add(open, later)
        and (hidden + later >= least_in(unknown) + needed) != (later >= needed)
    }
  }

  claim if result { needed > 0 }

  prove every later: Int {
    if can_add(open, later) { later >= 0 }
  } by {
    totals_are_between(open, later)
  }

  slack = unknown.sum(scores => highest_of(scores)) - unknown.sum(scores => scores[0])
  proof the_most_can_be_added(unknown)
  prove every hidden: Int {
    if can_add(unknown, hidden) { least_in(unknown) <= hidden <= most_in(unknown) }
  } by {
    totals_are_between(unknown, hidden)
  }

  prove slack == most_in(unknown) - least_in(unknown)
  can_just_miss(open, needed, slack)
}

// Says whether one score from each box can add up to less than is needed, but by `slack` at most.
fn can_just_miss(boxes: [List<Int>], needed: Int, slack: Int) -> Bool {
  proved require are_scores(boxes) and slack >= 0
  claim result == is_just_missed(boxes, needed, slack)

  if slack == 0 { return false }

  // These are the needs that the boxes so far can just miss.
  var missed: List<Span> = [Span { start: 1, end: u32(slack + 1) }]
  for at, scores in boxes {
    invariant every need: Int {
      if needed - most_in(boxes[at..]) <= need <= needed {
        has(missed, need) == is_just_missed(boxes[..at], need, slack)
      }
    }

    // Following only those that can still lead to `needed` is quicker, if there are many scores.
    least = needed - boxes[at + 1..].sum(later => highest_of(later))
    parts = scores.map(score => Shifted {
      spans: touching(missed, least - score, needed - score),
      shift: u32(score),
    })

    missed = union(parts)
    prove every need: Int {
      if least <= need <= needed {
        has(missed, need) == is_just_missed(boxes[..at + 1], need, slack)
      }
    } by {
      one_more_box(boxes, at, need, slack)
    }
  }

  not touching(missed, needed, needed).is_empty()
}

// The possible scores in each of these boxes, from lowest to highest.
fn scores_in(setup: Setup, boxes: BoxSet) -> List<List<Int>> {
  claim are_scores(result)

  var scores = List<List<Int>>()
  for box in 0..setup.game.boxes.size {
    if has_box(boxes, box) { scores.push(copy setup.outcomes.scores(box)) }
  }

  scores
}
