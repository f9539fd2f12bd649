// How a font's reviews may differ after a change. `State.rules` judges every route by these, so
// they don't call the functions that make the changes.
import ./letters { Letter, Pair }
import ./spacing { Review, Spacing }

// A review is never erased, and keeps its value until it's reopened and then approved again.
pub fn keeps_reviews(was: Spacing, now: Spacing) -> Bool {
  claim result == every pair, review in was.reviews {
    now.reviews.get(pair) is some(kept)
      and (kept.value == review.value or (kept.is_approved and not review.is_approved))
  }

  claim every pair: Pair {
    if result and was.approved_value(pair) is some(approved) { now.value_of(pair) == approved }
  }

  was.reviews.all((pair, review) => {
    kept = now.reviews.get(pair) else return false
    kept.value == review.value or (kept.is_approved and not review.is_approved)
  })
}

pub fn keeps_letters(was: Spacing, now: Spacing) -> Bool {
  claim result == every letter: Letter { now.has_letter(letter) == was.has_letter(letter) }

  was.left_groups.all((letter, _) => now.has_letter(letter))
    and now.left_groups.all((letter, _) => was.has_letter(letter))
}

// Returns one of the pairs that have lost their approval, if any has.
pub fn reopened_pair(was: Spacing, now: Spacing) -> Pair? {
  claim if result is some(pair) {
    was.approved_value(pair) is not none and now.approved_value(pair) is none
  } else {
    every pair: Pair {
      was.approved_value(pair) is none or now.approved_value(pair) is not none
    }
  }

  for pair, review in was.reviews {
    if review.is_approved and now.approved_value(pair) is none { return pair }
  }

  none
}

// Whether all of the letter's reviews are reopened, and nothing else is different.
pub fn is_redraw(was: Spacing, now: Spacing, letter: Letter) -> Bool {
  reopens_just_its_own = was.reviews.all((pair, review) => {
    is_approved = review.is_approved and pair.left != letter and pair.right != letter
    now.reviews.get(pair) == Review { ..review, is_approved }
  })

  reopens_just_its_own
    and now.reviews.all((pair, _) => was.reviews.has(pair))
    and keeps_cells(was, now)
    and now.settings == was.settings
}

pub fn keeps_all_but_settings(was: Spacing, now: Spacing) -> Bool {
  keeps_cells(was, now) and now.reviews == was.reviews
}

// Whether the groups, their names and their values are the same.
fn keeps_cells(was: Spacing, now: Spacing) -> Bool {
  now.names.has_same_ids(was.names)
    and now.left_groups == was.left_groups
    and now.right_groups == was.right_groups
    and now.values == was.values
}
