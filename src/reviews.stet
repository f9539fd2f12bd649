// The routes that change a font's spacing.
import error
import json { Json }
import server/http { Request, Response, SignedIn }
import server/verbs { Verbs }
import ./access { Viewer }
import ./group_names { GroupNames }
import ./history
import ./letters { Adjustment, Letter, Pair, Side }
import ./spacing { apply_review, Split }
import ./state { ClaimKey, database, State }

pub fn add_routes(edit router: http.Router<Text>) {
  router.write("POST /fonts/:font/claims/:id/review", review)
  router.write("POST /fonts/:font/redraws", redraw)
}

data NewReview is Json { value: Adjustment }

data SplitView is Json { side: Side, from: Text, into: Text, letters: List<Letter> }

fn SplitView.new(split: Split, names: GroupNames) -> SplitView {
  Split { side, from, into, letters } = split
  SplitView { side, from: names.name_of(from), into: names.name_of(into), letters }
}

data Outcome is Json {
  left: Letter,
  right: Letter,
  value: Adjustment,
  is_exception: Bool,
  disagrees: Bool,
  splits: List<SplitView>,
}

fn review(
  caller: SignedIn<Text>,
  request: Request,
  font: Str,
  id: Str,
  new: NewReview,
) -> Response {
  database.write(request, caller, (state, tx) => {
    viewer = access.writer(state, tx, font)
    http.json_of(200, accept_review(edit state, viewer, id, new.value, tx.now))
  })
}

fn accept_review(
  edit state: State,
  viewer: Viewer,
  id: Str,
  value: Adjustment,
  now: Moment,
) -> Outcome {
  // Any value is accepted for a live claim, and it's the one that's stored and reported.
  claim if viewer.own_claim(old state, id, now) is some(held) {
    succeeds
      and viewer.spacing(old state).approved_value(held.job.pair) is none
      and viewer.spacing(state).approved_value(held.job.pair) == value
      and result.value == value
      and viewer.own_claim(state, id, now) is none
  } else {
    fails
  }

  claim if succeeds {
    history.keeps_letters(viewer.spacing(old state), viewer.spacing(state))
      and viewer.spacing(state).settings == viewer.spacing(old state).settings
  }

  claim state.spacings.differs_only_at((old state).spacings, viewer.font_id())
  claim if viewer.own_claim(old state, id, now) is some(held) {
    every other: Pair {
      other == held.job.pair
        or viewer.spacing(state).reviews.get(other) == viewer.spacing(old state).reviews.get(other)
    }
  }

  pair = viewer.give_up_claim(edit state, id, now).job.pair
  var spacing = viewer.spacing(state)
  splits = apply_review(edit spacing, pair, value, viewer.font(state).split_after)
  outcome = Outcome {
    left: pair.left,
    right: pair.right,
    value: spacing.value_of(pair),
    is_exception: spacing.is_exception(pair),
    disagrees: spacing.disagrees(pair),
    splits: splits.map(split => SplitView(split, spacing.names)),
  }

  viewer.save_spacing(edit state, spacing)
  outcome
}

data NewRedraw is Json { letter: Letter }
data Reopened is Json { reopened: List<Pair> }

fn redraw(caller: SignedIn<Text>, request: Request, font: Str, new: NewRedraw) -> Response {
  database.write(request, caller, (state, tx) => {
    viewer = access.designer(state, tx, font)
    http.json_of(200, Reopened { reopened: record_redraw(edit state, viewer, new.letter) })
  })
}

// Returns the letter's reviewed pairs.
fn record_redraw(edit state: State, viewer: Viewer, letter: Letter) -> List<Pair> {
  claim succeeds == viewer.spacing(old state).has_letter(letter)
  claim if succeeds {
    history.is_redraw(viewer.spacing(old state), viewer.spacing(state), letter)
  }

  // No claim on the old drawing is left, and no other claim ends.
  claim if succeeds {
    every key: ClaimKey {
      held = (old state).claimed_pair(key)
      is_stale = key.0 == viewer.font_id()
        and held is some(pair)
        and (pair.left == letter or pair.right == letter)
      state.claimed_pair(key) == if is_stale { none } else { held }
    }
  }

  var spacing = viewer.spacing(state)
  if not spacing.has_letter(letter) { fail error.not_found("the font has no such letter") }

  spec was = spacing
  spacing.redraw(letter)
  prove history.is_redraw(was, spacing, letter)
  reopened = spacing.reviews.keys().filter(pair => pair.has(letter))
  viewer.save_spacing(edit state, spacing)
  viewer.end_claims(edit state, held => held.job.pair.has(letter))
  reopened
}
