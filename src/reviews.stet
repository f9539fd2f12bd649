// The routes that change a font's spacing.
import json { Json }
import server/http { Request, Response, SignedIn }
import server/private_rows { Private }
import server/verbs { Verbs }
import ./access
import ./letters { Adjustment, Letter }
import ./splitting { Split }
import ./state { database }

pub fn add_routes(edit router: http.Router<Text>) {
  router.write("POST /fonts/:font/claims/:id/review", review)
}

data NewReview is Json { value: Adjustment }

data Outcome is Json {
  left: Letter,
  right: Letter,
  value: Adjustment,
  is_exception: Bool,
  splits: List<Split>,
}

fn review(
  caller: SignedIn<Text>,
  request: Request,
  font: Str,
  id: Str,
  new: NewReview,
) -> Response {
  database.write(request, caller, (state, tx) => {
    viewer = access.team_member(state, caller, font)
    pair = viewer.give_up_claim(edit state, id, tx.now).job.pair
    var spacing = viewer.spacing(state)
    splits = splitting.apply_review(edit spacing, pair, new.value, viewer.font(state).split_after)
    outcome = Outcome {
      left: pair.left,
      right: pair.right,
      value: spacing.value_of(pair),
      is_exception: spacing.is_exception(pair),
      splits,
    }

    state.spacings.put(font, Private(font, spacing))
    http.json_of(200, outcome)
  })
}
