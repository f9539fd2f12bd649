// The routes that change a font's spacing.
import error
import json { Json }
import server/http { Request, Response, SignedIn }
import server/private_rows { Private }
import server/verbs { Verbs }
import ./access
import ./history
import ./letters { Adjustment, Letter, Pair }
import ./splitting { Split }
import ./state { database }

pub fn add_routes(edit router: http.Router<Text>) {
  router.write("POST /fonts/:font/claims/:id/review", review)
  router.write("POST /fonts/:font/redraws", redraw)
}

data NewReview is Json { value: Adjustment }

data Outcome is Json {
  left: Letter,
  right: Letter,
  value: Adjustment,
  is_exception: Bool,
  splits: List<Split>,
}

fn review(
  caller: SignedIn<Text>,
  request: Request,
  font: Str,
  id: Str,
  new: NewReview,
) -> Response {
  database.write(request, caller, (state, tx) => {
    viewer = access.writer(state, tx, font)
    pair = viewer.give_up_claim(edit state, id, tx.now).job.pair
    var spacing = viewer.spacing(state)
    spec was = spacing
    splits = splitting.apply_review(edit spacing, pair, new.value, viewer.font(state).split_after)
    prove history.keeps_letters(was, spacing)
    outcome = Outcome {
      left: pair.left,
      right: pair.right,
      value: spacing.value_of(pair),
      is_exception: spacing.is_exception(pair),
      splits,
    }

    state.spacings.put(font, Private(font, spacing))
    http.json_of(200, outcome)
  })
}

data NewRedraw is Json { letter: Letter }
data Reopened is Json { reopened: List<Pair> }

fn redraw(caller: SignedIn<Text>, request: Request, font: Str, new: NewRedraw) -> Response {
  database.write(request, caller, (state, tx) => {
    viewer = access.designer(state, tx, font)
    var spacing = viewer.spacing(state)
    if not spacing.has_letter(new.letter) { fail error.not_found("the font has no such letter") }

    spec was = spacing
    spacing.redraw(new.letter)
    prove history.is_redraw(was, spacing, new.letter)
    prove history.reopens_only_by_redraw(was, spacing)
    reopened = spacing.reviews.keys().filter(pair => pair.has(new.letter))
    state.spacings.put(font, Private(font, spacing))

    // Whoever holds one of these is looking at the old drawing.
    viewer.end_claims(edit state, held => held.job.pair.has(new.letter))
    http.json_of(200, Reopened { reopened })
  })
}
