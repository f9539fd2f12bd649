// A service that hands letter pairs to type reviewers, and builds a spacing table from their
// answers.
//
// What must never happen, and what stops it:
// - A pair has no value, or two. See the claims on `Spacing`, `value_of` and `first_spacing`.
// - An approved value changes, by a follow-up or anything else. See the claims on `apply_review`
//   and `compact`, and `State.rules`.
// - A review disturbs an unrelated pair. See the claims on `apply_review`.
// - A review is erased, or a redraw misses one or reopens another letter's. See `State.rules` and
//   the claims on `record_redraw`.
// - A judgment of an old drawing is accepted. A redraw ends the letter's claims in the same change,
//   and `State.rules` refuses an approval that has no live claim.
// - The queue skips a pair that needs a reviewer, or ends while one is neither approved nor
//   inferred. See the claims on `queue.open_jobs`.
// - The queue ends before both letters of each of the sample's pairs have been tried in its cell,
//   or every letter of a cell that has a misfit. See the claims on `queue.open_jobs`.
// - A pair is called inferred while nothing fits its cell, or one of its letters is in doubt. See
//   the claims on `coverage.status_of` and `coverage.measure`.
// - A letter with a misfit is trusted because it fits beside another that has one. See the claims
//   on `coverage.status_of`.
// - A reviewer changes the settings, or changing them alters a value, a group, a review or a claim.
//   See `State.rules`.
// - Two reviewers hold one pair. The claims table has a unique index.
// - A pick takes a pair that's approved or held, or changes a value, a group or a status. See the
//   claims on `accept_pick`.
// - Deleting an account deletes a font that has anyone else on its team. See
//   `access.permit_leaving`, the claims on `State.remove_member`, and `State.rules`.
// - A font grows too large to review. What's kept for each cell or pair has a fixed size, as
//   spacing.tests, queue.tests and doubt.tests check.
// - Someone outside a font's team reads or changes it. See access.stet and `State.rules`.

import cores
import settings
import system
import server/auth
import server/config
import server/http
import server/members
import server/private_rows
import server/saved_state
import ./access
import ./accounts
import ./claims
import ./fonts
import ./reports
import ./reviews
import ./spacing
import ./state { database }
import ./team

// A font's rows can only be read for someone on its team, or to check a change against the rules.
claim never uses private_rows.read_as except [access.admit, state.State.rules]

// The rules can tell that a change is one letter's redraw, but not that anyone asked for it.
claim never uses spacing.Spacing.redraw except [reviews.redraw]

fn add_routes(edit router: http.Router<Text>) {
  accounts.add_routes(edit router)
  fonts.add_routes(edit router)
  team.add_routes(edit router)
  claims.add_routes(edit router)
  reviews.add_routes(edit router)
  reports.add_routes(edit router)
  router.health("/healthz", () => true)
}

fn sign_in(request: http.SignInRequest) -> auth.SignIn<Text> {
  members.identify_caller(request, database.members())
}

// HOSTS lists the names that the server answers to, and DATA is the folder for its data.
fn main() {
  system.private_file_modes()  // so that this machine's other users can't read what it saves
  host = settings.host("HOST") else "127.0.0.1"
  port = settings.port("PORT") else 8080

  http_config = http.Config { max_body: 65_536, logged_params: ["font"] }

  // Check the settings first, since opening the data may upgrade it, and that can't be undone.
  http_config.validate(host)
  with saved_state.Store = database.open() {
    cores.each(config.core_count(port), _ => {
      http.serve(
        host,
        port,
        http_config,
        sign_in,
        http.coded_errors,
        add_routes,
        store: database.upkeep(),
      )
    })
  }
}
