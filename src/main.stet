// A service that hands letter pairs to type reviewers, and builds a spacing table from their
// answers.
//
// What must never happen, and what stops it. The numbers are those of the rules in NOTES.md.
// 1. A pair has no value, or two. See the claims on `Spacing`, `value_of` and `first_spacing`.
// 2. An approved value changes, by a follow-up or anything else. See the claims on `apply_review`,
//    and `State.rules`.
// 3. The exported table gives a pair another value. See the claims on `compact`.
// 4. A redraw misses a review or reopens another letter's, or a judgment of the old drawing is
//    accepted. See the claims on `record_redraw`, which ends the letter's claims in the same
//    change, and `State.rules`, which refuses an approval that has no live claim.
// 5. The queue skips a pair that needs a reviewer, or two reviewers hold one pair. See the claims
//    on `queue.open_jobs`, and the unique index of the claims table.
// 6. Someone outside a font's team reads or changes it. See access.stet and `State.rules`.
// 7. A review is lost. The store saves it before the reply, and `State.rules` lets none be erased.
// 8. A review disturbs an unrelated pair. See the claims on `apply_review`.
// 9. A pair is called inferred while nothing fits its cell, or one of its letters is in doubt, as
//    when a letter with a misfit only fits beside another that has one. See the claims on
//    `coverage.status_of` and `coverage.measure`.
// 10. The queue ends while a pair is neither approved nor inferred, or before a letter has been
//     tried in a cell where the sample has it, or in one that has a misfit. See the claims on
//     `queue.open_jobs`.
// 11. A reviewer changes the settings, or changing them alters a value, a group, a review or a
//     claim. See `State.rules`.
// 12. A pick changes a value, a group or a status, or takes a pair that's approved or held. See the
//     claims on `accept_pick`.
// 13. Deleting an account deletes a font that has anyone else on its team. See
//     `access.permit_leaving`, the claims on `State.remove_member`, and `State.rules`.
//
// So that no font grows too large to review, what's kept for each cell or pair has a fixed size.
// spacing.tests, queue.tests and doubt.tests check that.

import cores
import settings
import system
import server/auth
import server/config
import server/http
import server/members
import server/private_rows
import server/saved_state
import ./access
import ./accounts
import ./claims
import ./fonts
import ./reports
import ./reviews
import ./spacing
import ./state { database }
import ./team

// A font's rows can only be read for someone on its team, or to check a change against the rules.
claim never uses private_rows.read_as except [access.admit, state.State.rules]

// The rules can tell that a change is one letter's redraw, but not that anyone asked for it.
claim never uses spacing.Spacing.redraw except [reviews.redraw]

fn add_routes(edit router: http.Router<Text>) {
  accounts.add_routes(edit router)
  fonts.add_routes(edit router)
  team.add_routes(edit router)
  claims.add_routes(edit router)
  reviews.add_routes(edit router)
  reports.add_routes(edit router)
  router.health("/healthz", () => true)
}

fn sign_in(request: http.SignInRequest) -> auth.SignIn<Text> {
  members.identify_caller(request, database.members())
}

// HOSTS lists the names that the server answers to, and DATA is the folder for its data.
fn main() {
  system.private_file_modes()  // so that this machine's other users can't read what it saves
  host = settings.host("HOST") else "127.0.0.1"
  port = settings.port("PORT") else 8080

  http_config = http.Config { max_body: 65_536, logged_params: ["font"] }

  // Check the settings first, since opening the data may upgrade it, and that can't be undone.
  http_config.validate(host)
  with saved_state.Store = database.open() {
    cores.each(config.core_count(port), _ => {
      http.serve(
        host,
        port,
        http_config,
        sign_in,
        http.coded_errors,
        add_routes,
        store: database.upkeep(),
      )
    })
  }
}
