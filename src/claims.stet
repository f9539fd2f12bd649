// The routes by which reviewers take pairs from the queue, and give them back.
import error
import json { Json }
import server/http { Created, Reply, Request, Response, SignedIn }
import server/private_rows { Private }
import server/verbs { Verbs }
import ./access { Viewer }
import ./letters { Adjustment, Letter }
import ./queue { Job, Reason }
import ./spacing { Spacing }
import ./state { Claim, database, State }

const claim_lifetime = 2h
const max_claims_per_reviewer = 50

pub fn add_routes(edit router: http.Router<Text>) {
  router.read("GET /fonts/:font/queue", show_queue)
  router.read("GET /fonts/:font/claims", list)
  router.write("POST /fonts/:font/claims", claim_next)
  router.write("DELETE /fonts/:font/claims/:id", release)
}

// `value` is the pair's adjustment now, for the reviewer to start from.
data JobView is Json {
  left: Letter,
  right: Letter,
  value: Adjustment,
  frequency: Int,
  reason: Reason,
}

fn JobView.new(job: Job, spacing: Spacing) -> JobView {
  Job { pair, frequency, reason } = job
  JobView { left: pair.left, right: pair.right, value: spacing.value_of(pair), frequency, reason }
}

data ClaimView is Json { id: Text, expires: Moment, job: JobView }

fn ClaimView.new(id: Str, held: Claim, spacing: Spacing) -> ClaimView {
  ClaimView { id, expires: held.expires, job: JobView(held.job, spacing) }
}

fn open_jobs(
  state: State,
  viewer: Viewer,
  spacing: Spacing,
  now: Moment,
  limit: Size,
) -> List<Job> {
  queue.open_jobs(spacing, viewer.sample(state), viewer.held_pairs(state, now), limit)
}

type QueueLength = Int where 1 <= it <= 1_000
data QueueWanted is http.Query { limit: QueueLength = 50 }
data QueueView is Json { jobs: List<JobView> }

fn show_queue(
  caller: SignedIn<Text>,
  request: Request,
  font: Str,
  wanted: QueueWanted,
) -> QueueView {
  now = Clock.now()
  database.read(request, state => {
    viewer = access.team_member(state, caller, font)
    spacing = viewer.spacing(state)
    jobs = open_jobs(state, viewer, spacing, now, wanted.limit)
    QueueView { jobs: jobs.map(job => JobView(job, spacing)) }
  })
}

data ClaimList is Json { claims: List<ClaimView> }

fn list(caller: SignedIn<Text>, request: Request, font: Str) -> ClaimList {
  now = Clock.now()
  database.read(request, state => {
    viewer = access.team_member(state, caller, font)
    spacing = viewer.spacing(state)
    keys = state.claims.all().under((font, caller.id)).keys()
    claims =
      keys.filter_map(((_, _, id)) => ClaimView(id, try viewer.own_claim(state, id, now), spacing))
    ClaimList { claims }
  })
}

fn claim_next(caller: SignedIn<Text>, request: Request, font: Str) -> Response {
  database.write(request, caller, (state, tx) => {
    viewer = access.writer(state, tx, font)
    viewer.end_claims(edit state, held => not held.is_live(tx.now))
    if state.claims.count_under((font, tx.user_id)) >= max_claims_per_reviewer {
      fail error.conflict(
        "you already hold {max_claims_per_reviewer} pairs",
        code: "too_many_claims",
      )
    }

    spacing = viewer.spacing(state)
    [job] = open_jobs(state, viewer, spacing, tx.now, limit: 1) else return http.empty(204)

    id = tx.new_id()
    held = Claim { job, expires: tx.now + claim_lifetime }
    state.claims.insert((font, tx.user_id, id), Private(font, held))
    Created(ClaimView(id, held, spacing)).respond()
  })
}

fn release(caller: SignedIn<Text>, request: Request, font: Str, id: Str) -> Response {
  database.write(request, caller, (state, tx) => {
    _ = access.writer(state, tx, font).give_up_claim(edit state, id, tx.now)
    http.empty(204)
  })
}
