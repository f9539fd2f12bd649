// The routes by which reviewers take pairs from the queue or pick their own, and give them back.
import error
import json { Json }
import server/http { Created, Reply, Request, Response, SignedIn }
import server/private_rows { Private }
import server/verbs { Verbs }
import ./access { Viewer }
import ./letters { Adjustment, Letter, Pair }
import ./queue { Job, Reason }
import ./sample { Sample }
import ./spacing { Spacing }
import ./state { Claim, ClaimKey, database, State }

const claim_lifetime = 2h
const max_claims_per_reviewer = 50

pub fn add_routes(edit router: http.Router<Text>) {
  router.read("GET /fonts/:font/queue", show_queue)
  router.read("GET /fonts/:font/claims", list)
  router.write("POST /fonts/:font/claims", claim_next)
  router.write("POST /fonts/:font/picks", pick)
  router.write("DELETE /fonts/:font/claims/:id", release)
}

// `value` is the pair's adjustment now, for the reviewer to start from.
data JobView is Json {
  left: Letter,
  right: Letter,
  value: Adjustment,
  frequency: Int,
  reason: Reason,
}

fn JobView.new(job: Job, spacing: Spacing) -> JobView {
  Job { pair, frequency, reason } = job
  JobView { left: pair.left, right: pair.right, value: spacing.value_of(pair), frequency, reason }
}

data ClaimView is Json { id: Text, expires: Moment, job: JobView }

fn ClaimView.new(id: Str, held: Claim, spacing: Spacing) -> ClaimView {
  ClaimView { id, expires: held.expires, job: JobView(held.job, spacing) }
}

fn open_jobs(
  state: State,
  viewer: Viewer,
  spacing: Spacing,
  now: Moment,
  limit: Size,
) -> List<Job> {
  queue.open_jobs(spacing, viewer.sample(state), viewer.held_pairs(state, now), limit)
}

type QueueLength = Int where 1 <= it <= 1_000
data QueueWanted is http.Query { limit: QueueLength = 50 }
data QueueView is Json { jobs: List<JobView> }

fn show_queue(
  caller: SignedIn<Text>,
  request: Request,
  font: Str,
  wanted: QueueWanted,
) -> QueueView {
  now = Clock.now()
  database.read(request, state => {
    viewer = access.team_member(state, caller, font)
    spacing = viewer.spacing(state)
    jobs = open_jobs(state, viewer, spacing, now, wanted.limit)
    QueueView { jobs: jobs.map(job => JobView(job, spacing)) }
  })
}

data ClaimList is Json { claims: List<ClaimView> }

fn list(caller: SignedIn<Text>, request: Request, font: Str) -> ClaimList {
  now = Clock.now()
  database.read(request, state => {
    viewer = access.team_member(state, caller, font)
    spacing = viewer.spacing(state)
    keys = state.claims.all().under((font, caller.id)).keys()
    claims =
      keys.filter_map(((_, _, id)) => ClaimView(id, try viewer.own_claim(state, id, now), spacing))
    ClaimList { claims }
  })
}

fn claim_next(caller: SignedIn<Text>, request: Request, font: Str) -> Response {
  database.write(request, caller, (state, tx) => {
    viewer = access.writer(state, tx, font)
    make_room(edit state, viewer, tx.now)
    spacing = viewer.spacing(state)
    [job] = open_jobs(state, viewer, spacing, tx.now, limit: 1) else return http.empty(204)

    id = tx.new_id()
    held = start_claim(edit state, viewer, id, job, tx.now)
    Created(ClaimView(id, held, spacing)).respond()
  })
}

data NewPick is Json { left: Letter, right: Letter }

fn pick(caller: SignedIn<Text>, request: Request, font: Str, new: NewPick) -> Response {
  pair = Pair { left: new.left, right: new.right }
  database.write(request, caller, (state, tx) => {
    viewer = access.writer(state, tx, font)
    Created(accept_pick(edit state, viewer, tx.new_id(), pair, tx.now)).respond()
  })
}

fn accept_pick(edit state: State, viewer: Viewer, id: Str, pair: Pair, now: Moment) -> ClaimView {
  // Values, groups and statuses all come from tables that this leaves alone.
  claim identical(state, State { ..old state, claims: state.claims })

  // A pick never puts an approval at risk, or takes a pair from whoever is working on it.
  claim if succeeds { viewer.spacing(state).approved_value(pair) is none }
  claim every key: ClaimKey {
    every held: Pair {
      if key.0 == viewer.font_id() and viewer.is_hold(old state, key, held, now) {
        identical(state.claims.row(key), (old state).claims.row(key)) and (fails or held != pair)
      }
    }
  }

  claim if succeeds {
    state.claimed_pair((viewer.font_id(), viewer.member, id)) == pair
      and result.job.reason == :picked
  }

  spacing = viewer.spacing(state)
  job = picked_job(spacing, viewer.sample(state), viewer.held_pairs(state, now), pair)
  make_room(edit state, viewer, now)
  ClaimView(id, start_claim(edit state, viewer, id, job, now), spacing)
}

// Unlike the queue, a reviewer may name a pair that's approved, or that someone holds.
fn picked_job(spacing: Spacing, sample: Sample, held: Set<Pair>, pair: Pair) -> Job {
  claim succeeds
    == (spacing.has_pair(pair) and spacing.approved_value(pair) is none and not held.has(pair))

  if spacing.cell_of(pair) is none { fail error.not_found("the font has no such letter") }
  if spacing.approved_value(pair) is not none {
    fail error.conflict("that pair is already approved", code: "already_approved")
  }

  if held.has(pair) {
    fail error.conflict("that pair is already claimed", code: "already_claimed")
  }

  Job { pair, frequency: sample.frequency(pair), reason: :picked }
}

// Removes the font's expired claims, which would block new ones on their pairs. Fails if the viewer
// still has no room for another.
fn make_room(edit state: State, viewer: Viewer, now: Moment) {
  viewer.end_claims(edit state, held => not held.is_live(now))
  if state.claims.count_under((viewer.font_id(), viewer.member)) >= max_claims_per_reviewer {
    fail error.conflict("you already hold {max_claims_per_reviewer} pairs", code: "too_many_claims")
  }
}

fn start_claim(edit state: State, viewer: Viewer, id: Str, job: Job, now: Moment) -> Claim {
  font = viewer.font_id()
  held = Claim { job, expires: now + claim_lifetime }
  state.claims.insert((font, viewer.member, id), Private(font, held))
  held
}

fn release(caller: SignedIn<Text>, request: Request, font: Str, id: Str) -> Response {
  database.write(request, caller, (state, tx) => {
    _ = access.writer(state, tx, font).give_up_claim(edit state, id, tx.now)
    http.empty(204)
  })
}
