// The rules that every change to the stored data has to pass.
part of state

// What the rules know of a change. They can't see its request or its reply.
data Change { before: read State, after: read State, user: Str, time: Moment }

pub State is saved_state.Stored {
  keeps_members = true

  // This runs after every change, whichever route made it. If a rule is broken, nothing is saved.
  fn rules(before: State, after: State, edit tx: Tx) {
    // A new table won't compile until it's listed here.
    State { fonts: _, samples: _, spacings: _, roles: _, claims: _ } = after
    user = copy tx.user_id
    change = Change { before, after, user, time: tx.now }
    font_rules(change, edit tx)
    team_rules(change, edit tx)
    account_rules(change, edit tx)
    claim_rules(change, edit tx)

    // Keep a `proved require` in this function, or those of the calls above aren't passed on to the
    // routes, and can't be proved.
    kept_spacings = tx.keeps_rule(
      "reviews only change by a claimed approval or a redraw, and settings by the designer",
      change.has_fair_spacings(),
    )
    proved require kept_spacings
  }
}

fn font_rules(change: Change, edit tx: Tx) {
  Change { before, after, user, .. } = change
  State { fonts, samples, spacings, .. } = after

  by_designer = fonts.all_changes(before.fonts, (font, _, _) => before.may_design(font, user))
    and samples.all_changes(before.samples, (font, _, _) => before.may_design(font, user))
  kept_by_designer = tx.keeps_rule("only its designer sets up or removes a font", by_designer)
  proved require kept_by_designer

  // Otherwise reviews could be erased in two steps, by removing a spacing and adding another.
  is_whole = fonts.all_changes(before.fonts, (font, _, _) => after.has_all_or_none(font))
    and samples.all_changes(before.samples, (font, _, _) => after.has_all_or_none(font))
    and spacings.all_changes(before.spacings, (font, _, _) => after.has_all_or_none(font))
  kept_is_whole = tx.keeps_rule("a font's rows are added and removed together", is_whole)
  proved require kept_is_whole

  same_sample = samples.all_changes(before.samples, (_, was, now) => was is none or now is none)
  kept_same_sample = tx.keeps_rule("a font's sample is never edited", same_sample)
  proved require kept_same_sample
}

fn team_rules(change: Change, edit tx: Tx) {
  Change { before, after, user, .. } = change
  State { fonts, roles, .. } = after

  by_designer = roles.all_changes(before.roles, ((font, member), _, role) => {
    before.may_design(font, user) or (member == user and role is none)
  })

  kept_by_designer =
    tx.keeps_rule("only the designer changes the team, unless a member leaves", by_designer)
  proved require kept_by_designer

  has_room = roles.all_changes(before.roles, ((font, _), _, role) => {
    role is none or roles.count_under(font) <= max_team_size
  })

  kept_has_room = tx.keeps_rule("nobody joins a full team", has_room)
  proved require kept_has_room

  designer_stays = roles.all_changes(before.roles, ((font, _), was, now) => {
    if was == :designer {
      now == :designer or not fonts.has(font)
    } else {
      now != :designer or not before.fonts.has(font)
    }
  })

  kept_designer_stays = tx.keeps_rule("a font keeps its one designer", designer_stays)
  proved require kept_designer_stays

  team_goes = fonts.all_changes(before.fonts, (font, _, now) => {
    now is not none or roles.count_under(font) == 0
  })

  kept_team_goes = tx.keeps_rule("a font's team is removed with it", team_goes)
  proved require kept_team_goes
}

fn account_rules(change: Change, edit tx: Tx) {
  Change { before, after, user, .. } = change

  // This isn't proved of every route, since a proof can't tell that a caller's account exists.
  spares_teams = tx.members.get(user) is not none
    or after.fonts.all_changes(before.fonts, (font, _, now) => {
      now is not none or not before.has_teammates(font, user, tx.members)
    })

  tx.guard_rule(
    "deleting an account removes no font that has anyone else on its team",
    spares_teams,
  )
}

fn claim_rules(change: Change, edit tx: Tx) {
  Change { before, after, user, time } = change
  State { roles, claims, .. } = after

  own_claims = claims.all_changes(before.claims, ((font, member, _), _, held) => {
    held is none or (member == user and roles.has((font, user)))
  })

  kept_own_claims = tx.keeps_rule("only the team claims pairs, each for themselves", own_claims)
  proved require kept_own_claims

  ends_fairly = claims.all_changes(before.claims, (key, _, held) => {
    (font, holder, _) = key
    held is not none
      or holder == user
      or before.may_design(font, user)
      or (before.roles.has((font, user)) and not before.is_live(key, time))
  })

  kept_ends_fairly = tx.keeps_rule("only its holder or the designer ends a live claim", ends_fairly)
  proved require kept_ends_fairly

  none_left = roles.all_changes(before.roles, (key, _, role) => {
    role is not none or claims.count_under(key) == 0
  })

  kept_none_left = tx.keeps_rule("whoever leaves a team loses their claims", none_left)
  proved require kept_none_left
}

// The rules on reviews and settings share one pass, since each pass compares whole spacings.
fn Change.has_fair_spacings(self) -> Bool {
  @after.spacings.all_changes(@before.spacings, (font, old_row, new_row) => {
    if new_row is none { return true }
    reader = private_rows.read_as(font)
    now = new_row?.read(reader) else return false
    if old_row is none { return now.reviews.is_empty() }
    old_row?.read(reader) is some(was) and @fault_in_spacing(font, was, now) is none
  })
}

type Fault =
  | not_on_team
  | settings_by_reviewer
  | more_than_settings
  | letters_changed
  | review_lost
  | approval_unclaimed
  | reopened_by_reviewer
  | not_a_redraw
  | stale_claim_left

// What's wrong, if anything, with taking an existing font's spacing from `was` to `now`.
fn Change.fault_in_spacing(self, font: Str, was: Spacing, now: Spacing) -> Fault? {
  if not @before.roles.has((font, @user)) {
    :not_on_team
  } else if now.settings != was.settings {
    @fault_in_settings(font, was, now)
  } else {
    @fault_in_reviews(font, was, now)
  }
}

// New settings have to come alone. The letters and reviews are then just as they were, so
// `fault_in_reviews` would find nothing.
fn Change.fault_in_settings(self, font: Str, was: Spacing, now: Spacing) -> Fault? {
  if not @before.may_design(font, @user) { return :settings_by_reviewer }

  keeps_claims = @after.claims.all_changes(@before.claims, (key, _, _) => key.0 != font)
  if keeps_claims and history.keeps_all_but_settings(was, now) { none } else { :more_than_settings }
}

fn Change.fault_in_reviews(self, font: Str, was: Spacing, now: Spacing) -> Fault? {
  if not history.keeps_letters(was, now) { return :letters_changed }
  if not history.keeps_reviews(was, now) { return :review_lost }
  if not @approves_only_claimed(font, was, now) { return :approval_unclaimed }

  pair = try history.reopened_pair(was, now)
  if not @before.may_design(font, @user) { return :reopened_by_reviewer }

  // A rule can't see the request, but a redrawn letter is one of the two in any reopened pair.
  is_left = history.is_redraw(was, now, pair.left)
  is_right = history.is_redraw(was, now, pair.right)
  if is_left and not @after.has_claim_on(font, pair.left) { return none }
  if is_right and not @after.has_claim_on(font, pair.right) { return none }
  if is_left or is_right { :stale_claim_left } else { :not_a_redraw }
}

fn Change.approves_only_claimed(self, font: Str, was: Spacing, now: Spacing) -> Bool {
  now.reviews.all((pair, review) => {
    not review.is_approved
      or was.approved_value(pair) is not none
      or @before.holds(font, @user, pair, @time)
  })
}

// A font that doesn't exist yet may be set up by anyone who is signed in.
fn State.may_design(self, font: Str, member: Str) -> Bool {
  @roles.get((font, member)) == :designer or (not @fonts.has(font) and member != "")
}

fn State.has_all_or_none(self, font: Str) -> Bool {
  @samples.has(font) == @fonts.has(font) and @spacings.has(font) == @fonts.has(font)
}

fn State.is_live(self, key: ClaimKey, time: Moment) -> Bool {
  @claims.get(key)?.read(private_rows.read_as(key.0)) is some(held) and held.is_live(time)
}

fn State.holds(self, font: Str, member: Str, pair: Pair, time: Moment) -> Bool {
  claim every id: Text {
    if @claimed_pair((font, member, id)) == pair and @is_live((font, member, id), time) { result }
  }

  @claims.keys_in(:under((font, member)))
    .any(key => @claimed_pair(key) == pair and @is_live(key, time))
}

fn State.has_claim_on(self, font: Str, letter: Letter) -> Bool {
  claim result == any key: ClaimKey {
    key.0 == font and @claimed_pair(key) is some(pair) and pair.has(letter)
  }

  @claims.keys_in(:under(font)).any(key => @claimed_pair(key) is some(pair) and pair.has(letter))
}
