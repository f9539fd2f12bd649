// The stored data, and the rules that every change to it has to pass.
import json { Json }
import server/members { Members }
import server/private_rows { Private }
import server/saved_state { Tx }
import server/store
import ./history
import ./letters { Letter, Pair }
import ./queue { Job }
import ./sample { Sample }
import ./spacing { Spacing }
import ./splitting { SplitAfter }

pub type FontName = Text where 1 <= it.char_count() <= 100

pub data Font { name: FontName, split_after: SplitAfter }

pub const max_team_size = 100

pub type Role = designer | reviewer
pub Role is Json

pub data RoleIndexes { member: store.Index<Text>, designer: store.Index<Text> }

pub RoleIndexes is store.Indexes<(Text, Text), Role> {
  fn add_keys(edit self, key: (Text, Text), role: Role) {
    (_, member) = key
    @member.add(member)
    if role is :designer { @designer.add(member) }
  }
}

// A reviewer's hold on a pair, which keeps it out of the queue.
pub data Claim { job: Job, expires: Moment }

pub fn Claim.is_live(self, now: Moment) -> Bool { now < @expires }

// The font, the reviewer and the claim's own id.
pub type ClaimKey = (Text, Text, Text)

pub data ClaimIndexes { pair: store.Index<(Text, Int, Int)> }

fn pair_key(font: Str, pair: Pair) -> (Text, Int, Int) {
  (font, Int(pair.left.char), Int(pair.right.char))
}

// The store refuses any change that would leave two claims on one pair.
pub ClaimIndexes is store.Indexes<ClaimKey, Private<Claim>> {
  fn add_keys(edit self, key: ClaimKey, stored: Private<Claim>) {
    @pair.add_unique(pair_key(key.0, stored.read_for_index(@pair).job.pair))
  }
}

// Every key begins with a font's id, which is also the owner of a private row.
pub type State {
  pub fonts: store.Table<Text, Private<Font>> = store.Table(),
  pub samples: store.Table<Text, Private<Sample>> = store.Table(),
  pub spacings: store.Table<Text, Private<Spacing>> = store.Table(),
  // By font and member.
  pub roles: store.Table<(Text, Text), Role, store.InMemory, RoleIndexes> = store.Table(),
  pub claims: store.Table<ClaimKey, Private<Claim>, store.InMemory, ClaimIndexes> = store.Table(),
}

pub State is store.Tables

pub const database = saved_state.Database<State>.new()

pub fn State.remove_font(edit self, font: Str) {
  // A new table won't compile until it's listed here.
  State { fonts: _, samples: _, spacings: _, roles: _, claims: _ } = self
  @fonts.remove(font)
  @samples.remove(font)
  @spacings.remove(font)
  _ = @roles.remove_range(:under(font))
  _ = @claims.remove_range(:under(font))
}

// Their reviews stay, and the pairs that they hold go back in the queue.
pub fn State.remove_reviewer(edit self, font: Str, member: Str) {
  @roles.remove((font, member))
  _ = @claims.remove_range(:under((font, member)))
}

// Whether anyone but this member is on the font's team. Someone whose account is deleted isn't,
// though their roles are only removed a moment later.
fn State.has_teammates(self, font: Str, member: Str, accounts: Members) -> Bool {
  claim result == any other: Text {
    other != member and @roles.row((font, other)) is not none and accounts.get(other) is not none
  }

  @roles.keys_in(:under(font)).any(((_, id)) => id != member and accounts.get(id) is not none)
}

pub fn State.designs_with_reviewers(self, member: Str, accounts: Members) -> Bool {
  @roles
    .all_with_key(it => it.designer, member)
    .keys()
    .any(((font, _)) => @has_teammates(font, member, accounts))
}

// The library calls this, as the member, once their account has been deleted. A designer who has
// reviewers can't leave, but an earlier build may have let them and stopped before it got this far.
pub fn State.remove_member(edit self, edit tx: Tx, _member_id: Str) {
  claim every font: Text {
    @spacings.row(font) is none or identical(@spacings.row(font), (old @spacings).row(font))
  }

  // Nobody else loses their place on a team, or the work that's been done on its font.
  claim every font: Text {
    every other: Text {
      if other != tx.user_id
          and tx.members.get(other) is not none
          and (old @roles).row((font, other)) is not none {
        @roles.row((font, other)) is not none
          and @has_all_rows(font) == (old self).has_all_rows(font)
      }
    }
  }

  for ((font, member), role) in @roles.all_with_key(it => it.member, tx.user_id).to_list() {
    match role {
      :designer => if not @has_teammates(font, member, tx.members) { @remove_font(font) }
      :reviewer => @remove_reviewer(font, member)
    }
  }
}

// A font that doesn't exist yet may be set up by anyone who is signed in.
fn State.may_design(self, font: Str, member: Str) -> Bool {
  @roles.get((font, member)) == :designer or (not @fonts.has(font) and member != "")
}

pub fn State.has_all_rows(self, font: Str) -> Bool {
  @fonts.has(font) and @samples.has(font) and @spacings.has(font)
}

fn State.has_all_or_none(self, font: Str) -> Bool {
  @samples.has(font) == @fonts.has(font) and @spacings.has(font) == @fonts.has(font)
}

pub fn State.claimed_pair(self, key: ClaimKey) -> Pair? {
  stored = try @claims.get(key)
  stored.read(private_rows.read_as(key.0))?.job.pair
}

fn State.is_live(self, key: ClaimKey, time: Moment) -> Bool {
  @claims.get(key)?.read(private_rows.read_as(key.0)) is some(held) and held.is_live(time)
}

fn State.holds(self, font: Str, member: Str, pair: Pair, time: Moment) -> Bool {
  claim every id: Text {
    if @claimed_pair((font, member, id)) == pair and @is_live((font, member, id), time) { result }
  }

  @claims.keys_in(:under((font, member)))
    .any(key => @claimed_pair(key) == pair and @is_live(key, time))
}

fn State.has_claim_on(self, font: Str, letter: Letter) -> Bool {
  claim result == any key: ClaimKey {
    key.0 == font and @claimed_pair(key) is some(pair) and pair.has(letter)
  }

  @claims.keys_in(:under(font)).any(key => @claimed_pair(key) is some(pair) and pair.has(letter))
}

fn approves_only_claimed(
  before: State,
  font: Str,
  member: Str,
  time: Moment,
  was: Spacing,
  now: Spacing,
) -> Bool {
  now.reviews.all((pair, review) => {
    not review.is_approved
      or was.approved_value(pair) is not none
      or before.holds(font, member, pair, time)
  })
}

type Fault =
  | not_on_team
  | settings_by_reviewer
  | more_than_settings
  | letters_changed
  | review_lost
  | approval_unclaimed
  | reopened_by_reviewer
  | not_a_redraw
  | stale_claim_left

// What's wrong, if anything, with this member's change to an existing font's spacing.
fn fault_in_edit(
  before: State,
  after: State,
  font: Str,
  member: Str,
  time: Moment,
  was: Spacing,
  now: Spacing,
) -> Fault? {
  if not before.roles.has((font, member)) { return :not_on_team }
  if now.settings != was.settings {
    if not before.may_design(font, member) { return :settings_by_reviewer }
    keeps_claims = after.claims.all_changes(before.claims, (key, _, _) => key.0 != font)
    return if keeps_claims and history.keeps_all_but_settings(was, now) {
      none
    } else {
      :more_than_settings
    }
  }

  if not history.keeps_letters(was, now) { return :letters_changed }
  if not history.keeps_reviews(was, now) { return :review_lost }
  if not approves_only_claimed(before, font, member, time, was, now) { return :approval_unclaimed }

  pair = try history.reopened_pair(was, now)
  if not before.may_design(font, member) { return :reopened_by_reviewer }

  // A rule can't see the request, but a redrawn letter is one of the two in any reopened pair.
  is_left = history.is_redraw(was, now, pair.left)
  is_right = history.is_redraw(was, now, pair.right)
  if is_left and not after.has_claim_on(font, pair.left) { return none }
  if is_right and not after.has_claim_on(font, pair.right) { return none }
  if is_left or is_right { :stale_claim_left } else { :not_a_redraw }
}

pub State is saved_state.Stored {
  keeps_members = true

  // This runs after every change, whichever route made it. If a rule is broken, nothing is saved.
  fn rules(before: State, after: State, edit tx: Tx) {
    // A new table won't compile until it's listed here.
    State { fonts, samples, spacings, roles, claims } = after
    user = copy tx.user_id
    time = tx.now

    by_designer = fonts.all_changes(before.fonts, (font, _, _) => before.may_design(font, user))
      and samples.all_changes(before.samples, (font, _, _) => before.may_design(font, user))
    kept_by_designer = tx.keeps_rule("only its designer sets up or removes a font", by_designer)
    proved require kept_by_designer

    // Otherwise reviews could be erased in two steps, by removing a spacing and adding another.
    is_whole = fonts.all_changes(before.fonts, (font, _, _) => after.has_all_or_none(font))
      and samples.all_changes(before.samples, (font, _, _) => after.has_all_or_none(font))
      and spacings.all_changes(before.spacings, (font, _, _) => after.has_all_or_none(font))
    kept_is_whole = tx.keeps_rule("a font's rows are added and removed together", is_whole)
    proved require kept_is_whole

    team_by_designer = roles.all_changes(before.roles, ((font, member), _, role) => {
      before.may_design(font, user) or (member == user and role is none)
    })

    kept_team_by_designer =
      tx.keeps_rule("only the designer changes the team, unless a member leaves", team_by_designer)
    proved require kept_team_by_designer

    has_room = roles.all_changes(before.roles, ((font, _), _, role) => {
      role is none or roles.count_under(font) <= max_team_size
    })

    kept_has_room = tx.keeps_rule("nobody joins a full team", has_room)
    proved require kept_has_room

    designer_stays = roles.all_changes(before.roles, ((font, _), was, now) => {
      if was == :designer {
        now == :designer or not fonts.has(font)
      } else {
        now != :designer or not before.fonts.has(font)
      }
    })

    kept_designer_stays = tx.keeps_rule("a font keeps its one designer", designer_stays)
    proved require kept_designer_stays

    team_goes = fonts.all_changes(
      before.fonts,
      (font, _, now) => now is not none or roles.count_under(font) == 0,
    )
    kept_team_goes = tx.keeps_rule("a font's team is removed with it", team_goes)
    proved require kept_team_goes

    // This isn't proved of every route, since a proof can't tell that a caller's account exists.
    spares_teams = tx.members.get(user) is not none
      or fonts.all_changes(before.fonts, (font, _, now) => {
        now is not none or not before.has_teammates(font, user, tx.members)
      })

    tx.guard_rule(
      "deleting an account removes no font that has anyone else on its team",
      spares_teams,
    )

    same_sample = samples.all_changes(before.samples, (_, was, now) => was is none or now is none)
    kept_same_sample = tx.keeps_rule("a font's sample is never edited", same_sample)
    proved require kept_same_sample

    own_claims = claims.all_changes(before.claims, ((font, member, _), _, held) => {
      held is none or (member == user and roles.has((font, user)))
    })

    kept_own_claims = tx.keeps_rule("only the team claims pairs, each for themselves", own_claims)
    proved require kept_own_claims

    ends_fairly = claims.all_changes(before.claims, (key, _, held) => {
      (font, holder, _) = key
      held is not none
        or holder == user
        or before.may_design(font, user)
        or (before.roles.has((font, user)) and not before.is_live(key, time))
    })

    kept_ends_fairly =
      tx.keeps_rule("only its holder or the designer ends a live claim", ends_fairly)
    proved require kept_ends_fairly

    none_left = roles.all_changes(before.roles, (key, _, role) => {
      role is not none or claims.count_under(key) == 0
    })

    kept_none_left = tx.keeps_rule("whoever leaves a team loses their claims", none_left)
    proved require kept_none_left

    // The rules on reviews and settings share one pass, since each pass compares whole spacings.
    is_fair = spacings.all_changes(before.spacings, (font, old_row, new_row) => {
      if new_row is none { return true }
      reader = private_rows.read_as(font)
      now = new_row?.read(reader) else return false
      if old_row is none { return now.reviews.is_empty() }
      old_row?.read(reader) is some(was)
        and fault_in_edit(before, after, font, user, time, was, now) is none
    })

    kept_is_fair = tx.keeps_rule(
      "reviews only change by a claimed approval or a redraw, and settings by the designer",
      is_fair,
    )
    proved require kept_is_fair
  }
}
