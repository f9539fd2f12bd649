// The stored data. state_rules.stet has the rules that every change to it has to pass.
part state_rules

import json { Json }
import server/members { Members }
import server/private_rows { Private }
import server/saved_state { Tx }
import server/store
import ./history
import ./letters { Letter, Pair }
import ./queue { Job }
import ./sample { Sample }
import ./spacing { Spacing, SplitAfter }

pub type FontName = Text where 1 <= it.char_count() <= 100

pub data Font { name: FontName, split_after: SplitAfter }

pub const max_team_size = 100

pub type Role = designer | reviewer
pub Role is Json

pub data RoleIndexes { member: store.Index<Text>, designer: store.Index<Text> }

pub RoleIndexes is store.Indexes<(Text, Text), Role> {
  fn add_keys(edit self, key: (Text, Text), role: Role) {
    (_, member) = key
    @member.add(member)
    if role is :designer { @designer.add(member) }
  }
}

// A reviewer's hold on a pair, which keeps it out of the queue.
pub data Claim { job: Job, expires: Moment }

pub fn Claim.is_live(self, now: Moment) -> Bool { now < @expires }

// The font, the reviewer and the claim's own id.
pub type ClaimKey = (Text, Text, Text)

pub data ClaimIndexes { pair: store.Index<(Text, Int, Int)> }

fn pair_key(font: Str, pair: Pair) -> (Text, Int, Int) {
  (font, Int(pair.left.char), Int(pair.right.char))
}

// The store refuses any change that would leave two claims on one pair.
pub ClaimIndexes is store.Indexes<ClaimKey, Private<Claim>> {
  fn add_keys(edit self, key: ClaimKey, stored: Private<Claim>) {
    @pair.add_unique(pair_key(key.0, stored.read_for_index(@pair).job.pair))
  }
}

// Every key begins with a font's id, which is also the owner of a private row.
pub type State {
  pub fonts: store.Table<Text, Private<Font>> = store.Table(),
  pub samples: store.Table<Text, Private<Sample>> = store.Table(),
  pub spacings: store.Table<Text, Private<Spacing>> = store.Table(),
  // By font and member.
  pub roles: store.Table<(Text, Text), Role, store.InMemory, RoleIndexes> = store.Table(),
  pub claims: store.Table<ClaimKey, Private<Claim>, store.InMemory, ClaimIndexes> = store.Table(),
}

pub State is store.Tables

pub const database = saved_state.Database<State>.new()

pub fn State.remove_font(edit self, font: Str) {
  // A new table won't compile until it's listed here.
  State { fonts: _, samples: _, spacings: _, roles: _, claims: _ } = self
  @fonts.remove(font)
  @samples.remove(font)
  @spacings.remove(font)
  _ = @roles.remove_range(:under(font))
  _ = @claims.remove_range(:under(font))
}

// Their reviews stay, and the pairs that they hold go back in the queue.
pub fn State.remove_reviewer(edit self, font: Str, member: Str) {
  @roles.remove((font, member))
  _ = @claims.remove_range(:under((font, member)))
}

// Whether anyone but this member is on the font's team. Someone whose account is deleted isn't,
// though their roles are only removed a moment later.
fn State.has_teammates(self, font: Str, member: Str, accounts: Members) -> Bool {
  claim result == any other: Text {
    other != member and @roles.row((font, other)) is not none and accounts.get(other) is not none
  }

  @roles.keys_in(:under(font)).any(((_, id)) => id != member and accounts.get(id) is not none)
}

pub fn State.designs_with_reviewers(self, member: Str, accounts: Members) -> Bool {
  @roles
    .all_with_key(it => it.designer, member)
    .keys()
    .any(((font, _)) => @has_teammates(font, member, accounts))
}

// The library calls this, as the member, once their account has been deleted. A designer who has
// reviewers can't leave, but an earlier build may have let them and stopped before it got this far.
pub fn State.remove_member(edit self, edit tx: Tx, _member_id: Str) {
  claim every font: Text {
    @spacings.row(font) is none or identical(@spacings.row(font), (old @spacings).row(font))
  }

  // Nobody else loses their place on a team, or the work that's been done on its font.
  claim every font: Text {
    every other: Text {
      if other != tx.user_id
          and tx.members.get(other) is not none
          and (old @roles).row((font, other)) is not none {
        @roles.row((font, other)) is not none
          and @has_all_rows(font) == (old self).has_all_rows(font)
      }
    }
  }

  for ((font, member), role) in @roles.all_with_key(it => it.member, tx.user_id).to_list() {
    match role {
      :designer => if not @has_teammates(font, member, tx.members) { @remove_font(font) }
      :reviewer => @remove_reviewer(font, member)
    }
  }
}

pub fn State.has_all_rows(self, font: Str) -> Bool {
  @fonts.has(font) and @samples.has(font) and @spacings.has(font)
}

pub fn State.claimed_pair(self, key: ClaimKey) -> Pair? {
  stored = try @claims.get(key)
  stored.read(private_rows.read_as(key.0))?.job.pair
}
