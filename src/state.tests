// These tests break each rule in `State.rules` on purpose, since the routes never do.
import ./font_settings { Settings }
import ./helpers { letter, pair, small_font }
import ./letters { Adjustment }
import ./spacing { NamedCell }

// Ann designs the font, and Bo reviews it. To, Td, Vo and VW are approved, YY has been reopened,
// Bo holds Te and Ann holds cc.
fn font_in_review() -> State {
  var state = State {}, spacing = small_font()
  for text in ["To", "Td", "Vo", "VW", "YY"] { spacing.approve(pair(text), -80) }
  spacing.redraw(letter('Y'))
  state.fonts.insert("f", Private("f", Font { name: "Grotesk", split_after: 3 }))
  state.samples.insert("f", Private("f", Sample("")))
  state.spacings.insert("f", Private("f", spacing))
  state.roles.insert(("f", "ann"), :designer)
  state.roles.insert(("f", "bo"), :reviewer)
  state.hold("bo", "Te")
  state.hold("ann", "cc")
  state
}

fn State.hold(edit self, member: Str, text: Str) {
  job = Job { pair: pair(text), frequency: 0, reason: :probe }
  @claims.insert(("f", member, text), Private("f", Claim { job, expires: Moment.epoch() + 1h }))
}

fn State.spacing(self) -> Spacing {
  stored = @spacings.get("f") else panic("no font")
  stored.read(private_rows.read_as("f")) else panic("wrong owner")
}

fn State.edit_spacing(edit self, change: fn(edit Spacing)) {
  var spacing = @spacing()
  change(edit spacing)
  @spacings.put("f", Private("f", spacing))
}

fn is_allowed(user_id: Str, elapsed: Duration, make_edit: fn(edit State)) -> Bool {
  before = font_in_review()
  var after = copy before, tx = saved_state.fake_tx(user_id, Moment.epoch() + elapsed)
  make_edit(edit after)
  saved_state.run_rules(before, after, edit tx)
  tx.broken_rule is none
}

// Returns who may make this edit. Cy isn't on the team.
fn allowed_for(make_edit: fn(edit State)) -> List<Text> { allowed_after(0s, make_edit) }

// The same, later on. The claims expire after an hour.
fn allowed_after(elapsed: Duration, make_edit: fn(edit State)) -> List<Text> {
  users: List<Text> = ["ann", "bo", "cy", ""]
  users.filter(user => is_allowed(user, elapsed, make_edit))
}

test "only the designer removes the font or changes its team, but a reviewer may leave" {
  expect allowed_for(state => state.remove_font("f")) == ["ann"]
  expect allowed_for(state => state.roles.put(("f", "cy"), :reviewer)) == ["ann"]
  expect allowed_for(state => state.remove_reviewer("f", "bo")) == ["ann", "bo"]
}

test "only the team claims pairs, each for themselves" {
  expect allowed_for(state => state.hold("bo", "Tc")) == ["bo"]
  expect allowed_for(state => state.hold("cy", "Tc")) == []
}

test "only its holder or the designer ends a claim, until it expires" {
  expect allowed_for(state => state.claims.remove(("f", "bo", "Te"))) == ["ann", "bo"]
  expect allowed_for(state => state.claims.remove(("f", "ann", "cc"))) == ["ann"]
  expect allowed_after(1h, state => state.claims.remove(("f", "ann", "cc"))) == ["ann", "bo"]
}

test "nobody keeps a claim once they've left the team" {
  expect allowed_for(state => state.roles.remove(("f", "bo"))) == []
}

test "only the team changes the spacing" {
  leavers = Set.of([letter('d')])
  expect allowed_for(state => state.edit_spacing(it => {
    _ = it.split(:left, it.left_groups[letter('d')], leavers)
  })) == ["ann", "bo"]
}

test "a pair is only approved by the reviewer who claimed it" {
  expect allowed_for(state => state.edit_spacing(it => it.approve(pair("Te"), 5))) == ["bo"]
  expect allowed_for(state => state.edit_spacing(it => it.approve(pair("Tc"), 5))) == []
}

test "an expired claim approves nothing" {
  expect allowed_after(59m, state => state.edit_spacing(it => it.approve(pair("Te"), 5))) == ["bo"]
  expect allowed_after(1h, state => state.edit_spacing(it => it.approve(pair("Te"), 5))) == []
}

test "a new font comes with no approvals" {
  expect allowed_for(state => {
    state.fonts.insert("new", Private("new", Font { name: "Copy", split_after: 3 }))
    state.samples.insert("new", Private("new", Sample("")))
    state.spacings.insert("new", Private("new", state.spacing()))
  }) == []
}

test "only the designer reopens a review, and nobody changes an approved value" {
  expect allowed_for(state => state.edit_spacing(it => it.redraw(letter('o')))) == ["ann"]
  expect allowed_for(state => state.spacings.put("f", Private("f", small_font()))) == []
}

fn State.redraw(edit self, redrawn: Str) {
  for char in redrawn.chars { @edit_spacing(it => it.redraw(letter(char))) }
}

fn named_values(font: Spacing) -> Map<NamedCell, Adjustment> {
  Map.of_pairs(font.values.map((cell, value) => {
    (
      NamedCell { left: font.names.name_of(cell.left), right: font.names.name_of(cell.right) },
      value,
    )
  }))
}

// Replaces the spacing with one that gives every pair the same value, but has only these reviews.
fn State.keep_reviews(edit self, pairs: Str) {
  @edit_spacing(it => {
    it = Spacing(it.named_groups(:left), it.named_groups(:right), named_values(it))
    for text in pairs.words() { it.approve(pair(text), -80) }
    it.redraw(letter('Y'))
  })
}

test "not even the designer erases a review, whether it's approved or reopened" {
  expect allowed_for(state => state.keep_reviews("YY VW Vo Td To")) == ["ann", "bo"]
  expect allowed_for(state => state.keep_reviews("To Td Vo YY")) == []
  expect allowed_for(state => state.keep_reviews("To Td Vo VW")) == []
}

test "a reopened review keeps its value" {
  expect allowed_for(state => {
    state.edit_spacing(it => it.approve(pair("YY"), 5))
    state.redraw("Y")
  }) == []
}

test "a redraw reopens no other letter's reviews" {
  expect allowed_for(state => state.redraw("W")) == ["ann"]
  expect allowed_for(state => state.redraw("oW")) == []
}

test "a redraw misses none of its letter's reviews" {
  // To is reopened alone, though Td has its left letter and Vo its right.
  expect allowed_for(state => {
    state.redraw("o")
    state.edit_spacing(it => it.approve(pair("Vo"), -80))
  }) == []
}

test "a redraw ends the claims on its letter" {
  expect allowed_for(state => state.redraw("T")) == []
  expect allowed_for(state => {
    state.redraw("T")
    state.claims.remove(("f", "bo", "Te"))
  }) == ["ann"]
}

test "a review or a split by the designer reopens nothing" {
  expect allowed_for(state => state.edit_spacing(it => it.approve(pair("cc"), 0))) == ["ann"]
  expect allowed_for(state => {
    state.edit_spacing(it => it.approve(pair("cc"), 0))
    state.redraw("W")
  }) == []

  expect allowed_for(state => {
    state.edit_spacing(it => {
      _ = it.split(:left, it.left_groups[letter('d')], Set.of([letter('d')]))
    })

    state.redraw("W")
  }) == []
}

test "a font keeps its letters" {
  expect allowed_for(state => {
    state.edit_spacing(it => {
      groups = it.named_groups(:left).filter((kept, _) => kept != letter('e'))
      it = Spacing(groups, groups, named_values(it))
    })

    state.keep_reviews("To Td Vo VW YY")
  }) == []
}

test "a font's rows go together, and stay its own" {
  expect allowed_for(state => state.fonts.remove("f")) == []
  expect allowed_for(state => state.samples.remove("f")) == []
  expect allowed_for(state => state.spacings.remove("f")) == []
  expect allowed_for(state => state.spacings.put("f", Private("other", small_font()))) == []
}

test "a font keeps its designer and its sample" {
  expect allowed_for(state => state.remove_reviewer("f", "ann")) == []
  expect allowed_for(state => state.roles.put(("f", "ann"), :reviewer)) == []
  expect allowed_for(state => state.samples.put("f", Private("f", Sample("To")))) == []
}

test "a font never has a second designer" {
  expect allowed_for(state => state.roles.put(("f", "bo"), :designer)) == []
}

test "a team doesn't outlast its font" {
  expect allowed_for(state => {
    state.remove_font("f")
    state.roles.put(("f", "bo"), :reviewer)
  }) == []
}

// Returns the state and a change for Ann, once her account and Bo's are deleted. Cy still has hers.
fn after_ann_left(is_cy_on_team: Bool) -> (State, Tx) {
  var state = font_in_review(), tx = saved_state.fake_tx("ann", Moment.epoch())
  cy = members.add_account(edit tx, "cy", members.no_password(), database)
  if is_cy_on_team { state.roles.insert(("f", cy.id), :reviewer) }
  (state, tx)
}

test "a font may only go with its designer's account if nobody else is on its team" {
  is_cy_on_team = each(false, true)
  var (before, tx) = after_ann_left(is_cy_on_team)
  var after = copy before
  after.remove_font("f")
  saved_state.run_rules(before, after, edit tx)
  expect (tx.broken_rule is not none) == is_cy_on_team
}

test "a team keeps its font if an earlier build let the designer leave" {
  is_cy_on_team = each(false, true)
  var (state, tx) = after_ann_left(is_cy_on_team)
  state.remove_member(edit tx, "ann")
  expect state.has_all_rows("f") == is_cy_on_team
}

fn State.grow_team(edit self, size: Int) {
  for i in @roles.size()..size { @roles.insert(("f", "reviewer{i}"), :reviewer) }
}

test "a team has at most 100 people" {
  expect allowed_for(state => state.grow_team(100)) == ["ann"]
  expect allowed_for(state => state.grow_team(101)) == []
}

test "any member sets up a new font, and only its designer edits one" {
  renamed = Font { name: "Antiqua", split_after: 3 }
  expect allowed_for(state => state.fonts.put("f", Private("f", renamed))) == ["ann"]
  expect allowed_for(state => {
    state.fonts.insert("new", Private("new", renamed))
    state.samples.insert("new", Private("new", Sample("")))
    state.spacings.insert("new", Private("new", small_font()))
  }) == ["ann", "bo", "cy"]
}

fn State.change_settings(edit self, settings: Settings) {
  @edit_spacing(it => it.change_settings(settings))
}

test "only the designer changes the settings" {
  settings = each(Settings { tolerance: 4 }, Settings { probe_threshold: 10 })
  expect allowed_for(state => state.change_settings(settings)) == ["ann"]
}

type OtherEdit = approval | redraw | split | new_claim | ended_claim

test "a change of settings changes no value, group, review or claim" {
  other = each(OtherEdit.all)
  expect allowed_for(state => {
    state.change_settings(Settings { tolerance: 4 })
    match other {
      :approval => state.edit_spacing(it => it.approve(pair("cc"), 0))
      :redraw => state.redraw("W")
      :split => state.edit_spacing(it => {
        _ = it.split(:left, it.left_groups[letter('d')], Set.of([letter('d')]))
      })
      :new_claim => state.hold("ann", "Tc")
      :ended_claim => state.claims.remove(("f", "bo", "Te"))
    }
  }) == []
}

fn fault_for(member: Str, make_edit: fn(edit State)) -> Fault? {
  before = font_in_review()
  var after = copy before
  make_edit(edit after)
  change = Change { before, after, user: member, time: Moment.epoch() }
  change.fault_in_spacing("f", before.spacing(), after.spacing())
}

test "each fault is found by its own check, and not only by a later one" {
  expect fault_for("cy", _ => {}) == :not_on_team
  expect fault_for("bo", state => state.redraw("W")) == :reopened_by_reviewer
  expect fault_for("ann", state => state.redraw("oW")) == :not_a_redraw
  expect fault_for("ann", state => state.redraw("T")) == :stale_claim_left
  expect fault_for("ann", state => state.keep_reviews("To Td Vo YY")) == :review_lost
  expect fault_for("ann", state => {
    state.redraw("W")
    state.edit_spacing(it => it.approve(pair("VW"), 5))
  }) == :review_lost
}
