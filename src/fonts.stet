// The routes for a font as a whole.
import error
import json { Json }
import server/http { Created, Reply, Request, Response, SignedIn }
import server/private_rows { Private }
import server/verbs { Verbs }
import ./access { Viewer }
import ./design { Group, StartingValue }
import ./font_settings { ProbeThreshold, Settings, Tolerance }
import ./sample { Sample }
import ./spacing { NamedGroups, Spacing, SplitAfter }
import ./state { database, Font, FontName, Role, State }

const max_fonts_per_designer = 100

pub fn add_routes(edit router: http.Router<Text>) {
  router.with(http.Options { max_body: 2_000_000 }, group => group.write("POST /fonts", create))
  router.read("GET /fonts", list)
  router.read("GET /fonts/:font", show)
  router.write("DELETE /fonts/:font", delete)
  router.write("POST /fonts/:font/settings", change_settings)
}

data NewFont is Json {
  name: FontName,
  groups: List<Group>,
  values: List<StartingValue> = [],
  sample: Text,
  split_after: SplitAfter = 3,
  tolerance: Tolerance = 0,
  probe_threshold: ProbeThreshold = 0,
}

fn NewFont.first_spacing(self, sample: Sample) -> Spacing {
  claim if succeeds { result.reviews.is_empty() }

  var spacing = design.first_spacing(@groups, @values, sample)
  spacing.change_settings(Settings { tolerance: @tolerance, probe_threshold: @probe_threshold })
  spacing
}

data FontSummary is Json { id: Text, name: Text, role: Role }

fn summary(state: State, viewer: Viewer) -> FontSummary {
  FontSummary { id: viewer.font_id(), name: viewer.font(state).name, role: viewer.role }
}

fn create(caller: SignedIn<Text>, request: Request, new: NewFont) -> Response {
  sample = request.compute(() => Sample(new.sample))
  spacing = new.first_spacing(sample)
  database.write(request, caller, (state, tx) => {
    access.permit_creation(tx)
    if state.roles.count_by(it => it.designer, tx.user_id) >= max_fonts_per_designer {
      fail error.conflict("you already have {max_fonts_per_designer} fonts", code: "too_many_fonts")
    }

    font = tx.new_id()
    if state.roles.count_under(font) > 0 { panic("a new id has no team yet") }
    state.fonts.insert(font, Private(font, Font { name: new.name, split_after: new.split_after }))
    state.samples.insert(font, Private(font, sample))
    state.spacings.insert(font, Private(font, spacing))
    state.roles.insert((font, tx.user_id), :designer)
    Created(FontSummary { id: font, name: new.name, role: :designer }).respond()
  })
}

data FontsWanted is http.Query { from: Text = "" }

data FontList { fonts: List<FontSummary>, next: Text? }
FontList is Json { writes_null = true }

fn list(caller: SignedIn<Text>, request: Request, wanted: FontsWanted) -> FontList {
  database.read(request, state => {
    roles = state.roles.all_with_key(it => it.member, caller.id)
    page = roles.page(wanted.from, 100, ((font, _), _) => {
      summary(state, access.team_member(state, caller, font))
    })

    FontList { fonts: page.items, next: page.next }
  })
}

data FontDetails is Json {
  id: Text,
  name: Text,
  split_after: Int,
  tolerance: Tolerance,
  probe_threshold: ProbeThreshold,
  left_groups: NamedGroups,
  right_groups: NamedGroups,
}

fn show(caller: SignedIn<Text>, request: Request, font: Str) -> FontDetails {
  database.read(request, state => {
    viewer = access.team_member(state, caller, font)
    Font { name, split_after } = viewer.font(state)
    spacing = viewer.spacing(state)
    FontDetails {
      id: font,
      name,
      split_after,
      tolerance: spacing.settings.tolerance,
      probe_threshold: spacing.settings.probe_threshold,
      left_groups: spacing.named_groups(:left),
      right_groups: spacing.named_groups(:right),
    }
  })
}

fn delete(caller: SignedIn<Text>, request: Request, font: Str) -> Response {
  database.write(request, caller, (state, tx) => {
    _ = access.designer(state, tx, font)
    state.remove_font(font)
    http.empty(204)
  })
}

// One that's left out stays as it is.
data NewSettings { tolerance: Tolerance?, probe_threshold: ProbeThreshold? }
NewSettings is Json { null_is_none = false }

fn change_settings(
  caller: SignedIn<Text>,
  request: Request,
  font: Str,
  new: NewSettings,
) -> Response {
  database.write(request, caller, (state, tx) => {
    viewer = access.designer(state, tx, font)
    var spacing = viewer.spacing(state)
    settings = Settings {
      tolerance: new.tolerance else spacing.settings.tolerance,
      probe_threshold: new.probe_threshold else spacing.settings.probe_threshold,
    }

    spacing.change_settings(settings)
    viewer.save_spacing(edit state, spacing)
    http.json_of(200, settings)
  })
}
