// The routes that read a font's spacing.
import error
import json { Json }
import server/http { Request, SignedIn }
import server/verbs { Verbs }
import ./access
import ./compact { CompactTable }
import ./coverage { Coverage, Status }
import ./letters { Adjustment, Letter, Pair }
import ./state { database }

pub fn add_routes(edit router: http.Router<Text>) {
  router.read("GET /fonts/:font/pair", show_pair)
  router.read("GET /fonts/:font/table", export_table)
}

// These are in the query because "/" and "." are letters, and a path can't carry them.
data PairWanted is http.Query { left: Letter, right: Letter }

data PairView is Json {
  value: Adjustment,
  status: Status,
  is_exception: Bool,
  disagrees: Bool,
  left_group: Text,
  right_group: Text,
}

fn show_pair(caller: SignedIn<Text>, request: Request, font: Str, wanted: PairWanted) -> PairView {
  database.read(request, state => {
    spacing = access.team_member(state, caller, font).spacing(state)
    pair = Pair { left: wanted.left, right: wanted.right }
    cell = spacing.cell_of(pair) else fail error.not_found("the font has no such letter")
    PairView {
      value: spacing.value_of(pair),
      status: coverage.status_of(spacing, pair),
      is_exception: spacing.is_exception(pair),
      disagrees: spacing.disagrees(pair),
      left_group: spacing.names.name_of(cell.left),
      right_group: spacing.names.name_of(cell.right),
    }
  })
}

data Export is Json { spacing: CompactTable, coverage: Coverage }

fn export_table(caller: SignedIn<Text>, request: Request, font: Str) -> Export {
  database.read(request, state => {
    viewer = access.team_member(state, caller, font)
    spacing = viewer.spacing(state)
    Export {
      spacing: compact.compact(spacing),
      coverage: coverage.measure(spacing, viewer.sample(state)),
    }
  })
}
