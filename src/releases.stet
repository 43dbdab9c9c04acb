// The routes by which the unit's staff stage a release, inspect it and decide on it.
import error
import json { Json }
import settings
import time { YearMonth }
import server/http { Created, Reply, Request, Response, SignedIn }
import server/private_rows { Private }
import server/saved_state { Tx }
import server/verbs { Verbs }
import ./access { Viewer }
import ./groups { GroupForm, Spellings }
import ./layout { Dimension, Layout, Period }
import ./public
import ./inspection { TableView }
import ./sensitivity { Policy }
import ./sources
import ./staging
import ./state { database, Decision, Note, Release, State, Verdict }
import ./survey { Name }

// `memory` is the most that one request may use. Approving repeats the work of staging, so staging
// gets less memory and less time, and it's there that a release is found to be too large.
pub fn add_routes(edit router: http.Router<Text>, memory: Int = 4 << 30) {
  router.with(http.Options { memory }, group => {
    group.read("GET /releases", list)
    group.read("GET /releases/:id", inspect)
    group.read("GET /releases/:id/preview", preview)
  })

  // A small island's release takes well under a second. These leave room for slow/largest.sh.
  router.with(http.Options { cpu: 60s, time_limit: 10m, memory }, group => {
    group.write("POST /releases/:id/approve", approve)
    group.write("POST /releases/:id/reject", reject)

    // Every table spells out its groups, and 20,000 cells have room for some 10,000 long names.
    staging_limits = http.Options { time_limit: 5m, memory: memory / 4 * 3, max_body: 4 << 20 }
    group.with(staging_limits, inner => inner.write("POST /releases", stage))
  })
}

type Status = staged | outdated | published | rejected

// Whether it has today's returns and publications, and thresholds no looser than the server's.
fn is_up_to_date(state: State, release: Release) -> Bool {
  policy = settings.Given<Policy>.get().value
  state.is_current(release.basis)
    and release.policy.min_contributors >= policy.min_contributors
    and release.policy.max_share_percent <= policy.max_share_percent
}

fn status_of(state: State, id: Str, release: Release) -> Status {
  match state.decisions.get(id)?.verdict {
    some(:approved) => :published
    some(:rejected(_)) => :rejected
    none => if is_up_to_date(state, release) { :staged } else { :outdated }
  }
}

data Summary is Json {
  id: Text,
  title: Text,
  status: Status,
  blanks: Int,
  staged_by: Text,
  staged_at: Moment,
  decided_by: Text?,
  decided_at: Moment?,
  note: Text?,
}

fn summary_of(state: State, id: Str, release: Release) -> Summary {
  decision = state.decisions.get(id)
  Summary {
    id,
    title: release.title,
    status: status_of(state, id, release),
    blanks: release.tables.sum(table => table.blank_count()),
    staged_by: release.staged_by,
    staged_at: release.staged_at,
    decided_by: decision?.by,
    decided_at: decision?.at,
    note: if decision?.verdict is some(:rejected(note)) { note } else { none },
  }
}

data TableForm {
  title: Name,
  rows: Dimension,
  columns: Dimension,
  from: YearMonth,
  through: YearMonth,
  row_groups: List<GroupForm> = [],
  column_groups: List<GroupForm> = [],
  year_on_year: Bool = false,
}

type TableForms = List<TableForm> where 1 <= it.size <= 20
data ReleaseForm is Json { title: Name, tables: TableForms }

fn layouts_of(forms: [TableForm], state: State, viewer: Viewer) -> List<Layout> {
  has_groups =
    forms.any(form => not form.row_groups.is_empty() or not form.column_groups.is_empty())
  spellings = if has_groups { Spellings.stored_in(state, viewer) } else { Spellings.empty() }
  List.filled_by(forms.size, at => layout_of(forms[at], spellings, "tables[{at}]"))
}

fn layout_of(form: TableForm, spellings: Spellings, field: Str) -> Layout {
  TableForm { title, rows, columns, from, through, row_groups, column_groups, year_on_year } = form
  error.check(rows != columns, "A table's rows and columns have to differ.")
  error.check(from <= through, "A table's period can't end before it begins.")
  Layout {
    title,
    rows,
    columns,
    period: Period { from, through },
    row_groups: spellings.groups_for(row_groups, rows, "{field}.row_groups"),
    column_groups: spellings.groups_for(column_groups, columns, "{field}.column_groups"),
    year_on_year,
  }
}

// The tables are compiled before the change, so that other writers don't wait for that. If one of
// them changes a return meanwhile, the release is saved as outdated.
fn stage(caller: SignedIn<Text>, request: Request, form: ReleaseForm) -> Response {
  policy = copy settings.Given<Policy>.get().value
  compiled = database.read(request, state => {
    viewer = access.viewer_for(state, caller)
    viewer.permit(:stage)
    staging.compile_release(state, viewer, layouts_of(form.tables, state, viewer), policy)
  })

  database.write(request, caller, (state, tx) => {
    access.writer_for(state, tx).permit(:stage)
    id = tx.new_id()
    release = Release {
      title: form.title,
      staged_by: tx.user_id,
      staged_at: tx.now,
      policy,
      basis: compiled.basis,
      tables: compiled.tables,
    }

    summary = summary_of(state, id, release)
    state.releases.insert(id, Private(access.unit, release))
    Created(summary).respond()
  })
}

data Paging is http.Query { cursor: Text = "" }
data Releases is Json { releases: List<Summary>, next: Text? }

fn list(caller: SignedIn<Text>, request: Request, paging: Paging) -> Releases {
  database.read(request, state => {
    viewer = access.viewer_for(state, caller)
    viewer.permit(:inspect)
    page = state.releases.all().reversed().page(paging.cursor, 50, (id, stored) => {
      summary_of(state, id, access.read_release(viewer, stored))
    })

    Releases { releases: page.items, next: page.next }
  })
}

data Missing { month: YearMonth, hotels: List<Text> }

data Inspection is Json {
  release: Summary,
  policy: Policy,
  missing_returns: List<Missing>,
  tables: List<TableView>,
}

fn inspect(caller: SignedIn<Text>, request: Request, id: Str) -> Inspection {
  database.read(request, state => {
    release = access.release(state, access.viewer_for(state, caller), id, :inspect)
    Inspection {
      release: summary_of(state, id, release),
      policy: release.policy,
      missing_returns: missing_returns(state, release),
      tables: release.tables.map(table => inspection.view_of(table, release.policy)),
    }
  })
}

// Approval shuts these hotels out of those months, so the head should know of them.
fn missing_returns(state: State, release: Release) -> List<Missing> {
  hotels = state.hotels.all().to_list()
  release.public_version().months().filter_map(month => {
    late = hotels.filter(((id, _)) => not state.filings.has((id, month)))
    if late.is_empty() { return none }
    Missing { month, hotels: late.map(((_, hotel)) => Text(hotel.name)) }
  })
}

// Shows just what `approve` would publish.
fn preview(caller: SignedIn<Text>, request: Request, id: Str) -> Response {
  body = database.read(request, state => {
    release = access.release(state, access.viewer_for(state, caller), id, :inspect)
    public.json_for(release.public_version())
  })

  http.json(200, body)
}

fn approve(caller: SignedIn<Text>, request: Request, id: Str) -> Response {
  loop {
    response = try_approval(caller, request, id)
    if response.status != check_again { return response }
  }
}

// No client gets this status. It's how a change that saved nothing lets the request make another.
const check_again = 412

// The release may have too few blanks, if an earlier build staged it or a hotel has had a new stint
// since, so it's compiled and audited again. That's done before the change, and holds for as long
// as its basis and the stints do.
fn try_approval(caller: SignedIn<Text>, request: Request, id: Str) -> Response {
  (has_its_blanks, stints) = database.read(request, state => {
    viewer = access.viewer_for(state, caller)
    viewer.permit(:decide)

    // A copy of the release would take memory that staging didn't need.
    is_alike = state.releases.read(id, stored => {
      release = access.read_release(viewer, stored)
      is_up_to_date(state, release) and staging.compiles_alike(state, viewer, release)
    })

    (error.found(is_alike), sources.stints_in(state, viewer))
  })

  database.write(request, caller, (state, tx) => {
    viewer = access.writer_for(state, tx)
    release = access.release(state, viewer, id, :decide)
    if sources.stints_in(state, viewer) != stints {
      tx.rollback()
      return http.empty(check_again)
    }

    // This comes first, since publishing a release outdates it, and `outdated` would then mislead.
    check_undecided(state, id)
    if not has_its_blanks or not is_up_to_date(state, release) {
      fail error.conflict(
        "What it was compiled from has changed. Stage it again.",
        code: "outdated",
      )
    }

    record_decision(edit state, tx, id, :approved)
    publication = release.public_version()
    state.close(publication.months())
    state.publications.insert(id, publication)
    http.json_of(200, summary_of(state, id, release))
  })
}

data Rejection is Json { note: Note }

fn reject(caller: SignedIn<Text>, request: Request, id: Str, rejection: Rejection) -> Response {
  database.write(request, caller, (state, tx) => {
    release = access.release(state, access.writer_for(state, tx), id, :decide)
    check_undecided(state, id)
    record_decision(edit state, tx, id, :rejected(rejection.note))
    http.json_of(200, summary_of(state, id, release))
  })
}

fn check_undecided(state: State, id: Str) {
  if state.decisions.has(id) {
    fail error.conflict("This release has been decided on.", code: "already_decided")
  }
}

fn record_decision(edit state: State, tx: Tx, id: Str, take verdict: Verdict) {
  published_before = state.publications.size()
  state.decisions.insert(id, Decision { by: tx.user_id, at: tx.now, verdict, published_before })
}
