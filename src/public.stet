// The routes that anyone may read. Each gets its reply from one function of the State, which
// public_privacy.stet proves to ignore all that isn't published.
part public_privacy

import csv
import error
import json { Json }
import server/http { Anyone, Request, Response }
import server/sheets
import server/verbs { Verbs }
import ./layout { Frame, Group, Heading }
import ./percent { Change, Changes }
import ./publication { Publication, PublicTable }
import ./state { database, State }

pub fn add_routes(edit router: http.Router<Text>) {
  router.read("GET /publications", list)
  router.read("GET /publications/:id", show)
  router.read("GET /publications/:id/tables/:number/csv", download)
  router.read("GET /publications/:id/tables/:number/changes/csv", download_changes)
}

data Paging is http.Query { cursor: Text = "" }
data Entry { id: Text, title: Text, published_at: Moment }
data Catalog is Json { publications: List<Entry>, next: Text? }

fn list(_: Anyone, request: Request, paging: Paging) -> Catalog {
  database.read(request, state => catalog(state, paging.cursor))
}

fn catalog(state: State, cursor: Str) -> Catalog {
  page = state.decisions.all_by(it => it.approvals).reversed().page(cursor, 50, (id, approval) => {
    title = state.publications.read(id, publication => Text(publication.title))
      else panic("an approval is saved with its publication")
    Entry { id, title, published_at: approval.at }
  })

  Catalog { publications: page.items, next: page.next }
}

fn show(_: Anyone, request: Request, id: Str) -> Response {
  http.json(200, database.read(request, state => published_json(state, id)))
}

fn published_json(state: State, id: Str) -> Text {
  claim match state.publications.row(id) {
    some(publication) => succeeds and is_json_for(result, publication)
    none => fails
  }

  json_for(error.found(state.publications.get(id)))
}

data PublicationView is Json { title: Text, tables: List<TableView> }

data TableView {
  title: Text,
  from: Text,
  through: Text,
  rows: List<Text>,
  columns: List<Text>,
  row_groups: List<Group>?,
  column_groups: List<Group>?,
  guest_nights: List<List<Int?>>,
  change_percent: Changes?,
}

pub fn json_for(publication: Publication) -> Text {
  claim is_json_for(result, publication)

  view = PublicationView {
    title: publication.title,
    tables: publication.tables.map(table => table_view(table)),
  }

  json.encode(view)
}

// Whoever reads this JSON gets the publication's tables, with each figure under its own headings.
spec fn is_json_for(text: Str, publication: Publication) -> Bool {
  any view: PublicationView {
    json.spells(text, view)
      and view.title == publication.title
      and view.tables.size == publication.tables.size
      and every at, table in publication.tables { shows(view.tables[at], table) }
  }
}

spec fn shows(view: TableView, table: PublicTable) -> Bool {
  frame = table.frame
  view.title == frame.title
    and view.from == "{frame.period.from}"
    and view.through == "{frame.period.through}"
    and are_labels(view.rows, frame.rows)
    and are_labels(view.columns, frame.columns)
    and are_groups(view.row_groups, frame.rows)
    and are_groups(view.column_groups, frame.columns)
    and view.guest_nights == table.figures
    and view.change_percent == table.changes
}

// It lists the group of each heading that has one, in order. A side without any has no list.
spec fn are_groups(listed: List<Group>?, headings: [Heading]) -> Bool {
  groups = headings.filter_map(heading => match heading {
    :districts(group) | :classes(group) => some(group)
    else => none
  })

  match listed {
    some(given) => groups.size > 0 and given == groups
    none => groups.size == 0
  }
}

spec fn are_labels(labels: [Text], headings: [Heading]) -> Bool {
  labels.size == headings.size and every at, heading in headings { is_label(labels[at], heading) }
}

spec fn is_label(label: Str, heading: Heading) -> Bool {
  match heading {
    :district(name) | :class(name) => label == name
    :month(month) => label == "{month}"
    :total => label == "Total"
    :districts(group) | :classes(group) => label == group.name
  }
}

fn table_view(table: PublicTable) -> TableView {
  claim shows(result, table)

  frame = table.frame
  TableView {
    title: frame.title,
    from: "{frame.period.from}",
    through: "{frame.period.through}",
    rows: frame.rows.map(row => row.label()),
    columns: frame.columns.map(column => column.label()),
    row_groups: layout.groups_among(frame.rows),
    column_groups: layout.groups_among(frame.columns),
    guest_nights: table.figures,
    change_percent: table.changes,
  }
}

pub type TableNumber = Int where it >= 1

fn download(_: Anyone, request: Request, id: Str, number: TableNumber) -> Response {
  rows = database.read(request, state => published_sheet(state, id, number))
  sheets.download("table-{number}.csv", written(rows))
}

fn written(rows: [List<Text>]) -> csv.Writer {
  var sheet = csv.Writer.for_people(',', [:words])
  for row in rows { sheet.write_row(row) }

  sheet
}

fn download_changes(_: Anyone, request: Request, id: Str, number: TableNumber) -> Response {
  rows = database.read(request, state => published_changes(state, id, number))
  text = "\u{feff}" + line_for(rows[0]) + rows[1..].map(row => line_of_changes(row)).join("")

  // `sheets.download` sends the same headers, but takes only what a writer wrote.
  http.bytes(200, sheets.content_type, text.into_bytes())
    .as_attachment("table-{number}-changes.csv")
    .header("content-security-policy", "sandbox; default-src 'none'")
    .header("referrer-policy", "no-referrer")
    .header("cache-control", "private, no-store")
}

fn line_for(row: List<Text>) -> Text {
  var sheet = written([row])
  sheet.take_text()
}

// The writer quotes any row with a minus sign, in case that starts a formula. A change never does,
// so this leaves a row to the writer only if its label needs it.
fn line_of_changes(row: List<Text>) -> Text {
  label = row[0]
  if line_for([label]) == "{label}\r\n" { row.join(",") + "\r\n" } else { line_for(row) }
}

fn published_sheet(state: State, id: Str, number: TableNumber) -> List<List<Text>> {
  claim match state.publications.row(id) {
    some(publication) if number <= publication.tables.size =>
      succeeds and is_sheet_for(result, publication.tables[number - 1])
    else => fails
  }

  sheet_for(error.found(error.found(state.publications.get(id)).tables.get(number - 1)))
}

fn published_changes(state: State, id: Str, number: TableNumber) -> List<List<Text>> {
  claim match state.publications.row(id)?.tables.get(number - 1) {
    some(table) if table.changes is some(changes) =>
      succeeds and is_sheet_of_changes(result, table.frame, changes)
    else => fails
  }

  table = error.found(error.found(state.publications.get(id)).tables.get(number - 1))
  sheet_of_changes(table.frame, error.found(table.changes))
}

// A blank is an x, as is usual in official statistics, since a spreadsheet takes an empty cell
// for 0.
fn sheet_for(table: PublicTable) -> List<List<Text>> {
  claim is_sheet_for(result, table)

  labelled(table.frame, i => table.figures[i].map(figure => figure.map(n => "{n}") else "x"))
}

fn sheet_of_changes(frame: Frame, changes: Changes) -> List<List<Text>> {
  claim is_sheet_of_changes(result, frame, changes)

  labelled(frame, i => changes[i].map(change => change.map(percent => "{percent}") else "x"))
}

fn labelled(frame: Frame, entries_in: fn(Size) -> List<Text>) -> List<List<Text>> {
  Frame { title, rows, columns, .. } = frame
  [[Text(title)] + columns.map(column => column.full_label())]
    + List.filled_by(rows.size, i => [rows[i].full_label()] + entries_in(i))
}

// The first row has the title and the columns' labels. Each other has a label and then its figures.
spec fn is_sheet_for(sheet: [List<Text>], table: PublicTable) -> Bool {
  has_first_row(sheet, table.frame) and every i, heading in table.frame.rows {
    i < table.figures.size and is_row_for(sheet[i + 1], heading, table.figures[i])
  }
}

spec fn is_sheet_of_changes(sheet: [List<Text>], frame: Frame, changes: Changes) -> Bool {
  has_first_row(sheet, frame) and every i, heading in frame.rows {
    i < changes.size and is_row_of_changes(sheet[i + 1], heading, changes[i])
  }
}

// It has that row, and one more for each of the table's.
spec fn has_first_row(sheet: [List<Text>], frame: Frame) -> Bool {
  sheet.size == 1 + frame.rows.size
    and sheet[0].size == 1 + frame.columns.size
    and sheet[0][0] == frame.title
    and every j, heading in frame.columns { is_sheet_label(sheet[0][j + 1], heading) }
}

// A sheet has nowhere else to list a group's members.
spec fn is_sheet_label(label: Str, heading: Heading) -> Bool {
  if heading is :districts(_) | :classes(_) {
    label == heading.full_label()
  } else {
    is_label(label, heading)
  }
}

spec fn is_row_for(row: [Text], heading: Heading, figures: [Int?]) -> Bool {
  row.size == 1 + figures.size and is_sheet_label(row[0], heading) and every j, figure in figures {
    match figure {
      some(nights) => parsed_int(row[j + 1]) == nights
      none => row[j + 1] == "x"
    }
  }
}

spec fn is_row_of_changes(row: [Text], heading: Heading, changes: [Change?]) -> Bool {
  row.size == 1 + changes.size and is_sheet_label(row[0], heading) and every j, change in changes {
    match change {
      some(percent) => row[j + 1] == "{percent}"
      none => row[j + 1] == "x"
    }
  }
}
