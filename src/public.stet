// The routes that anyone may read.
import csv
import error
import json { Json }
import time { YearMonth }
import server/http { Anyone, Request, Response }
import server/sheets
import server/verbs { Verbs }
import ./publication { Publication, PublicTable }
import ./state { database, State }

pub fn add_routes(edit router: http.Router<Text>) {
  router.read("GET /publications", list)
  router.read("GET /publications/:id", show)
  router.read("GET /publications/:id/tables/:number/csv", download)
}

data Wanted is http.Query { cursor: Text = "" }
data Entry { id: Text, title: Text, published_at: Moment }
data Catalog is Json { publications: List<Entry>, next: Text? }

fn list(_: Anyone, request: Request, wanted: Wanted) -> Catalog {
  database.read(request, state => {
    page = state.publications.all().reversed().page(wanted.cursor, 50, (id, publication) => {
      Entry { id, title: publication.title, published_at: published_at(state, id) }
    })

    Catalog { publications: page.items, next: page.next }
  })
}

fn published_at(state: State, id: Str) -> Moment {
  state.decisions.get(id)?.at else panic("a publication is saved with its approval")
}

fn show(_: Anyone, request: Request, id: Str) -> PublicationView {
  database.read(request, state => view_of(error.found(state.publications.get(id))))
}

pub data PublicationView is Json { title: Text, tables: List<TableView> }

data TableView {
  title: Text,
  from: YearMonth,
  through: YearMonth,
  rows: List<Text>,
  columns: List<Text>,
  guest_nights: List<List<Int?>>,
}

pub fn view_of(publication: Publication) -> PublicationView {
  PublicationView {
    title: publication.title,
    tables: publication.tables.map(table => table_view(table)),
  }
}

fn table_view(table: PublicTable) -> TableView {
  frame = table.frame
  TableView {
    title: frame.title,
    from: frame.period.from,
    through: frame.period.through,
    rows: frame.rows.map(row => row.label()),
    columns: frame.columns.map(column => column.label()),
    guest_nights: table.figures,
  }
}

type TableNumber = Int where it >= 1

// A blank is an x, as is usual in official statistics, since a spreadsheet takes an empty cell
// for 0.
fn download(_: Anyone, request: Request, id: Str, number: TableNumber) -> Response {
  table = database.read(request, state => {
    table_view(error.found(error.found(state.publications.get(id)).tables.get(number - 1)))
  })

  var sheet = csv.Writer.for_people(',', [:words])
  sheet.write_row([table.title] + table.columns)
  for i, label in table.rows {
    sheet.write_row([label] + table.guest_nights[i].map(figure => figure.map(n => "{n}") else "x"))
  }

  sheets.download("table-{number}.csv", sheet)
}
