import time { YearMonth }
import ./layout { Dimension, Layout }
import ./survey { Block, Name, Nights }

fn month(number: time.Month) -> YearMonth { YearMonth { year: 2026, month: number } }

// Makes a return for each figure. A hotel is known by its district, its class and its position.
fn hotels(
  district: Name,
  class: Name,
  figures: [Nights],
  in_month: time.Month = 1,
) -> List<Return> {
  block = Block { month: month(in_month), district, class }
  List.filled_by(figures.size, at => {
    Return { hotel: "{district} {class} {at}", block, nights: figures[at] }
  })
}

fn by(
  rows: Dimension,
  columns: Dimension,
  from: time.Month = 1,
  through: time.Month = 1,
) -> Layout {
  period = Period { from: month(from), through: month(through) }
  Layout { title: "Guest nights", rows, columns, period }
}

fn release(layouts: [Layout], filed: [Return]) -> List<Table> {
  frames = layouts.map(layout => layout.frame(filed.map(each => each.block)))
  compile(frames, filed, Policy {})
}

// The rows as the public sees them, with an x for each blank.
fn picture(table: Table) -> List<Text> {
  table.cells.map(row => row.map(cell => cell.shown().map(nights => "{nights}") else "x").join(" "))
}

test "a table has sorted headings and totals, and leaves out other months" {
  filed = hotels("South", "Luxury", [1, 2, 3])
    + hotels("North", "Luxury", [10, 20, 30])
    + hotels("North", "Budget", [100, 200, 300])
    + hotels("North", "Budget", [7, 7, 7], in_month: 2)
    + hotels("West", "Budget", [9, 9, 9], in_month: 3)
  tables = release([by(:district, :class), by(:month, :district, through: 2)], filed)

  expect tables[0].frame.rows.map(row => row.label()) == ["North", "South", "Total"]
  expect tables[0].frame.columns.map(column => column.label()) == ["Budget", "Luxury", "Total"]
  expect picture(tables[0]) == ["600 60 660", "0 6 6", "600 66 666"]
  expect picture(tables[1]) == ["660 6 666", "21 0 21", "681 6 687"]
}

test "a total is hidden too if it's sensitive" {
  filed = hotels("North", "Luxury", [900, 20, 30]) + hotels("South", "Luxury", [10])
  [table] = release([by(:district, :class)], filed) else panic("there's one table")

  expect picture(table) == ["x x", "x x", "x x"]
  expect table.cells[1][0].blank == :sensitive(:too_few_contributors)
  expect table.cells[2][1]
    == Cell { nights: 960, contributors: 4, blank: :sensitive(:dominant_contributor) }
}
