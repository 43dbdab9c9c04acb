import time { YearMonth }
import ./survey { Name }

const january = YearMonth { year: 2026, month: 1 }
const period = Period { from: january, through: january }
const districts: List<Name> = ["East", "North", "South"]

fn block(district: Name) -> Block { Block { month: january, district, class: "Inn" } }

fn area(district: Name) -> Area { Area { period, row: :district(district), column: :total } }

// A column of East, North, South and their total.
fn column(figures: [Int?]) -> PublicTable {
  rows = districts.map(name => Heading.district(name)) + [Heading.total]
  PublicTable {
    frame: Frame { title: "Nights", period, rows, columns: [:total] },
    figures: figures.map(figure => List.filled(1, figure)),
  }
}

fn doubtful_blanks(figures: [Int?], shift: [(Name, Int)]) -> List<Area> {
  public = [column(figures)]
  filed = districts.map(name => Return { hotel: name, block: block(name), nights: 1 })
  amounts = shift.map(((name, nights)) => Amount {
    block: block(name),
    nights: Coefficient(nights.floor_mod(prime)),
  })

  doubtful(cells_of(public, are_shown: false), public, filed, amounts)
}

test "two blanks are safe if nights can move from one to the other" {
  expect doubtful_blanks([1, none, none, 3], [("North", 5), ("South", -5)]) == []
}

test "a blank that the shift leaves alone isn't shown to be safe" {
  expect doubtful_blanks([none, none, none, 3], [("North", 5), ("South", -5)]) == [area("East")]
}

test "a shift shows nothing if it moves a figure, or a place that has no returns" {
  expect doubtful_blanks([1, none, 1, 3], [("North", 5)]) == [area("North")]
  expect doubtful_blanks([1, none, 1, 3], [("North", 5), ("South", -5)]) == [area("North")]
  expect doubtful_blanks([1, none, 1, 3], [("North", 5), ("West", -5)]) == [area("North")]
}
