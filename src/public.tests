import ./layout { Period }
import ./samples { month }
import ./state { Decision }

const rest = Group { name: "Rest", members: ["East", "South"], subtotal: false }
const small = Group { name: "Small", members: ["Inn", "Villa"], subtotal: true }

fn table_with(rows: List<Heading>, columns: List<Heading>) -> PublicTable {
  period = Period { from: month(1), through: month(1) }
  PublicTable {
    frame: Frame { title: "Nights", period, rows, columns },
    figures: rows.map(_ => columns.map(_ => some(7))),
  }
}

test "a table lists its groups, and a side without any has no key" {
  table = table_with([:districts(rest), :total], [:class("Inn"), :total])
  expect json_for(Publication { title: "Winter", tables: [table] })
    == `{"title":"Winter","tables":[{"title":"Nights","from":"2026-01","through":"2026-01",`
      + `"rows":["Rest","Total"],"columns":["Inn","Total"],`
      + `"row_groups":[{"name":"Rest","members":["East","South"],"subtotal":false}],`
      + `"guest_nights":[[7,7],[7,7]]}]}`
}

test "a sheet gives a group's members with its name" {
  expect sheet_for(table_with([:districts(rest), :total], [:class("Inn"), :classes(small), :total]))
    == [
      ["Nights", "Inn", "Small (Inn + Villa)", "Total"],
      ["Rest (East + South)", "7", "7", "7"],
      ["Total", "7", "7", "7"],
    ]
}

test "an earlier build's publications are listed by when they were approved, after any later ones" {
  var state = State {}
  for (id, second, published_before) in [("a", 20, 0), ("b", 30, 0), ("c", 10, 0), ("d", 5, 3)] {
    at = Moment.from_seconds(second)
    state.decisions.insert(id, Decision { by: "hal", at, verdict: :approved, published_before })
    state.publications.insert(id, Publication { title: "Winter", tables: [] })
  }

  expect catalog(state, "").publications.map(entry => entry.id) == ["d", "b", "a", "c"]
}
