// A published table as CSV.
import csv
import server/scenarios { anonymous }
import ../main { with_server }
import ./forms { january }
import ./places { Place, island_of, publish, seven_resorts, three_inns }

with scenarios

test "a published table can be downloaded as CSV" {
  with_server(() => {
    id = publish(seven_resorts(), [january()])
    sheet = anonymous().get("/publications/{id}/tables/1/csv").body.trim_prefix("\u{feff}")
    expect sheet.replace(`"`, "").lines() == [
      "By district and class,Resort,Total",
      "East,1800,1800",
      "North,x,x",
      "South,x,x",
      "Total,3507,3507",
    ]

    for number in [0, 2] {
      expect anonymous().get("/publications/{id}/tables/{number}/csv").status() == 404
    }
  })
}

test "a month's row of a CSV begins with an apostrophe" {
  with_server(() => {
    table = `{"title":"Nights","rows":"month","columns":"district",`
      + `"from":"2026-01","through":"2026-02"}`
    id = publish(three_inns([100, 110]), [table])
    expect csv.rows(anonymous().get("/publications/{id}/tables/1/csv").body, ',') == [
      ["Nights", "East", "Total"],
      ["'2026-01", "300", "300"],
      ["'2026-02", "330", "330"],
      ["Total", "630", "630"],
    ]
  })
}

test "a name with a comma, a quote or a formula in it shifts no figure of the CSV" {
  with_server(() => {
    island = island_of([
      Place { district: `=1+1`, class: `Inn, "small"`, hotels: [[10], [11], [12]] },
      Place { district: "Côte; x", class: "x", hotels: [[20], [21], [22]] },
    ])

    id = publish(island, [january()])
    sheet = anonymous().get("/publications/{id}/tables/1/csv").body
    expect csv.rows(sheet, ',') == [
      ["By district and class", `Inn, "small"`, "x", "Total"],
      ["'=1+1", "33", "0", "33"],
      ["Côte; x", "0", "63", "63"],
      ["Total", "33", "63", "96"],
    ]
  })
}
