// The changes on the year before.
import csv
import tasks
import server/scenarios { anonymous, kill, start }
import ../main { with_server }
import ./calls {
  approve, lines_at, open_hotel, public_changes, public_figures, sheet_of_changes, stage,
}
import ./forms {
  group_form, hotel_form, january, january_before, january_in, table_form, two_months, with_change,
}
import ./places { Island, island_of, publish, trend }

with scenarios

// Publishes January 2025, and then this table with its changes.
fn publish_both_years(island: Island, table: Text = january()) -> Text {
  _ = publish(island, [january_before()])
  publish(island, [with_change(table)])
}

fn east_and_west(east_resorts: Int? = 900) -> Island {
  island_of([
    trend("East", before: 100, now: 110),
    trend("East", before: 1000, now: east_resorts, class: "Resort"),
    trend("West", before: 200, now: 200),
    trend("West", before: 800, now: 900, class: "Resort"),
  ])
}

const east_and_west_figures = "[[330,2700,3030],[600,2700,3300],[930,5400,6330]]"
const east_and_west_changes = "[[10.0,-10.0,-8.2],[0.0,12.5,10.0],[3.3,0.0,0.5]]"

test "a table's changes on the year before are the same in all three views" {
  with_server(() => {
    island = east_and_west()
    id = publish_both_years(island)
    kill()
    start([])
    expect public_figures(id) == east_and_west_figures
    for path in ["/releases/{id}", "/releases/{id}/preview", "/publications/{id}"] {
      expect island.head.get(path).json_at("tables.0.change_percent") == east_and_west_changes
    }
  })
}

test "a table's changes can be downloaded as CSV, apart from its figures" {
  with_server(() => {
    id = publish_both_years(east_and_west())
    heading: Text = "By district and class,Inn,Resort,Total"
    expect sheet_of_changes(id)
      == [heading, "East,10.0,-10.0,-8.2", "West,0.0,12.5,10.0", "Total,3.3,0.0,0.5"]
    expect lines_at("/publications/{id}/tables/1/csv")
      == [heading, "East,330,2700,3030", "West,600,2700,3300", "Total,930,5400,6330"]

    own = anonymous().get("/publications/{id}/tables/1/csv")
    changes = anonymous().get("/publications/{id}/tables/1/changes/csv")
    for name in ["content-type", "content-security-policy", "referrer-policy", "cache-control"] {
      expect changes.header(name) == own.header(name)
    }
  })
}

test "the changes' CSV guards its labels as the table's own does" {
  with_server(() => {
    districts: List<Text> = ["-a", "007", "=1+1", `a, "b"`, "a;=b"]
    id = publish_both_years(island_of(districts.map(district => {
      trend(district, before: 100, now: 90, class: "@Inn")
    })))

    own = csv.rows(anonymous().get("/publications/{id}/tables/1/csv").body, ',')
    changes = csv.rows(anonymous().get("/publications/{id}/tables/1/changes/csv").body, ',')
    expect changes[0] == own[0] and changes[3][0] == "'=1+1"
    for at in 1..own.size { expect changes[at] == [own[at][0], "-10.0", "-10.0"] }
  })
}

test "a change's halves go away from zero, and a small fall is a plain 0" {
  with_server(() => {
    id = publish_both_years(island_of([
      trend("East", before: 100, now: 100),
      trend("East", before: 100, now: 101, count: 1),
      trend("North", before: 100, now: 100),
      trend("North", before: 100, now: 99, count: 1),
      trend("West", before: 1000, now: 1000, count: 2),
      trend("West", before: 1000, now: 999, count: 1),
    ]))

    expect public_changes(id) == "[[0.3,0.3],[-0.3,-0.3],[0.0,0.0],[0.0,0.0]]"
    expect sheet_of_changes(id)[3..] == ["West,0.0,0.0", "Total,0.0,0.0"]
  })
}

test "each month is compared with its own, however those were published" {
  with_server(() => {
    island = island_of([trend("East", before: 100, now: 150), trend("West", before: 300, now: 300)])

    for at, hotel in island.hotels {
      _ = hotel.file("2025-02", if at < 3 { 200 } else { 400 })
      _ = hotel.file("2026-02", if at < 3 { 100 } else { 500 })
    }

    _ = publish(island, [table_form("district", "class", "2025-02", "2025-02")])
    expect public_changes(publish_both_years(island, two_months("district", "month")))
      == "[[50.0,-50.0,-16.7],[0.0,25.0,14.3],[12.5,0.0,5.0]]"
  })
}

test "a group is compared with the same members" {
  subtotal = each(true, false)
  with_server(() => {
    island = island_of([
      trend("East", before: 100, now: 150),
      trend("South", before: 200, now: 210),
      trend("West", before: 300, now: 270),
    ])

    id = publish_both_years(island, january_in([group_form("Rest", ["East", "South"], subtotal)]))
    members = if subtotal { "[50.0,50.0],[5.0,5.0]," } else { "" }
    expect public_changes(id) == "[{members}[20.0,20.0],[-10.0,-10.0],[5.0,5.0]]"
    expect csv.rows(anonymous().get("/publications/{id}/tables/1/changes/csv").body, ',')
      .has(["Rest (East + South)", "20.0", "20.0"])
  })
}

test "a return is compared under the district that it was filed with" {
  with_server(() => {
    island =
      island_of([trend("East", before: 100, now: 100), trend("South", before: 200, now: none)])

    for at in 3..6 {
      moved = island.hotels[at]
      _ = island.head.put("/hotels/{moved.hotel}", hotel_form("hotel{at}", "Hills", "Inn"))
      _ = moved.file("2026-01", 220)
    }

    id = publish_both_years(island)
    expect public_changes(id) == "[[0.0,0.0],[null,null],[6.7,6.7]]"
    expect sheet_of_changes(id).has("Hills,x,x")
  })
}

test "a place that has stopped filing has fallen by 100%" {
  with_server(() => {
    expect public_changes(publish_both_years(east_and_west(east_resorts: none)))
      == "[[10.0,-100.0,-90.0],[0.0,12.5,10.0],[3.3,-50.0,-42.4]]"
  })
}

test "staging names the first month that has no returns to compare with" {
  with_server(() => {
    island = east_and_west()
    _ = publish(island, [january_before()])
    for hotel in island.hotels {
      for month in ["2026-02", "2026-03"] { _ = hotel.file(month, 100) }
    }

    (quarter, march, unfiled) = (
      table_form("district", "class", "2026-01", "2026-03"),
      table_form("district", "class", "2026-03", "2026-03"),
      table_form("district", "class", "2026-01", "2026-04"),
    )

    asked: List<List<Text>> = [[quarter], [march, quarter], [unfiled]]
    for tables in asked {
      refused = stage(island.sam, tables.map(table => with_change(table)))
      expect refused.status() == 409 and refused.text_at("error") == "no_returns"
      expect refused.text_at("message")
        == "tables: There are no returns for 2025-02 to compare with."
    }

    first_year = table_form("district", "class", "0000-01", "0000-01")
    expect stage(island.sam, [with_change(first_year)]).text_at("error") == "no_returns"
    expect island.head.get("/releases").int_at("releases.size") == 1
    expect stage(island.sam, [quarter]).status() == 201
  })
}

test "only a table that asks has its changes" {
  with_server(() => {
    island = east_and_west()
    earlier = publish(island, [january_before()])
    expect stage(island.sam, [with_change(january(), `"yes"`)]).status() == 400

    id = publish(island, [with_change(january()), with_change(january(), "false"), january()])
    for table in 0..3 {
      expect public_figures(id, table) == east_and_west_figures
      for path in ["/releases/{id}", "/releases/{id}/preview", "/publications/{id}"] {
        expect island.head.get(path).json_at("tables.{table}").contains("change_percent")
          == (table == 0)
      }
    }

    expect anonymous().get("/publications/{earlier}/tables/1/changes/csv").status() == 404
    for number in 0..=4 {
      expect anonymous().get("/publications/{id}/tables/{number}/changes/csv").status()
        == if number == 1 { 200 } else { 404 }
    }
  })
}

test "a month that's compared with outdates a release, and is closed by its approval" {
  with_server(() => {
    island = east_and_west()
    late = open_hotel(island.head, "late", "East", "Inn")
    first = stage(island.sam, [with_change(january())]).text_at("id")
    _ = island.hotels[0].file("2025-01", 130)
    expect approve(island.head, first).text_at("error") == "outdated"

    waiting = stage(island.sam, [january_before()]).text_at("id")
    second = stage(island.sam, [with_change(january())]).text_at("id")
    expect island.head.get("/releases/{second}").json_at("missing_returns")
      == `[{"month":"2025-01","hotels":["late"]},{"month":"2026-01","hotels":["late"]}]`
    expect approve(island.head, second).status() == 200
    expect public_changes(second) == "[[0.0,-10.0,-9.0],[0.0,12.5,10.0],[0.0,0.0,0.0]]"

    // The changes give January 2025's figures, and new ones would differ from them by one hotel's.
    expect late.file("2025-01", 5).text_at("error") == "month_closed"
    expect approve(island.head, waiting).text_at("error") == "outdated"
  })
}

test "of an approval and a correction to the year before at the same time, just one succeeds" {
  with_server(() => {
    island = east_and_west()
    id = stage(island.sam, [with_change(january())]).text_at("id")
    statuses = simulate(only: [], () => tasks.map_index(2, at => {
      if at == 0 { return island.hotels[0].file("2025-01", 130).status() }
      approve(island.head, id).status()
    }))

    expect statuses.sorted() == [200, 409]
  })
}

test "a later release doesn't give away a hotel by its difference from what the changes gave" {
  with_server(() => {
    island = east_and_west()
    _ = island.hotels[0].file("2025-02", 55)
    expect public_changes(publish(island, [with_change(january())])) == east_and_west_changes

    // East's inns would have 355, and their change gives January's 300.
    later = publish(island, [table_form("district", "class", "2025-01", "2025-02")])
    expect public_figures(later) == "[[null,3000,null],[600,2400,3000],[null,5400,null]]"
  })
}

test "the year before counts toward neither of a release's limits" {
  with_server(() => {
    island = island_of(List.filled_by(31, at => {
      trend("D{at}", before: 5, now: if at < 30 { 5 } else { none }, class: "C{at}", count: 1)
    }))

    // That's 19,220 cells, and the year before has 20,480.
    expect stage(island.sam, List.filled(20, with_change(january()))).status() == 201

    for year in 2022..=2025 {
      for month in 1..=12 { _ = island.hotels[0].file("{year}-{month.zero_pad(2)}", 5) }
    }

    three_years = table_form("district", "class", "2023-01", "2025-12")
    expect stage(island.sam, [with_change(three_years)]).status() == 201
  })
}
