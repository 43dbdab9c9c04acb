// What later releases may show of a year whose changes were withheld.
import server/scenarios { kill, start }
import ../main { with_server }
import ./calls { public_changes, public_figures }
import ./forms { group_form, january, january_before, monthly, with_change, with_groups }
import ./places { Island, explanation_of, island_of, publish, trend }

with scenarios

// In 2025, North's inns and South's are too few to publish. Each district has three in 2026.
fn north_and_south(north_count: Size, north: Int, south: Int) -> Island {
  island_of([
    trend("North", before: north, now: 500, count: north_count),
    trend("North", before: none, now: 500, count: 3 - north_count),
    trend("South", before: south, now: 500, count: 2),
    trend("South", before: none, now: 500, count: 1),
    trend("West", before: 700, now: 500),
    trend("East", before: 300, now: 500, class: "Villa"),
  ])
}

// A table of one month has each figure twice.
fn twice(figures: Str) -> Text {
  "[" + figures.split(' ').map(figure => "[{figure},{figure}]").join(",") + "]"
}

fn publish_district_changes(island: Island) -> Text {
  id = publish(island, [with_change(monthly("district", "2026-01"))])
  expect public_figures(id) == twice("1500 1500 1500 1500 6000")
  public_changes(id)
}

test "a later table doesn't give away the sum that a withheld change protects" {
  with_server(() => {
    island = north_and_south(1, 1000, 10)
    expect publish_district_changes(island) == twice("null null null -28.6 49.3")

    kill()
    start([])
    classes = publish(island, [monthly("class", "2025-01")])
    expect public_figures(classes) == twice("null null 4020")
    expect explanation_of(island, classes, 0, 0)
      == "It would give away a sum or other combination of North / Inn in 2025-01; South / Inn in "
        + "2025-01, which the changes in “Guest nights” keep back."
    expect public_figures(publish(island, [monthly("district", "2025-01")]))
      == twice("null null null 2100 4020")
  })
}

test "a later table's changes don't give away the sum that a withheld change protects" {
  with_server(() => {
    island = north_and_south(1, 1000, 10)
    _ = publish_district_changes(island)
    id = publish(island, [with_change(monthly("class", "2026-01"))])
    expect public_figures(id) == twice("4500 1500 6000")
    expect public_changes(id) == twice("null null 49.3")
  })
}

test "a later table doesn't let a lone hotel find the other figure that's withheld with its own" {
  with_server(() => {
    island = north_and_south(1, 1000, 1000)
    _ = publish_district_changes(island)
    expect public_figures(publish(island, [monthly("class", "2025-01")])) == twice("null null 6000")
  })
}

test "a sum of withheld figures is protected though it's a blank that keeps one from having a change" {
  with_server(() => {
    island = north_and_south(1, 1000, 10)
    for at in [0, 9] { _ = island.hotels[at].client.delete("/returns/2026-01") }

    id = publish(island, [with_change(monthly("district", "2026-01"))])
    expect public_figures(id) == twice("null null 1500 1500 5000")
    expect public_figures(publish(island, [monthly("class", "2025-01")])) == twice("null null 4020")
  })
}

test "a sum of withheld figures stays protected when the thresholds are loosened" {
  with_server(() => {
    island = island_of([
      trend("North", before: 1000, now: 500, count: 1),
      trend("North", before: 10, now: 500, count: 1),
      trend("South", before: 10, now: 500, count: 2),
      trend("North", before: none, now: 500, count: 1),
      trend("South", before: none, now: 500, count: 1),
      trend("West", before: 700, now: 500),
      trend("East", before: 300, now: 500, class: "Villa"),
    ])

    expect publish_district_changes(island) == twice("null null null -28.6 48.9")
    kill()
    start(["MAX_SHARE_PERCENT=99"])
    expect public_figures(publish(island, [monthly("class", "2025-01")])) == twice("null null 4030")
  })
}

test "a later table doesn't give away what a withheld change leaves of a group" {
  with_server(() => {
    island = island_of(
      [
        trend("East", before: 900, now: 100, count: 1),
        trend("South", before: 20, now: 100, count: 2),
        trend("West", before: 200, now: 100, class: "Villa"),
        trend("Capital", before: 500, now: 100, class: "Villa"),
        trend("Hills", before: 250, now: 100, count: 2),
        trend("North", before: 300, now: 100, count: 2),
      ]
        + ["East", "South", "Hills", "North"].map(district => {
          trend(district, before: none, now: 100, count: 2)
        })
    )

    districts = with_change(monthly("district", "2026-01"))
    coast = with_groups(districts, "row_groups", [group_form("Coast", ["East", "South", "West"])])
    id = publish(island, [coast, districts])
    expect public_changes(id, 0) == twice("-80.0 -35.1 null null -49.3")
    expect public_changes(id, 1) == twice("-80.0 null null null null null -49.3")

    // The villas less Capital would be West, and Coast less West is nearly all one hotel's.
    expect public_figures(publish(island, [monthly("class", "2025-01")])) == twice("null null 4140")
  })
}

test "a later table may give the sum of withheld figures, if that says nothing" {
  with_server(() => {
    island = north_and_south(2, 500, 1000)
    expect publish_district_changes(island) == twice("66.7 null null -28.6 0.0")
    expect public_figures(publish(island, [monthly("class", "2025-01")])) == twice("5100 900 6000")
  })
}

test "a later table may show the figures that only a blank kept from having a change" {
  with_server(() => {
    island = island_of([
      trend("East", before: 100, now: 110),
      trend("West", before: 300, now: 330),
      trend("North", before: 200, now: 210, count: 1),
      trend("North", before: 150, now: none, count: 2),
    ])

    expect public_figures(publish(island, [with_change(january())])) == twice("null null 990 1530")
    expect public_figures(publish(island, [january_before()])) == twice("300 500 900 1700")
  })
}
