// Protecting hotels that have changed their district or class.
import tasks
import server/scenarios { anonymous }
import ../main { with_minimum, with_server }
import ./calls { approve, public_figures, stage }
import ./forms { february, hotel_form, january, table_form, two_months }
import ./places { Island, Place, equal_hotels, island_of, publish }

with scenarios

test "a quarter less January doesn't give away one hotel, or two, that were regraded meanwhile" {
  count = each(1, 2)
  with_server(() => {
    island = island_of([
      Place { district: "East", class: "Inn", hotels: [[100], [110], [120]] },
      Place { district: "West", class: "Inn", hotels: [[200; 3], [210; 3], [220; 3]] },
      Place { district: "West", class: "Villa", hotels: [[300; 3], [310; 3], [320; 3]] },
    ])

    for at, inn in island.hotels[..count] {
      _ = inn.file("2026-02", 81)
      _ = island.head.put("/hotels/{inn.hotel}", hotel_form("hotel{at}", "East", "Villa"))
      expect inn.file("2026-03", 122).text_at("class") == "Villa"
    }

    first = publish(island, [january()])
    expect public_figures(first) == "[[330,0,330],[630,930,1560],[960,930,1890]]"

    quarter = publish(island, [table_form("district", "class", "2026-01", "2026-03")])
    totals = "[{2220 + 81 * count},{2790 + 122 * count},{5010 + 203 * count}]"
    expect public_figures(quarter) == "[[null,null,null],[null,null,null],{totals}]"
    expect island.head.get("/releases/{quarter}").text_at("tables.0.cells.0.2.blank.explanation")
      == "It would give away a sum or other combination of "
        + "East / Inn in 2026-02; East / Villa in 2026-03."
  })
}

// Four of each class, and then some more inns, of which the second and the third are regraded after
// December. Only those inns have guests in February. `in_december` files that month's returns.
fn regraded_inns(february: [Int], in_december: fn(Island)) -> Island {
  classes: List<Text> = ["Inn", "Villa", "Resort"]
  island = island_of(
    classes.map(class => equal_hotels("East", class, 4, []))
      + [equal_hotels("East", "Inn", february.size, [])]
  )

  in_december(island)
  for (at, class) in [(13, "Villa"), (14, "Resort")] {
    _ = island.head.put("/hotels/{island.hotels[at].hotel}", hotel_form("hotel{at}", "East", class))
  }

  for at, hotel in island.hotels {
    _ = hotel.file("2026-01", 100)
    _ = hotel.file("2026-02", if at < 12 { 0 } else { february[at - 12] })
  }

  island
}

fn file_december(island: Island, is_published: Bool) {
  for hotel in island.hotels { _ = hotel.file("2025-12", 100) }

  if is_published {
    _ = publish(island, [table_form("district", "class", "2025-12", "2025-12")])
  }
}

const both_januaries = "[[500,500,500,1500],[500,500,500,1500]]"
const all_blank = "[[null,null,null,null],[null,null,null,null]]"

test "too few hotels are protected if they shared a class in a month that's in no linked table" {
  is_published = each(true, false)
  with_minimum(4, () => {
    island = regraded_inns([200, 210, 220], it => file_december(it, is_published))
    expect public_figures(publish(island, [january()])) == both_januaries
    expect public_figures(publish(island, [two_months("district", "class")])) == all_blank
    expect public_figures(publish(island, [february()])) == all_blank
  })
}

test "two tables of one release don't give away too few hotels that once shared a class" {
  with_minimum(4, () => {
    island = regraded_inns([200, 210, 220], it => file_december(it, false))
    id = publish(island, [january(), two_months("district", "class")])
    expect not (public_figures(id, 0).contains("1500") and public_figures(id, 1).contains("2130"))
  })
}

test "the sum of enough regraded hotels is shown" {
  with_minimum(4, () => {
    island = regraded_inns([200, 210, 220, 230], it => file_december(it, true))
    for (table, total) in [
      (january(), 1600),
      (two_months("district", "class"), 2460),
      (february(), 860),
    ] {
      expect public_figures(publish(island, [table])).ends_with(",{total}]]")
    }
  })
}

// Files a return as an inn, for a month that no table has, and leaves the hotel in `class`.
fn file_as_inn(island: Island, at: Int, class: Str, nights: Int = 100) {
  hotel = island.hotels[at]
  _ = island.head.put("/hotels/{hotel.hotel}", hotel_form("hotel{at}", "East", "Inn"))
  expect hotel.file("2026-06", nights).status() == 200
  _ = island.head.put("/hotels/{hotel.hotel}", hotel_form("hotel{at}", "East", class))
}

test "a return of another month outdates a release just if it changes its blanks" {
  nights = each(100, 0)
  with_minimum(4, () => {
    island = regraded_inns([200, 210, 220], _ => {})
    _ = publish(island, [january()])
    id = stage(island.sam, [two_months("district", "class")]).text_at("id")
    expect island.head.get("/releases/{id}/preview").contains("2130")

    file_as_inn(island, 13, "Villa")
    file_as_inn(island, 14, "Resort", nights)
    approval = approve(island.head, id)
    expect if nights > 0 {
      approval.text_at("error") == "outdated"
    } else {
      approval.status() == 200
    }
  })
}

test "a return that's saved while the head approves is reckoned with, if it's saved first" {
  class = each("Inn", "Lodge")
  with_minimum(4, () => {
    island = regraded_inns([200, 210, 220], _ => {})
    _ = publish(island, [january()])
    id = stage(island.sam, [two_months("district", "class")]).text_at("id")
    file_as_inn(island, 13, "Villa")
    last = island.hotels[14]
    _ = island.head.put("/hotels/{last.hotel}", hotel_form("hotel14", "East", class))

    replies = simulate(only: [], () => tasks.map_index(2, at => {
      if at == 0 { return approve(island.head, id) }
      expect last.file("2026-06", 100).status() == 200
      anonymous().get("/publications/{id}")
    }))

    // As a lodge, it changes no blank.
    is_outdated = class == "Inn" and replies[1].status() == 404
    expect replies[0].status() == if is_outdated { 409 } else { 200 }
  })
}
