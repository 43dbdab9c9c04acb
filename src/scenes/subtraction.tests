// What a reader could find by subtracting one table or release from another.
import server/scenarios { anonymous, kill, start }
import ../main { with_minimum, with_server }
import ./calls { approve, log_in, public_figures, stage }
import ./forms { january, table_form, two_months }
import ./places {
  Island, Place, equal_hotels, explanation_of, island_of, island_with, publish, seven_resorts,
}

with scenarios

test "a later release doesn't give away a blank by its difference from an earlier one" {
  with_server(() => {
    island = seven_resorts()
    _ = island.hotels[1].file("2026-02", 55)
    both_months = [two_months("district", "class")]
    staged_early = stage(island.sam, both_months).text_at("id")
    expect island.head.get("/releases/{staged_early}/preview").json_at("tables.0.guest_nights")
      == "[[1855,1855],[null,null],[null,null],[3562,3562]]"

    // With January public, those figures would show February's only return.
    _ = publish(island, [january()])
    expect approve(island.head, staged_early).text_at("error") == "outdated"
    later = publish(island, both_months)
    expect anonymous().get("/publications/{later}").json_at("tables.0.guest_nights")
      == "[[null,null],[null,null],[null,null],[null,null]]"
  })
}

test "releases are linked through a table that shares a month with each" {
  with_server(() => {
    island = seven_resorts()
    for hotel in island.hotels { _ = hotel.file("2025-11", 100) }

    _ = island.hotels[1].file("2025-12", 55)
    _ = publish(island, [table_form("class", "district", "2025-11", "2026-01")])
    _ = publish(island, [table_form("class", "district", "2025-11", "2025-11")])

    // The second shares no month with this one, but the three together would show December.
    last = publish(island, [january("class", "district")])
    expect anonymous().get("/publications/{last}").json_at("tables.0.guest_nights.1")
      == "[null,null,null,null]"
  })
}

test "a cell that's already public can't be hidden by a stricter setting" {
  with_server(() => {
    island = seven_resorts()
    _ = publish(island, [january()])

    kill()
    start(["MIN_CONTRIBUTORS=4"])
    refused = stage(island.sam)
    expect refused.text_at("error") == "already_known" and refused.text_at("field") == "tables[0]"
    expect refused.text_at("message")
      == "tables[0]: The sensitive cell East / Resort can be worked out from earlier publications."
  })
}

// Publishes January, February, March and then the quarter, and returns their ids. The rows are
// East, North and West.
fn publish_quarter(east: List<List<Int>>) -> List<Text> {
  island = island_of([
    Place { district: "East", class: "Guesthouse", hotels: east },
    Place { district: "North", class: "Guesthouse", hotels: [[300; 3], [310; 3], [320; 3]] },
    Place { district: "West", class: "Guesthouse", hotels: [[200; 3], [210; 3], [220; 3]] },
  ])

  [(1, 1), (2, 2), (3, 3), (1, 3)].map(((from, through)) => {
    publish(island, [table_form("district", "class", "2026-0{from}", "2026-0{through}")])
  })
}

test "a quarter less January doesn't give away the one hotel that stayed open" {
  with_server(() => {
    ids = publish_quarter([[100, 81, 122], [110, 0, 0], [120, 0, 0]])
    expect ids.map(id => public_figures(id)) == [
      "[[330,330],[930,930],[630,630],[1890,1890]]",
      "[[null,null],[930,930],[null,null],[1641,1641]]",
      "[[null,null],[930,930],[null,null],[1682,1682]]",
      "[[null,null],[2790,2790],[null,null],[5213,5213]]",
    ]

    seen = log_in("head").get("/releases/{ids[3]}")
    expect seen.text_at("tables.0.cells.0.0.blank.reason") == "prevents_subtraction"
    expect seen.text_at("tables.0.cells.0.0.blank.explanation")
      == "It would give away East / Guesthouse in 2026-02 and 2026-03, taken together."
  })
}

test "a hotel's sum is protected over months that aren't adjacent" {
  with_server(() => {
    ids = publish_quarter([[81, 100, 122], [0, 110, 0], [0, 120, 0]])
    expect public_figures(ids[1]) == "[[330,330],[930,930],[630,630],[1890,1890]]"
    expect public_figures(ids[3]) == "[[null,null],[2790,2790],[null,null],[5213,5213]]"
  })
}

test "a quarter less January doesn't give away two hotels' sum" {
  with_server(() => {
    ids = publish_quarter([[100, 81, 122], [110, 90, 95], [120, 0, 0]])
    expect public_figures(ids[3]) == "[[null,null],[2790,2790],[null,null],[5398,5398]]"
  })
}

test "a quarter has no blank if each of its months was fit to publish" {
  with_server(() => {
    ids = publish_quarter([[100, 81, 122], [110, 90, 95], [120, 70, 75]])
    expect not ids.any(id => public_figures(id).contains("null"))
    expect public_figures(ids[3]) == "[[863,863],[2790,2790],[1890,1890],[5543,5543]]"
  })
}

// Stages district by class, and returns why North / Budget is blank in it.
fn reason_for_north_budget(island: Island) -> Text {
  staged = stage(island.sam, [two_months("district", "class")])
  expect staged.status() == 201
  island.head.get("/releases/{staged.text_at("id")}").text_at("tables.0.cells.0.0.blank.reason")
}

test "the totals of two tables in one release don't differ by one hotel" {
  with_server(() => {
    island = island_with([[40, 47]])
    id = publish(island, [two_months("district", "month"), two_months("class", "month")])
    expect public_figures(id, 0) == "[[400,437,837],[210,225,435],[610,662,1272]]"
    expect public_figures(id, 1) == "[[null,null,null],[null,null,null],[610,662,1272]]"
    expect reason_for_north_budget(island) == "too_few_contributors"
  })
}

test "the totals of two releases don't differ by one hotel" {
  with_server(() => {
    island = island_with([[40, 47]])
    expect public_figures(publish(island, [two_months("district", "month")]))
      == "[[400,437,837],[210,225,435],[610,662,1272]]"
    expect public_figures(publish(island, [two_months("class", "month")]))
      == "[[null,null,null],[null,null,null],[610,662,1272]]"
    expect reason_for_north_budget(island) == "too_few_contributors"
  })
}

test "the totals of two tables don't differ by a sum that one hotel dominates" {
  with_server(() => {
    island = island_with([[90, 95], [5, 5], [6, 6]])
    id = publish(island, [two_months("district", "month"), two_months("class", "month")])
    expect public_figures(id, 0) == "[[461,496,957],[210,225,435],[671,721,1392]]"
    expect public_figures(id, 1) == "[[null,null,null],[null,null,null],[671,721,1392]]"
    expect island.head.get("/releases/{id}").text_at("tables.1.cells.1.2.blank.explanation")
      == "It would give away North / Budget in 2026-01 and 2026-02, taken together."
    expect reason_for_north_budget(island) == "dominant_contributor"
  })
}

test "a district's total doesn't give away its one open hotel, beside a class that was shut" {
  with_server(() => {
    island = island_of([
      Place { district: "East", class: "Inn", hotels: [[100, 81, 122], [110, 0, 0], [120, 0, 0]] },
      Place { district: "East", class: "Villa", hotels: [[50, 0, 0], [60, 0, 0], [70, 0, 0]] },
      Place { district: "West", class: "Inn", hotels: [[200; 3], [210; 3], [220; 3]] },
      Place { district: "West", class: "Villa", hotels: [[300; 3], [310; 3], [320; 3]] },
    ])

    first = publish(island, [january()])
    expect public_figures(first) == "[[330,180,510],[630,930,1560],[960,1110,2070]]"

    // East's 713, less January's 510, would be the open inn's 203.
    quarter = publish(island, [table_form("district", "class", "2026-01", "2026-03")])
    expect public_figures(quarter) == "[[null,null,null],[null,null,null],[2423,2970,5393]]"
    expect island.head.get("/releases/{quarter}").text_at("tables.0.cells.0.2.blank.explanation")
      == "It would give away East / Inn in 2026-02 and 2026-03, taken together."
    expect stage(island.sam, [table_form("district", "class", "2026-02", "2026-03")]).status()
      == 201
  })
}

test "the totals of two tables don't differ by a dominated sum and a hotel that was shut" {
  with_server(() => {
    island = island_of([
      Place { district: "North", class: "Luxury", hotels: [[100, 110], [120, 130], [140, 150]] },
      Place { district: "North", class: "Budget", hotels: [[90, 95], [5, 5], [6, 6]] },
      Place { district: "South", class: "Budget", hotels: [[60, 65], [70, 75], [80, 85]] },
      Place { district: "South", class: "Luxury", hotels: [[0, 0]] },
    ])

    // North's 957, less Luxury's 750, would be the budget hotels' 207.
    id = publish(island, [two_months("district", "month"), two_months("class", "month")])
    expect public_figures(id, 0) == "[[461,496,957],[210,225,435],[671,721,1392]]"
    expect public_figures(id, 1) == "[[null,null,null],[null,null,null],[671,721,1392]]"
  })
}

// Publishes January and then the quarter, and returns the quarter's id. Only one of East's inns
// stays open after January.
fn publish_quarter_with(east_villas: List<List<Int>>) -> Text {
  island = island_of([
    Place { district: "East", class: "Inn", hotels: [[100, 81, 122], [110, 0, 0], [120, 0, 0]] },
    Place { district: "East", class: "Villa", hotels: east_villas },
    Place { district: "North", class: "Inn", hotels: [[300; 3], [300; 3], [300; 3]] },
    Place { district: "North", class: "Villa", hotels: [[250; 3], [250; 3], [250; 3]] },
    Place { district: "West", class: "Inn", hotels: [[200; 3], [200; 3], [200; 3]] },
    Place { district: "West", class: "Villa", hotels: [[150; 3], [150; 3], [150; 3]] },
  ])

  first = publish(island, [january()])
  expect public_figures(first) == "[[330,180,510],[900,750,1650],[600,450,1050],[1830,1380,3210]]"
  publish(island, [table_form("district", "class", "2026-01", "2026-03")])
}

test "a quarter less January doesn't give away the sum of one inn and one villa" {
  with_server(() => {
    quarter = publish_quarter_with([[50, 70, 90], [60, 0, 0], [70, 0, 0]])
    expect public_figures(quarter)
      == "[[null,null,null],[2700,2250,4950],[null,null,null],[5033,3940,8973]]"

    seen = log_in("head").get("/releases/{quarter}")
    expect seen.text_at("tables.0.cells.2.2.blank.reason") == "prevents_subtraction"
    expect seen.text_at("tables.0.cells.2.2.blank.explanation")
      == "It would give away a sum or other combination of "
        + "East / Inn in 2026-02 and 2026-03; East / Villa in 2026-02 and 2026-03."
  })
}

test "a quarter less January may give the sum of one inn and two villas" {
  with_server(() => {
    expect public_figures(publish_quarter_with([[50, 70, 90], [60, 65, 75], [70, 0, 0]]))
      == "[[null,null,1013],[2700,2250,4950],[null,null,3150],[5033,4080,9113]]"
  })
}

test "a row and a column don't give away the difference between two lone hotels" {
  with_server(() => {
    island = island_of([
      Place { district: "North", class: "Inn", hotels: [[40]] },
      Place { district: "North", class: "Resort", hotels: [[300], [300], [300]] },
      Place { district: "North", class: "Villa", hotels: [[1000], [1000], [1000]] },
      Place { district: "South", class: "Inn", hotels: [[50], [50], [50]] },
      Place { district: "South", class: "Resort", hotels: [[250]] },
      Place { district: "South", class: "Villa", hotels: [[1100], [1100], [1100]] },
      Place { district: "West", class: "Inn", hotels: [[400], [400], [400]] },
      Place { district: "West", class: "Resort", hotels: [[500], [500], [500]] },
      Place { district: "West", class: "Villa", hotels: [[1200], [1200], [1200]] },
    ])

    // With West's 1500, (2650 - 1500) - (3940 - 3000) would be South's resort less North's inn.
    id = publish(island, [january()])
    expect public_figures(id)
      == "[[null,null,3000,3940],[null,null,3300,3700],[null,null,3600,6300],"
        + "[1390,2650,9900,13940]]"
    expect island.head.get("/releases/{id}").text_at("tables.0.cells.2.1.blank.explanation")
      == "It would give away a sum or other combination of "
        + "North / Inn in 2026-01; South / Resort in 2026-01."
  })
}

test "a blank that a search had no time for doesn't name a sum that's no secret" {
  open = "AFGQ AFIL EFMN AHIN ADNO DFMQ DEMP GJLM DFHL DGJQ DHJP CEIL CHMP BKMQ KLMO BLOP"
  months = List.filled_by(16, at => "{2024 + at / 12}-{(1 + at % 12).zero_pad(2)}")
  with_minimum(7, () => {
    island = island_of([equal_hotels("East", "Inn", 17, [])])
    for at, letters in open.split(' ') {
      for number, hotel in island.hotels {
        _ = hotel.file(months[at], if letters.has(u8('A' + number)) { 100 } else { 0 })
      }
    }

    tables = List.filled_by(14, at => table_form("district", "class", months[at], months[at + 2]))
    expect explanation_of(island, stage(island.sam, tables).text_at("id"), 13, 0).starts_with(
      "It would take too long to rule out that it gives away a figure of too few hotels, with "
        + "guests from East / Inn in "
    )
  })
}
