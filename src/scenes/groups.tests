// Tables that combine districts or classes in groups.
import csv
import random
import server/scenarios { anonymous, kill, start }
import ../main { with_server }
import ./calls { approve, open_hotel, public_figures, stage }
import ./forms { group_form, hotel_form, january, january_in, mistyped, two_months, with_groups }
import ./places { Island, Place, equal_hotels, explanation_of, island_of, publish }

with scenarios

// East and South are too small to publish by class.
fn four_districts() -> Island {
  island_of([
    equal_hotels("Capital", "Inn", 3, [400]),
    equal_hotels("Capital", "Resort", 3, [1000]),
    equal_hotels("East", "Inn", 2, [50]),
    equal_hotels("East", "Resort", 2, [500]),
    equal_hotels("South", "Inn", 2, [60]),
    equal_hotels("South", "Resort", 2, [400]),
    equal_hotels("West", "Inn", 3, [300]),
    equal_hotels("West", "Resort", 3, [900]),
  ])
}

const with_rest = "[[1200,3000,4200],[220,1800,2020],[900,2700,3600],[2320,7500,9820]]"

test "a group is published with its members, whatever happens to the register" {
  is_amended = each(false, true)
  with_server(() => {
    island = four_districts()
    id = stage(island.sam, [january_in([group_form("Rest", ["south", "East"])])]).text_at("id")
    if is_amended {
      for at in 10..14 {
        form = hotel_form("hotel{at}", "West", if at < 12 { "Inn" } else { "Resort" })
        expect island.head.put("/hotels/{island.hotels[at].hotel}", form).status() == 200
      }
    }

    expect approve(island.head, id).int_at("blanks") == 0
    expect public_figures(id) == with_rest
    for path in ["/releases/{id}", "/releases/{id}/preview", "/publications/{id}"] {
      seen = island.head.get(path)
      expect seen.json_at("tables.0.rows") == `["Capital","Rest","West","Total"]`
      expect seen.json_at("tables.0.row_groups")
        == `[{"name":"Rest","members":["East","South"],"subtotal":false}]`
      expect not seen.contains("column_groups")
    }

    sheet = csv.rows(anonymous().get("/publications/{id}/tables/1/csv").body, ',')
    expect sheet[2] == ["Rest (East + South)", "220", "1800", "2020"]
  })
}

test "a subtotal is published after its members" {
  with_server(() => {
    id = publish(four_districts(), [january_in([group_form("Rest", ["south", "East"], true)])])
    published = anonymous().get("/publications/{id}")
    expect published.json_at("tables.0.rows") == `["Capital","East","South","Rest","West","Total"]`
    expect published.json_at("tables.0.row_groups.0.subtotal") == "true"
    expect public_figures(id)
      == "[[1200,3000,4200],[null,null,1100],[null,null,920],"
        + "[220,1800,2020],[900,2700,3600],[2320,7500,9820]]"
  })
}

test "a group that makes no sense is refused by name, and stages nothing" {
  with_server(() => {
    island = four_districts()
    rest = group_form("Rest", ["East", "South"])
    refused: List<(Text, Text)> = [
      ("Rest", january_in([group_form("Rest", [])])),
      ("Rest", january_in([group_form("Rest", ["East"])])),
      ("Rest", january_in([group_form("Rest", ["East", "east"])])),
      ("Rest", january_in([group_form("Rest", ["East", "Suoth"])])),
      ("Rest", january_in([group_form("Rest", ["East", "Inn"])])),
      ("Leeward", january_in([rest, group_form("Leeward", ["South", "West"])])),
      ("rest", january_in([rest, group_form("rest", ["Capital", "West"])])),
      ("total", january_in([group_form("total", ["East", "South"])])),
      ("West", january_in([group_form("West", ["East", "South"])])),
      ("East", january_in([group_form("East", ["East", "South"])])),
      ("Rest", with_groups(january("month", "district"), "row_groups", [rest])),
      ("Rest", with_groups(january("district", "month"), "column_groups", [rest])),
      ("Rest", with_groups(january(), "column_groups", [rest])),
    ]

    for (name, table) in refused {
      reply = stage(island.sam, [january(), table])
      expect reply.status() == 400 and reply.text_at("error") == "bad_group"
      expect reply.text_at("message").contains("The group “{name}”")
      expect reply.text_at("field").starts_with("tables[1].")
    }

    expect island.head.get("/releases").int_at("releases.size") == 0
    expect stage(island.hotels[0].client, [refused[0].1]).status() == 403
  })
}

test "a member may have only a hotel, or only returns, and the two sides' names are apart" {
  with_server(() => {
    island = four_districts()
    _ = island.head.post("/hotels", hotel_form("New", "Hills", "Inn"))
    moved = open_hotel(island.head, "moved", "Cays", "Inn")
    _ = moved.file("2025-06", 10)
    _ = island.head.put("/hotels/{moved.hotel}", hotel_form("moved", "West", "Inn"))
    expect stage(island.sam, [january_in([group_form("Cays", ["East", "South"])])]).status() == 400

    id = publish(island, [
      january_in([group_form("Rest", ["East", "South", "Hills"])]),
      with_groups(
        january_in([group_form("Inn", ["East", "South"]), group_form("Away", ["Hills", "Cays"])]),
        "column_groups",
        [group_form("Away", ["Resort", "Inn"])],
      ),
    ])

    published = anonymous().get("/publications/{id}")
    expect public_figures(id) == with_rest
    expect published.json_at("tables.0.row_groups.0.members") == `["East","Hills","South"]`
    expect published.int_at("tables.1.row_groups.size") == 1
    expect public_figures(id, 1) == "[[4200,4200],[2020,2020],[3600,3600],[9820,9820]]"
  })
}

test "however a group's names are mistyped, they're the same names" (seed: u64) {
  var rng = random.new(seed)
  with_server(() => {
    island =
      island_of([equal_hotels("Côte Est", "Inn", 1, [5]), equal_hotels("West", "Inn", 1, [5])])
    members = [mistyped(edit rng, "West"), mistyped(edit rng, "Côte Est")]
    id = stage(island.sam, [january_in([group_form("Rest", members)])]).text_at("id")
    expect island.head.get("/releases/{id}").json_at("tables.0.row_groups.0.members")
      == `["Côte Est","West"]`
    for name in ["Total", "Côte Est"] {
      group = group_form(mistyped(edit rng, name), members)
      expect stage(island.sam, [january_in([group])]).text_at("error") == "bad_group"
    }
  })
}

test "a release's cells are counted as if every group were a subtotal" {
  with_server(() => {
    island = island_of(List.filled_by(30, at => equal_hotels("D{at}", "C{at}", 1, [5])))
    halves = ["D", "C"].map(side => [0, 15].map(first => {
      group_form("From {first}", List.filled_by(15, at => "{side}{first + at}"))
    }))

    // With its members, that's 33 by 33 cells. 18 tables have 19,602 of them.
    table = with_groups(january_in(halves[0]), "column_groups", halves[1])
    expect stage(island.sam, List.filled(19, table)).text_at("error") == "too_many_cells"
    expect stage(island.sam, List.filled(18, table)).status() == 201
  })
}

test "every table of a release can have groups of long names" {
  with_server(() => {
    names = List.filled_by(40, at => "{at}".pad_end(100, 'x'))
    island = island_of(names.map(name => equal_hotels(name, "Inn", 1, [5])))
    expect stage(island.sam, List.filled(20, january_in([group_form("All", names)]))).status()
      == 201
  })
}

test "a hotel that was regraded within a group counts once in it" {
  with_server(() => {
    island = island_of([
      Place { district: "East", class: "Inn", hotels: [[40], [50, 50]] },
      equal_hotels("North", "Inn", 3, [100, 100]),
      equal_hotels("West", "Villa", 3, [200, 200]),
    ])

    regraded = island.hotels[0]
    _ = island.head.put("/hotels/{regraded.hotel}", hotel_form("hotel0", "East", "Villa"))
    expect regraded.file("2026-02", 45).text_at("class") == "Villa"

    small = group_form("Small", ["Inn", "Villa"])
    id = publish(island, [with_groups(two_months("district", "class"), "column_groups", [small])])
    expect public_figures(id) == "[[null,null],[null,null],[1200,1200],[1985,1985]]"

    seen = island.head.get("/releases/{id}")
    expect seen.json_at("tables.0.columns") == `["Small","Total"]`
    expect seen.json_at("tables.0.column_groups")
      == `[{"name":"Small","members":["Inn","Villa"],"subtotal":false}]`
    expect seen.int_at("tables.0.cells.0.0.contributors") == 2
    expect seen.text_at("tables.0.cells.0.0.blank.reason") == "too_few_contributors"
  })
}

test "three groupings of the districts don't give away one that a hotel dominates" {
  with_server(() => {
    island = island_of([
      equal_hotels("East", "Inn", 3, [10]),
      equal_hotels("East", "Resort", 1, [900]),
      equal_hotels("North", "Inn", 3, [1000]),
      equal_hotels("South", "Inn", 3, [800]),
      equal_hotels("West", "Inn", 3, [600]),
    ])

    pairings: List<List<Text>> = [
      [group_form("EN", ["East", "North"]), group_form("SW", ["South", "West"])],
      [group_form("ES", ["East", "South"]), group_form("NW", ["North", "West"])],
      [group_form("EW", ["East", "West"]), group_form("NS", ["North", "South"])],
    ]

    id = publish(
      island,
      pairings.map(groups => with_groups(january("district", "month"), "row_groups", groups)),
    )
    expect public_figures(id, 0) == "[[null,null],[null,null],[8130,8130]]"
    expect public_figures(id, 1) == "[[3330,3330],[4800,4800],[8130,8130]]"
    expect public_figures(id, 2) == "[[2730,2730],[5400,5400],[8130,8130]]"
    for row in 0..2 {
      expect explanation_of(island, id, 0, row)
        == "It would give away East / 2026-01, which is sensitive."
    }
  })
}

fn six_districts() -> Island {
  island_of([
    equal_hotels("East", "Inn", 1, [900]),
    equal_hotels("South", "Inn", 2, [20]),
    equal_hotels("West", "Inn", 3, [200]),
    equal_hotels("Capital", "Inn", 3, [500]),
    equal_hotels("Hills", "Inn", 2, [250]),
    equal_hotels("North", "Inn", 2, [300]),
  ])
}

fn coast_and_inland() -> Text {
  january_in([
    group_form("Coast", ["East", "South", "West"]),
    group_form("Inland", ["Capital", "Hills", "North"]),
  ])
}

const east_and_south = "It would give away the part of a group that's made up of East / Inn in 2026-01; South / Inn in 2026-01."

test "a later table doesn't show what would leave too little of a published group" {
  with_server(() => {
    island = six_districts()
    expect public_figures(publish(island, [coast_and_inland()]))
      == "[[1540,1540],[2600,2600],[4140,4140]]"

    id = publish(island, [january()])
    expect public_figures(id) == "[[1500,1500]," + "[null,null],".repeat(5) + "[4140,4140]]"
    expect explanation_of(island, id, 0, 5) == east_and_south
  })
}

test "a group is hidden if a published table would leave too little of it" {
  with_server(() => {
    island = six_districts()
    expect public_figures(publish(island, [january()]))
      == "[[1500,1500]," + "[null,null],".repeat(4) + "[600,600],[4140,4140]]"

    id = publish(island, [coast_and_inland()])
    expect public_figures(id) == "[[null,null],[null,null],[4140,4140]]"
    for row in 0..2 { expect explanation_of(island, id, 0, row) == east_and_south }
  })
}

test "a cell that's already known is named, and can be grouped with another" {
  with_server(() => {
    island = island_of([
      equal_hotels("East", "Inn", 3, [100]),
      equal_hotels("North", "Inn", 4, [300]),
      equal_hotels("West", "Inn", 4, [200]),
    ])

    _ = publish(island, [january()])
    kill()
    start(["MIN_CONTRIBUTORS=4"])
    for table in [january(), january_in([group_form("Coast", ["East", "West"], true)])] {
      refused = stage(island.sam, [table])
      expect refused.status() == 409 and refused.text_at("error") == "already_known"
      expect refused.text_at("message").contains("East / Inn")
    }

    id = publish(island, [january_in([group_form("Coast", ["East", "West"])])])
    expect public_figures(id) == "[[1100,1100],[1200,1200],[2300,2300]]"
  })
}
