// What each kind of caller can reach or tell, on every route.
import json
import server/access_test { Customer }
import server/request_search
import server/scenarios { anonymous, as_user }
import server/two_worlds
import ../main { with_server }
import ./calls {
  approve, invite_hotelier, invite_statistician, join, log_in, open_hotel, sheet_of_changes, stage,
}
import ./forms { group_form, hotel_form, january, table_form, with_change, with_groups }
import ./places { island_of, publish, seven_resorts, trend }

with scenarios

// A month is published once, so that's done here and not for each customer.
fn with_publication(scene: fn()) {
  with_server(() => {
    head = log_in("head")
    first = open_hotel(head, "first", "North", "Resort")
    for month in ["2025-12", "2026-01", "2026-12"] { _ = first.file(month, 100) }

    _ = head.post("/hotels", hotel_form("second", "South", "Inn"))
    sam = join("sam", invite_statistician(head, "sam"))
    december = [with_change(table_form("district", "class", "2026-12", "2026-12"))]
    expect approve(head, stage(sam, december).text_at("id")).status() == 200
    scene()
  })
}

// A customer is a hotel. Its set-up leaves a rejected release and a staged one.
fn set_up_customer(name: Str) -> Customer {
  head = log_in("head")
  hotelier = open_hotel(head, name, "North", "Resort")
  statistician = join("{name}-sam", invite_statistician(head, "{name}-sam"))
  invited = invite_hotelier(head, "{name}-spare", hotelier.hotel)
  change = json.object()
    .put("old_password", "{name}-spare password")
    .put("new_password", "{name}-spare new password")
  spare = as_user("{name}-spare")
    .with_login(join("{name}-spare", invited).post("/password", change.finish()))

  for month in ["2027-01", "2027-02"] { _ = hotelier.file(month, 100) }

  _ = hotelier.client.delete("/returns/2027-02")
  open_month = table_form("district", "class", "2027-01", "2027-01")
  by_row = with_groups(open_month, "row_groups", [group_form("All", ["North", "South"])])
  grouped = with_groups(by_row, "column_groups", [group_form("All", ["Inn", "Resort"], true)])
  rejected = stage(statistician, [with_change(grouped)]).text_at("id")
  _ = head.post("/releases/{rejected}/reject", `{"note":"Not yet"}`)
  _ = stage(statistician, [open_month])

  Customer {
    people: [hotelier.client],
    staff: [head, statistician],
    staff_only: ["/accounts/*", "/hotels/*", "/releases/*"],
    refused: [(statistician, "/accounts/*")],
    leavers: [(spare, head.new_request("DELETE", "/accounts/{invited.text_at("id")}", ""))],
  }
}

test "each route keeps hotels apart" {
  set_time_limit(5m)

  // An invitation's code works for whoever is handed it. Another test has that it ends with its
  // account.
  access_test.run(with_publication, set_up_customer, [
    :shared("/publications/*"),
    :shared_input("POST /join", "code"),
    :outlives_removal("POST /join"),
  ])
}

test "no sequence of requests breaks a rule, panics or gets a 500" (seed: request_search.Seed) {
  set_time_limit(5m)
  request_search.run(with_publication, seed, set_up_customer)
}

test "other hotels and the public can't tell how two blanks divide their sum" {
  set_time_limit(5m)
  two_worlds.run(with_server, worlds => {
    island = seven_resorts()
    (north, south) = (island.hotels[0], island.hotels[4])
    _ = worlds.secretly_either(
      owner: north.client,
      outsiders: [island.hotels[1].client, anonymous()],
      () => {
        _ = south.file("2026-01", 290)
        north.file("2026-01", 787)
      },
      () => {
        _ = south.file("2026-01", 330)
        north.file("2026-01", 747)
      },
    )
    _ = publish(island, [january()])
  })
}

test "other hotels and the public can't tell from the changes how two withheld figures divide" {
  set_time_limit(5m)
  two_worlds.run(with_server, worlds => {
    island = island_of([
      trend("North", before: 100, now: 100, count: 1),
      trend("North", before: none, now: 100, count: 2),
      trend("South", before: 200, now: 200),
      trend("West", before: 300, now: 330),
    ])

    (north, south) = (island.hotels[0], island.hotels[3])
    _ = worlds.secretly_either(
      owner: north.client,
      outsiders: [island.hotels[6].client, anonymous()],
      () => {
        _ = south.file("2025-01", 190)
        north.file("2025-01", 110)
      },
      () => {
        _ = south.file("2025-01", 230)
        north.file("2025-01", 70)
      },
    )
    id = publish(island, [with_change(january())])
    expect sheet_of_changes(id)[1..]
      == ["North,x,x", "South,x,x", "West,10.0,10.0", "Total,18.1,18.1"]

    account = island.head.get("/accounts").text_at("accounts.0.id")
    for outsider in [island.hotels[6].client, anonymous()] {
      _ = outsider.delete("/returns/2025-01")
      _ = outsider.delete("/accounts/{account}")
    }
  })
}

test "other hotels and the public can't tell whether a hotel has filed" {
  two_worlds.run(with_server, worlds => {
    head = log_in("head")
    palms = open_hotel(head, "palms", "North", "Resort")
    reef = open_hotel(head, "reef", "North", "Resort")
    _ = worlds.secretly(
      owner: palms.client,
      outsiders: [reef.client, anonymous()],
      () => palms.file("2027-01", 100),
    )

    account = head.get("/accounts").text_at("accounts.0.id")
    for outsider in [reef.client, anonymous()] {
      _ = outsider.delete("/returns/2027-01")
      _ = outsider.delete("/accounts/{account}")
    }
  })
}
