// Staging a release, and the head's decision on it.
import random
import tasks
import server/scenarios { TestClient, anonymous, kill, start }
import ../islands
import ../main { settings_for, with_server, with_settings }
import ./calls {
  approve, invite_statistician, join, log_in, open_hotel, public_figures, reject, stage,
}
import ./forms { january, table_form }
import ./places { Place, island_of, seven_resorts, three_inns }

with scenarios

test "the head sees each figure of a staged release, and the reason for each blank" {
  with_server(() => {
    island = seven_resorts()
    staged = stage(island.sam)
    expect staged.status() == 201 and staged.int_at("blanks") == 4
    expect island.head.get("/releases").text_at("releases.0.id") == staged.text_at("id")

    seen = island.head.get("/releases/{staged.text_at("id")}")
    expect seen.json_at("tables.0.rows") == `["East","North","South","Total"]`
    expect seen.json_at("tables.0.cells.0.0") == `{"guest_nights":1800,"contributors":3}`
    expect seen.int_at("tables.0.cells.1.0.guest_nights") == 777
    expect seen.text_at("tables.0.cells.1.0.blank.reason") == "too_few_contributors"
    expect seen.text_at("tables.0.cells.2.0.blank.reason") == "prevents_subtraction"
    expect seen.text_at("tables.0.cells.2.0.blank.explanation")
      == "It would give away North / Resort in table 1."
  })
}

test "only a statistician stages a release, and hotels can't see it" {
  with_server(() => {
    island = seven_resorts()
    hotel = island.hotels[0].client
    expect stage(island.head).status() == 403 and stage(hotel).status() == 403

    id = stage(island.sam).text_at("id")
    expect hotel.get("/releases/{id}").status() == 403 and hotel.get("/releases").status() == 403
    expect anonymous().get("/releases/{id}").status() == 401
  })
}

test "tables that make no sense are refused" {
  with_server(() => {
    sam = seven_resorts().sam
    expect stage(sam, []).status() == 400
    expect stage(sam, [january("class", "class")]).status() == 400
    expect stage(sam, [january("class", "hotel")]).status() == 400
    expect stage(sam, [table_form("class", "month", "2026-02", "2026-01")]).status() == 400
    expect stage(sam, [table_form("class", "month", "2023-02", "2026-01")]).text_at("error")
      == "no_returns"
    expect stage(sam, [table_form("class", "month", "2023-01", "2026-01")]).text_at("error")
      == "too_many_months"
  })
}

test "the thresholds are settings" {
  with_settings(["MAX_SHARE_PERCENT=35"], () => {
    island = seven_resorts()
    seen = island.head.get("/releases/{stage(island.sam).text_at("id")}")
    expect seen.text_at("tables.0.cells.0.0.blank.explanation")
      == "One hotel has more than 35% of it."
  })
}

test "a release is public once the head approves it, with nothing of what's hidden" {
  with_server(() => {
    island = seven_resorts()
    id = stage(island.sam).text_at("id")
    preview = island.head.get("/releases/{id}/preview")
    expect approve(island.sam, id).status() == 403
    expect anonymous().get("/publications/{id}").status() == 404
    expect anonymous().get("/publications").int_at("publications.size") == 0

    expect approve(island.head, id).text_at("status") == "published"
    expect approve(island.head, id).status() == 409
    expect anonymous().get("/publications").text_at("publications.0.id") == id

    published = anonymous().get("/publications/{id}").body
    expect published == preview.body and preview.header("content-type") == "application/json"
    expect published
      == `{"title":"Guest nights","tables":[{"title":"By district and class",`
        + `"from":"2026-01","through":"2026-01","rows":["East","North","South","Total"],`
        + `"columns":["Resort","Total"],`
        + `"guest_nights":[[1800,1800],[null,null],[null,null],[3507,3507]]}]}`
  })
}

test "a rejected release is never published, and the statistician sees why" {
  with_server(() => {
    island = seven_resorts()
    id = stage(island.sam).text_at("id")
    expect island.sam.post("/releases/{id}/reject", `{"note":"No"}`).status() == 403
    expect island.head.post("/releases/{id}/reject", `{"note":"Add months"}`).status() == 200

    expect approve(island.head, id).status() == 409
    expect anonymous().get("/publications/{id}").status() == 404
    expect island.sam.get("/releases/{id}").text_at("release.note") == "Add months"
  })
}

test "the same figure filed again outdates a release, which can be rejected once, with a note" {
  with_server(() => {
    island = three_inns()
    id = stage(island.sam, [january()]).text_at("id")
    expect island.hotels[0].file("2026-01", 100).status() == 200
    expect island.head.get("/releases/{id}").text_at("release.status") == "outdated"

    for note in ["", "é".repeat(2_001)] { expect reject(island.head, id, note).status() == 400 }

    expect reject(island.head, id, "é".repeat(2_000)).status() == 200
    expect island.head.get("/releases/{id}").text_at("release.status") == "rejected"
    again = reject(island.head, id, "é".repeat(2_000))
    expect again.status() == 409 and again.text_at("error") == "already_decided"
  })
}

test "a release can't be approved once one of its returns has changed" {
  with_server(() => {
    island = seven_resorts()
    first = stage(island.sam).text_at("id")
    _ = island.hotels[1].file("2026-02", 1)
    expect island.head.get("/releases/{first}").text_at("release.status") == "staged"

    _ = island.hotels[1].file("2026-01", 501)
    expect island.head.get("/releases/{first}").text_at("release.status") == "outdated"
    expect approve(island.head, first).text_at("error") == "outdated"

    second = stage(island.sam).text_at("id")
    expect island.hotels[1].client.delete("/returns/2026-01").status() == 204
    expect approve(island.head, second).text_at("error") == "outdated"
  })
}

test "the head is told who hasn't filed, and a published month takes no more changes" {
  with_server(() => {
    island = seven_resorts()
    late = open_hotel(island.head, "late", "East", "Resort")
    id = stage(island.sam).text_at("id")
    expect island.head.get("/releases/{id}").json_at("missing_returns")
      == `[{"month":"2026-01","hotels":["late"]}]`

    expect approve(island.head, id).status() == 200
    expect late.file("2026-01", 5).text_at("error") == "month_closed"
    expect island.hotels[1].file("2026-01", 5).status() == 409
    expect island.hotels[1].client.delete("/returns/2026-01").status() == 409
    expect late.file("2026-02", 5).status() == 200
  })
}

// With `only: []` there are no faults, and just the order of the server's tasks changes.
test "a correction that races with staging and approval is either counted or refused" {
  with_server(() => {
    island = seven_resorts()
    replies = simulate(only: [], () => tasks.map_index(2, at => {
      if at == 0 { return island.hotels[1].file("2026-01", 501) }
      approve(island.head, stage(island.sam).text_at("id"))
    }))

    (correction, approval) = (replies[0], replies[1])
    if approval.status() == 200 {
      expect correction.status() == 200 or correction.text_at("error") == "month_closed"
      east = anonymous()
        .get("/publications/{approval.text_at("id")}")
        .int_at("tables.0.guest_nights.0.0")
      expect east == if correction.status() == 200 { 1801 } else { 1800 }
    } else {
      expect approval.text_at("error") == "outdated" and correction.status() == 200
    }
  })
}

test "of two approvals and a correction of one month at the same time, just one succeeds" {
  with_server(() => {
    head = log_in("head")
    palms = open_hotel(head, "palms", "North", "Resort")
    _ = palms.file("2026-01", 100)
    sam = join("sam", invite_statistician(head, "sam"))
    ids = [stage(sam).text_at("id"), stage(sam).text_at("id")]

    statuses = simulate(only: [], () => tasks.map_index(3, at => {
      if at == 2 { palms.file("2026-01", 101).status() } else { approve(head, ids[at]).status() }
    }))

    expect statuses.sorted() == [200, 409, 409]
  })
}

test "whatever fails, a release is published and its month closed together, or neither is" {
  with_server(() => {
    island = seven_resorts()
    id = stage(island.sam).text_at("id")
    approval = simulate(() => approve(island.head, id))

    is_public = anonymous().get("/publications/{id}").status() == 200
    if approval.end is :status(200) { expect is_public }
    expect island.hotels[1].file("2026-01", 501).status() == if is_public { 409 } else { 200 }
  })
}

fn status_after_restart(head: TestClient, given: [Text]) -> Text {
  kill()
  start(given)
  head.get("/releases").text_at("releases.0.status")
}

test "a waiting release is outdated while either threshold is stricter than its own" {
  with_server(() => {
    island = island_of([Place { district: "East", class: "Inn", hotels: [[60], [20], [20]] }])
    id = stage(island.sam, [january()]).text_at("id")
    stricter: List<List<Text>> = [
      ["MIN_CONTRIBUTORS=4", "MAX_SHARE_PERCENT=70"],
      ["MIN_CONTRIBUTORS=3", "MAX_SHARE_PERCENT=50"],
      ["MIN_CONTRIBUTORS=4", "MAX_SHARE_PERCENT=80"],
    ]

    for given in stricter {
      expect status_after_restart(island.head, given) == "outdated"
      refused = approve(island.head, id)
      expect refused.status() == 409 and refused.text_at("error") == "outdated"
      expect anonymous().get("/publications").int_at("publications.size") == 0
    }

    looser: List<Text> = ["MIN_CONTRIBUTORS=3", "MAX_SHARE_PERCENT=80"]
    expect status_after_restart(island.head, looser) == "staged"
    expect approve(island.head, id).text_at("status") == "published"

    expect status_after_restart(island.head, stricter[0]) == "published"
    expect approve(island.head, id).text_at("error") == "already_decided"
    expect public_figures(id) == "[[100,100],[100,100]]"
  })
}

test "a release is published just if the thresholds in force are no stricter" (seed: u64) {
  var rng = random.new(seed)
  (then, now) = (islands.random_policy(edit rng), islands.random_policy(edit rng))
  is_loose =
    then.min_contributors < now.min_contributors or then.max_share_percent > now.max_share_percent
  with_server(() => {
    island = island_of([Place { district: "East", class: "Inn", hotels: [[60], [20], [20]] }])
    kill()
    start(settings_for(then))
    rejected = stage(island.sam).text_at("id")
    expect island.head.post("/releases/{rejected}/reject", `{"note":"No"}`).status() == 200
    id = stage(island.sam).text_at("id")

    status = status_after_restart(island.head, settings_for(now))
    expect status == if is_loose { "outdated" } else { "staged" }
    expect island.head.get("/releases/{id}").text_at("release.status") == status
    expect island.head.get("/releases/{rejected}").text_at("release.status") == "rejected"
    expect approve(island.head, id).status() == if is_loose { 409 } else { 200 }
    expect anonymous().get("/publications/{id}").status() == if is_loose { 404 } else { 200 }
  })
}
