// The order and the pages of the publications and the releases.
import json { Json }
import random
import server/scenarios { TestClient, anonymous, kill, start }
import ../islands
import ../main { with_server }
import ./calls { approve, stage }
import ./forms { january, table_form }
import ./places { Island, equal_hotels, island_of, three_inns }

with scenarios

data Listed { id: Text }
data Page is Json { publications: List<Listed>, next: Text? }

// The ids on each page of the publications.
fn pages_of_publications() -> List<List<Text>> {
  var pages = List<List<Text>>(), cursor = ""
  loop {
    reply = anonymous().get("/publications?cursor={cursor.percent_encode()}")
    page = json.decode<Page>(reply.body)
    pages.push(page.publications.map(listed => listed.id))
    cursor = page.next else return pages
  }
}

// Stages a release for each month from January 2021 on, and returns their ids.
fn stage_months(island: Island, count: Size) -> List<Text> {
  List.filled_by(count, at => {
    month = "{2021 + at / 12}-{(1 + at % 12).zero_pad(2)}"
    for hotel in island.hotels { _ = hotel.file(month, 100) }

    stage(island.sam, [table_form("district", "class", month, month)]).text_at("id")
  })
}

test "the latest approval is listed first, across pages, and releases stay in the order of staging" {
  with_server(() => {
    island = island_of([equal_hotels("East", "Inn", 3, [])])
    ids = stage_months(island, 60)
    for id in reverse ids { expect approve(island.head, id).status() == 200 }

    for _ in 0..2 {
      expect pages_of_publications() == [copy ids[..50], copy ids[50..]]
      expect island.head.get("/releases").text_at("releases.0.id") == ids[59]
      kill()
      start([])
    }
  })
}

test "whenever each release is decided on, the list has just the approved ones, latest first" (
  seed: u64,
) {
  var rng = random.new(seed)
  with_server(() => {
    island = island_of([equal_hotels("East", "Inn", 1, [])])
    var ids = stage_months(island, 6), approved = List<Text>()
    rng.shuffle(edit ids)
    for id in ids {
      scenarios.move_clock(islands.pick(edit rng, [0s, 0s, 1h, -1h]))
      if rng.below(4) == 0 {
        expect island.head.post("/releases/{id}/reject", `{"note":"No"}`).status() == 200
      } else {
        expect approve(island.head, id).status() == 200
        approved.insert(0, id)
      }

      expect pages_of_publications() == [approved]
    }
  })
}

data ReleasePage is Json { releases: List<Listed>, next: Text? }

fn page_of_releases(client: TestClient, query: Str = "") -> ReleasePage {
  json.decode<ReleasePage>(client.get("/releases{query}").body)
}

test "a release has up to 20 tables, and releases are listed 50 at a time, latest first" {
  with_server(() => {
    sam = three_inns().sam
    expect stage(sam, List.filled(21, january())).status() == 400
    largest = stage(sam, List.filled(20, january()))
    expect largest.status() == 201

    later = List.filled_by(50, _ => Listed { id: stage(sam, [january()]).text_at("id") })
    first = page_of_releases(sam)
    expect first.releases == later.reversed()

    cursor = first.next else panic("there's a second page")
    expect page_of_releases(sam, "?cursor={cursor.percent_encode()}")
      == ReleasePage { releases: [Listed { id: largest.text_at("id") }], next: none }
  })
}
