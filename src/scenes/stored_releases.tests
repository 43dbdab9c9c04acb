// Approving a release that an earlier build staged, or that there was barely memory for.
import random
import sim
import server/scenarios { anonymous, kill, start }
import ../islands
import ../main { with_rigged_server }
import ../sensitivity { Policy }
import ./calls { approve, file_all, invite_statistician, join, log_in, stage }
import ./forms { form_for, hotel_form, two_months }
import ./places { Island, island_with }

with scenarios

fn stage_backdated(island: Island, tables: [Text]) -> Text {
  island.sam.post("/releases/{stage(island.sam, tables).text_at("id")}/backdate", "").body
}

test "a release that an earlier build staged is approved only if it's safe" {
  with_rigged_server(() => {
    island = island_with([[40, 47]])
    (districts, classes) = (two_months("district", "month"), two_months("class", "month"))
    expect approve(island.head, stage_backdated(island, [districts, classes])).status() == 409
    expect approve(island.head, stage_backdated(island, [districts])).status() == 200

    // Now it's the publication that this would be subtracted from.
    expect approve(island.head, stage_backdated(island, [classes])).text_at("error") == "outdated"
    expect anonymous().get("/publications").int_at("publications.size") == 1
  })
}

test "a stored release that lacks any one of its blanks isn't published" {
  with_rigged_server(() => {
    island = island_with([[40, 47]])
    staged = stage(island.sam, [two_months("district", "class"), two_months("class", "month")])
    id = staged.text_at("id")

    var refused = 0
    for cell in 0..18 {
      former = island.sam.post("/releases/{id}/uncover/{cell}", "").body
      blanks = island.head.get("/releases/{former}").int_at("release.blanks")
      if blanks == staged.int_at("blanks") { continue }
      expect approve(island.head, former).status() == 409
      refused += 1
    }

    expect refused > 0 and refused == staged.int_at("blanks")
    expect approve(island.head, id).status() == 200
  })
}

fn restart_with(memory: Int) {
  kill()
  start(["MEMORY={memory}"])
}

test "with the least memory that stages a release, the head can inspect and approve it" (
  seed: u64,
) {
  set_time_limit(2m)
  var rng = random.new(seed)
  (filed, releases) = islands.withholding_island(edit rng, Policy {})
  tables = releases.flat_map(layouts => layouts).map(each => form_for(each))
  with_rigged_server(() => {
    head = log_in("head")
    sam = join("sam", invite_statistician(head, "sam"))
    _ = file_all(head, filed)
    _ = head.post("/hotels", hotel_form("Unopened", "Cays", "Cays"))
    if stage(sam, tables).status() != 201 { return }

    sim.allow_panics(20)  // since a request that's stopped at its limit counts as one

    // The runtime's cap is loose. Below 256 KB, the same request passes or fails by chance.
    var too_little = 1 << 18, enough = 1 << 25
    while enough - too_little > enough / 100 {
      memory = (too_little * enough).isqrt()
      restart_with(memory)
      if stage(sam, tables).status() == 201 { enough = memory } else { too_little = memory }
    }

    restart_with(enough)
    id = head.get("/releases").text_at("releases.0.id")
    for path in ["/releases/{id}", "/releases/{id}/preview"] {
      expect head.get(path).status() == 200
    }

    expect approve(head, id).status() == 200
  })
}
