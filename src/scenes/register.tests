// The register of hotels, and how their names are spelled.
import json
import random
import unicode
import server/scenarios { anonymous, kill, start }
import ../islands
import ../main { with_server }
import ./calls { PublicTables, invite_statistician, join, log_in, open_hotel, stage }
import ./forms { hotel_form, mistyped, stray_gap, table_form }

with scenarios

test "a registered hotel survives a crash, and strangers can't see it" {
  with_server(() => {
    head = log_in("head")
    expect head.post("/hotels", hotel_form("Palms", "North", "Luxury")).status() == 201

    kill()
    start([])
    expect head.get("/hotels").text_at("hotels.0.name") == "Palms"
    expect anonymous().get("/hotels").status() == 401
  })
}

test "the register has each hotel once, and one spelling of each district and class" {
  with_server(() => {
    head = log_in("head")
    _ = head.post("/hotels", hotel_form("Palms", "North", "Luxury"))
    expect head.post("/hotels", hotel_form("PALMS", "South", "Budget")).status() == 409
    expect head.post("/hotels", hotel_form("Reef", "North ", "Budget")).status() == 400
    expect head.post("/hotels", hotel_form("Reef", "North", "Total")).status() == 400
    expect head.post("/hotels", hotel_form("", "North", "Budget")).status() == 400

    reef = head.post("/hotels", hotel_form("Reef", "north", "LUXURY"))
    expect reef.text_at("district") == "North" and reef.text_at("class") == "Luxury"
  })
}

test "a stray space or an invisible character makes no new hotel or district" {
  with_server(() => {
    head = log_in("head")
    expect head.post("/hotels", hotel_form("Sea View", "East End", "Inn")).status() == 201
    for at, typed in ["East  End", "East\u{a0}End", "East End\u{200b}"] {
      expect head.post("/hotels", hotel_form("hotel{at}", typed, "Inn")).text_at("district")
        == "East End"
    }

    again = head.post("/hotels", hotel_form("Sea  View", "East End", "Inn"))
    expect again.status() == 409 and again.text_at("error") == "name_taken"

    total = head.post("/hotels", hotel_form("Reef", "Total\u{200b}", "Inn"))
    expect total.status() == 400
    expect total.body == head.post("/hotels", hotel_form("Reef", "Total", "Inn")).body
    expect head.post("/hotels", hotel_form("Reef", "EastEnd", "Inn")).text_at("district")
      == "EastEnd"
  })
}

test "however a name is mistyped, it's the same hotel, district or class" (seed: u64) {
  var rng = random.new(seed)
  with_server(() => {
    head = log_in("head")
    first = open_hotel(head, "first", "Côte Est", "Guest House")
    _ = first.file("2027-01", 100)

    // Half the time, only a return still has the spelling.
    (district, class) = islands.pick(edit rng, [("Côte Est", "Guest House"), ("West", "Inn")])
    _ = head.put("/hotels/{first.hotel}", hotel_form("Sea View", district, class))

    form = hotel_form("Reef", mistyped(edit rng, "Côte Est"), mistyped(edit rng, "Guest House"))
    reef = head.post("/hotels", form)
    expect reef.text_at("district") == "Côte Est" and reef.text_at("class") == "Guest House"

    twin = hotel_form(mistyped(edit rng, "Sea View"), "West", "Inn")
    expect head.post("/hotels", twin).text_at("error") == "name_taken"
    expect head.put("/hotels/{reef.text_at("id")}", twin).text_at("error") == "name_taken"

    total = mistyped(edit rng, "Total")
    for each in [hotel_form("Cove", total, "Inn"), hotel_form("Cove", "West", total)] {
      expect head.post("/hotels", each).status() == 400
    }
  })
}

test "a name of nothing but spaces and invisible characters is refused as an empty one" (
  seed: u64,
) {
  var rng = random.new(seed)
  with_server(() => {
    head = log_in("head")
    for at in 0..3 {
      replies = ["", stray_gap(edit rng)].map(typed => {
        var names: List<Text> = ["Palms", "North", "Inn"]
        names[at] = typed
        head.post("/hotels", hotel_form(names[0], names[1], names[2]))
      })

      expect replies[1].status() == 400 and replies[1].body == replies[0].body
    }
  })
}

test "a district isn't split in two when its only hotel is amended with another spelling" {
  with_server(() => {
    head = log_in("head")
    palms = open_hotel(head, "palms", "east", "Inn")
    _ = palms.file("2026-01", 100)
    _ = head.put("/hotels/{palms.hotel}", hotel_form("palms", "East", "Inn"))
    for name in ["reef", "cove"] {
      _ = open_hotel(head, name, "East", "Inn").file("2026-01", 110)
    }

    id = stage(join("sam", invite_statistician(head, "sam"))).text_at("id")
    expect head.get("/releases/{id}/preview").json_at("tables.0.guest_nights")
      == "[[320,320],[320,320]]"
  })
}

test "however hotels are amended, no table has a heading in two spellings" (seed: u64) {
  var rng = random.new(seed)
  names: List<Text> = ["east", "East", "EAST", "côte", "CÔTE"]
  with_server(() => {
    head = log_in("head")
    hotels = List.filled_by(2, at => open_hotel(head, "hotel{at}", "East", "East"))
    for month in 1..=4 {
      at = rng.below(2)
      form = hotel_form("hotel{at}", islands.pick(edit rng, names), islands.pick(edit rng, names))
      expect head.put("/hotels/{hotels[at].hotel}", form).status() == 200
      expect hotels[at].file("2026-0{month}", 100).status() == 200
    }

    sam = join("sam", invite_statistician(head, "sam"))
    id = stage(sam, [table_form("district", "class", "2026-01", "2026-04")]).text_at("id")
    table = json.decode<PublicTables>(head.get("/releases/{id}/preview").body).tables[0]
    for labels in [table.rows, table.columns] {
      expect Set.of(labels.map(label => unicode.lower(label))).size == labels.size
    }
  })
}
