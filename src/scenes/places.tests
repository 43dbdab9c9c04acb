// Islands whose hotels have filed their returns, for scenes to begin with.
import server/scenarios { TestClient }
import ./calls { Hotelier, approve, invite_statistician, join, log_in, open_hotel, stage }

// Hotels of one district and class. Each has a figure for every month from January 2026 on, and
// they all have the one `before` for January 2025.
pub data Place { district: Text, class: Text, hotels: List<List<Int>>, before: Int? = none }

pub fn equal_hotels(district: Text, class: Text, count: Size, nights: List<Int>) -> Place {
  Place { district, class, hotels: List.filled(count, nights) }
}

// Equal hotels, with each one's figure for January 2025 and for January 2026.
pub fn trend(
  district: Text,
  before: Int?,
  now: Int?,
  class: Text = "Inn",
  count: Size = 3,
) -> Place {
  nights: List<Int> = if now is some(figure) { [figure] } else { [] }
  Place { ..equal_hotels(district, class, count, nights), before }
}

// Sam is the statistician.
pub data Island { head: TestClient, sam: TestClient, hotels: List<Hotelier> }

// Registers these hotels as hotel0, hotel1 and so on, and has each file its returns.
pub fn island_of(places: [Place]) -> Island {
  head = log_in("head")
  var hotels = List<Hotelier>()
  for place in places {
    for figures in place.hotels {
      hotelier = open_hotel(head, "hotel{hotels.size}", place.district, place.class)
      if place.before is some(nights) { expect hotelier.file("2025-01", nights).status() == 200 }
      for at, nights in figures {
        expect hotelier.file("2026-0{at + 1}", nights).status() == 200
      }

      hotels.push(hotelier)
    }
  }

  Island { head, sam: join("sam", invite_statistician(head, "sam")), hotels }
}

pub fn publish(island: Island, tables: [Text]) -> Text {
  approve(island.head, stage(island.sam, tables).text_at("id")).text_at("id")
}

// Why the first cell of this row is hidden, if it's to prevent subtraction.
pub fn explanation_of(island: Island, id: Str, table: Int, row: Int) -> Text {
  seen = island.head.get("/releases/{id}")
  expect seen.text_at("tables.{table}.cells.{row}.0.blank.reason") == "prevents_subtraction"
  seen.text_at("tables.{table}.cells.{row}.0.blank.explanation")
}

// North has one hotel, and East and South have three each.
pub fn seven_resorts() -> Island {
  island_of([
    Place { district: "North", class: "Resort", hotels: [[777]] },
    Place { district: "East", class: "Resort", hotels: [[500], [600], [700]] },
    Place { district: "South", class: "Resort", hotels: [[300], [310], [320]] },
  ])
}

// Three inns in East, each of which has these figures from January 2026 on.
pub fn three_inns(nights: List<Int> = [100]) -> Island {
  island_of([equal_hotels("East", "Inn", 3, nights)])
}

// North is the luxury class and these budget hotels.
pub fn island_with(north_budget: List<List<Int>>) -> Island {
  island_of([
    Place { district: "North", class: "Luxury", hotels: [[100, 110], [120, 130], [140, 150]] },
    Place { district: "North", class: "Budget", hotels: north_budget },
    Place { district: "South", class: "Budget", hotels: [[60, 65], [70, 75], [80, 85]] },
  ])
}
