// Returns and groups that tests write out by hand.
import time { YearMonth }
import ./layout { Group }
import ./survey { Block, Name, Nights, Return }

pub fn month(number: Int, year: time.Year = 2026) -> YearMonth {
  YearMonth { year, month: time.Month(number) }
}

// Makes a return for each figure. A hotel is known by its district, its class and its position.
pub fn hotels(
  district: Name,
  class: Name,
  figures: [Nights],
  in_month: Int = 1,
  year: time.Year = 2026,
) -> List<Return> {
  block = Block { month: month(in_month, year), district, class }
  List.filled_by(figures.size, at => {
    Return { hotel: "{district} {class} {at}", block, nights: figures[at] }
  })
}

pub fn group(name: Name, members: List<Name>, subtotal: Bool = false) -> Group {
  Group { name, members, subtotal }
}
