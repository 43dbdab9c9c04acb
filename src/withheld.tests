import random
import ./algebra { sum_of_bits, sum_where, vector_of }
import ./islands
import ./layout { Frame, Layout, Period }
import ./publication { PublicTable }
import ./samples { month }
import ./survey { Block, Nights, Return }

// What `figure` would give away, once changes have withheld a whole column of districts. The first
// has one hotel with 1,000, and each other has three with the same figure. A sum lists districts.
fn given_away(small: [Nights], known: [Sum], figure: Sum) -> Cover? {
  january = month(1)
  var filed = List<Return>()
  for at, nights in [Nights(1000)] + small {
    block = Block { month: january, district: "D{at.zero_pad(2)}", class: "Inn" }
    for hotel in 0..if at == 0 { 1 } else { 3 } {
      filed.push(Return { hotel: "{at} {hotel}", block, nights })
    }
  }

  census = Census(filed)
  period = Period { from: january, through: january }
  frame = Layout { title: "Nights", rows: :district, columns: :class, period }.frame(census.blocks)
  figures = frame.rows.map(_ => List<Int?>.filled(frame.columns.size, none))
  table = PublicTable { frame: Frame { ..frame, is_implied: true }, figures }
  earlier = EarlierTable { publication: "Winter", number: 0, policy: Policy {}, table }

  var reader = Outsider(census.blocks.size)
  for sum in known { reader.learn(sum) }

  sums = WithheldSums(census, [earlier], Policy {}, edit reader)
  sums.settled_by(reader.doubt_about(figure), reader, census)
}

test "the search agrees with trying every choice of the withheld figures" (seed: u64) {
  var rng = random.new(seed)
  small = List.filled_by(6, _ => Nights(islands.pick(edit rng, [20, 50, 80, 110, 200])))
  known = List.filled_by(rng.below(6), _ => sum_where(7, _ => rng.below(2) == 0))
  figure = sum_where(7, _ => rng.below(2) == 0)

  (given, large, offered) =
    (known.map(sum => vector_of(7, sum)), vector_of(7, [0]), vector_of(7, figure))
  is_leak = not algebra.can_derive(given, offered)
    and List.filled_by(64, bits => bits).any(bits => {
      chosen = sum_of_bits(6, bits)
      with_them = given + chosen.map(at => vector_of(7, [at + 1]))
      1000 * 100 > (1000 + 3 * chosen.sum(at => small[at])) * 70
        and algebra.can_derive(with_them + [large], offered)
        and algebra.can_derive(with_them + [offered], large)
    })

  match given_away(small, known, figure) {
    some(cover) => expect is_leak and cover.secret is :withheld("Winter", _)
    none => expect not is_leak
  }
}

test "a search that would take too long says so" {
  known = List.filled_by(12, first => sum_where(37, at => first < at <= first + 13))
  (small, total) = (List.filled(36, Nights(15)), sum_where(37, _ => true))
  expect given_away(small, [], total) is none
  expect given_away(small, known, total)?.secret is some(:suspected_withheld("Winter", _))
}
