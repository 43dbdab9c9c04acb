import time { YearMonth }
import ./survey { Block, Nights }

fn risk(figures: [(Str, Nights)], policy: Policy = Policy {}) -> Risk? {
  block = Block { month: YearMonth { year: 2027, month: 1 }, district: "North", class: "Luxury" }
  risk_of(figures.map(((hotel, nights)) => Return { hotel, block, nights }), policy)
}

test "three hotels are enough, and a cell with no returns hides nobody" {
  expect risk([]) is none
  expect risk([("a", 10)]) == :too_few_contributors
  expect risk([("a", 10), ("b", 10)]) == :too_few_contributors
  expect risk([("a", 10), ("b", 10), ("c", 10)]) is none
  expect risk([("a", 10), ("b", 10), ("c", 10)], Policy { min_contributors: 4 })
    == :too_few_contributors
}

test "a hotel with no guests isn't a contributor" {
  expect risk([("a", 10), ("b", 10), ("c", 0)]) == :too_few_contributors
  expect risk([("a", 0), ("b", 0), ("c", 0)]) == :too_few_contributors
}

test "a hotel may have exactly 70%, and no more" {
  expect risk([("a", 700), ("b", 150), ("c", 150)]) is none
  expect risk([("b", 150), ("a", 701), ("c", 149)]) == :dominant_contributor
}

test "a hotel's months are added up before it's judged" {
  expect risk([("a", 10), ("a", 10), ("a", 10)]) == :too_few_contributors
  expect risk([("a", 40), ("b", 10), ("a", 40), ("c", 10)]) == :dominant_contributor
}
