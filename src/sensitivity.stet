// Decides whether a sum of returns would say too much about one hotel.
import ./survey { Return }

// With only two, each hotel could subtract its own figure and find the other's.
pub type MinContributors = Int where 3 <= it <= 1_000
pub type Percent = Int where 1 <= it <= 99

pub data Policy { min_contributors: MinContributors = 3, max_share_percent: Percent = 70 }

pub type Risk = too_few_contributors | dominant_contributor

// A hotel contributes once, however many months it has. One with no guests hides nobody, since its
// neighbors know that it was shut.
pub fn contributors(filed: [Return]) -> Set<Text> {
  claim every hotel: Text { result.has(hotel) == hotels_with_guests(filed).has(hotel) }
  claim result.size == hotels_with_guests(filed).size()

  Set.of(filed.filter_map(each => if each.nights > 0 { each.hotel } else { none }))
}

spec fn nights_of(hotel: Str, filed: [Return]) -> Int {
  filed.sum(each => if each.hotel == hotel { each.nights } else { 0 })
}

spec fn all_nights(filed: [Return]) -> Int { filed.sum(each => each.nights) }

pub spec fn is_fit_to_publish(filed: [Return], policy: Policy) -> Bool {
  filed.size == 0
    or (hotels_with_guests(filed).size() >= policy.min_contributors and every each in filed {
      nights_of(each.hotel, filed) * 100 <= all_nights(filed) * policy.max_share_percent
    })
}

pub spec fn hotels_with_guests(filed: [Return]) -> SpecSet<Text> {
  SpecSet.of(filed.filter(each => each.nights > 0).map(each => each.hotel))
}

// Returns none if the sum of these returns may be published.
pub fn risk_of(filed: [Return], policy: Policy) -> Risk? {
  claim (result is none) == is_fit_to_publish(filed, policy)
  claim (result == some(:too_few_contributors))
    == (filed.size > 0 and hotels_with_guests(filed).size() < policy.min_contributors)

  // The harm: a published figure is never one hotel's own.
  claim if result is none {
    every each in filed { nights_of(each.hotel, filed) < all_nights(filed) }
  }

  if filed.is_empty() { return none }
  if contributors(filed).size < policy.min_contributors { return :too_few_contributors }

  total = filed.sum(each => each.nights)
  for _, nights in nights_by_hotel(filed) {
    if nights * 100 > total * policy.max_share_percent { return :dominant_contributor }
  }

  none
}

fn nights_by_hotel(filed: [Return]) -> Map<Text, Int> {
  claim every hotel: Text { (result.get(hotel) else 0) == nights_of(hotel, filed) }

  var totals = Map<Text, Int>()
  for at, each in filed {
    invariant every hotel: Text { (totals.get(hotel) else 0) == nights_of(hotel, filed[..at]) }

    totals.get_or_insert(each.hotel, 0) += each.nights
  }

  totals
}
