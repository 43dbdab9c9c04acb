// Why a sum that an unseen shift moves can't be worked out.
part of deduction

spec fn is_unseen(shift: [Amount], public: [PublicTable], filed: [Return]) -> Bool {
  has_filed_blocks(shift, filed) and every area: Area {
    if is_shown(area, public) { nights_in(area, shift) % prime == 0 }
  }
}

proof fn moved_is_safe(area: Area, shift: List<Amount>, public: [PublicTable], filed: [Return]) {
  require has_no_small_factor(),
    is_unseen(shift, public, filed),
    nights_in(area, shift) % prime != 0
  claim not can_be_worked_out(area, public, filed)

  prove every steps: List<Step> {
    if every step in steps { is_shown(step.area, public) } {
      steps.sum(step => step.times * nights_in(step.area, shift)) % prime == 0
    }
  } by {
    multiples_add_up(steps, shift)
  }

  prove every divisor in 1..prime { divisor * nights_in(area, shift) % prime != 0 } by {
    product_is_no_multiple(divisor, nights_in(area, shift))
  }
}

proof fn multiples_add_up(steps: [Step], shift: [Amount]) {
  require every step in steps { nights_in(step.area, shift) % prime == 0 }
  claim steps.sum(step => step.times * nights_in(step.area, shift)) % prime == 0

  if steps.last() is some(last) { multiples_add_up(steps[..steps.size - 1], shift) }
}

// Euclid's lemma. If `factor` times `number` were a multiple, so would a smaller factor's be.
proof fn product_is_no_multiple(factor: Int, number: Int) {
  require has_no_small_factor(), 0 < factor < prime, number % prime != 0
  claim factor * number % prime != 0
  decreases factor

  if factor > 1 and factor * number % prime == 0 {
    has_no_factor(factor)
    smaller = prime % factor

    // `smaller` is `prime` less some `factor`s, and each of those times `number` is a multiple.
    prove smaller * number == prime * (number - prime / factor * (factor * number / prime))
    product_is_no_multiple(smaller, number)
  }
}

proof fn has_no_factor(factor: Int) {
  require has_no_small_factor(), 1 < factor < prime
  claim prime % factor != 0

  if factor >= root and prime % factor == 0 {
    other = prime / factor
    prove prime % other == 0
  }
}

spec fn has_no_small_factor() -> Bool {
  every factor in 2..root { prime % factor != 0 }
}

// So that the definition is known to catch something: a total less its other part is a deduction.
pub proof fn subtraction_works_out(
  part: Area,
  other: Area,
  total: Area,
  public: [PublicTable],
  filed: [Return],
) {
  require is_shown(other, public), is_shown(total, public)
  require every amounts: List<Amount> {
    if has_filed_blocks(amounts, filed) {
      nights_in(total, amounts) == nights_in(part, amounts) + nights_in(other, amounts)
    }
  }

  claim can_be_worked_out(part, public, filed)

  steps: List<Step> = [Step { area: total, times: 1 }, Step { area: other, times: -1 }]
  prove gives(steps, 1, part, filed)
}
