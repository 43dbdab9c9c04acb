// How much a figure has changed.

// A percentage.
pub type Change = Decimal(1)

// A table's changes, as a list of rows, with none wherever no change can be given.
pub type Changes = List<List<Change?>>

pub fn change(now: Int, before: Int) -> Change {
  require before > 0
  claim is_change(result, now, before)

  // The harm: a rise is never shown as a fall, nor a fall as a rise.
  claim (result <= 0 or now > before) and (result >= 0 or now < before)

  tenths = (now - before).mul_div(1_000, before, :half_up)
  Change.units(tenths else panic("1,000 hotels don't have that many guest nights"))
}

// It's the nearest tenth to 100 × (now − before) / before, and of two, the one further from zero.
pub spec fn is_change(change: Change, now: Int, before: Int) -> Bool {
  excess = change.units * before - 1_000 * (now - before)
  before > 0
    and if now >= before { -before < 2 * excess <= before } else { -before <= 2 * excess < before }
}
