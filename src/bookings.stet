// An amount of demand, to the nearest thousandth of a booking, and the terms that claims use for
// rounding.

pub type Bookings = Decimal(3)

pub fn whole_bookings(count: Int) -> Bookings { Bookings(1) * count }

// `whole` is the whole number nearest to this fraction, or the higher of two that are as near.
pub spec fn is_rounded(whole: Int, numerator: Int, denominator: Int) -> Bool {
  (2 * whole - 1) * denominator <= 2 * numerator < (2 * whole + 1) * denominator
}

// `left` is what remains of this rounded fraction once `taken` is taken off, or zero if nothing
// does.
pub spec fn is_remainder(left: Int, taken: Int, numerator: Int, denominator: Int) -> Bool {
  if left == 0 {
    2 * numerator < (2 * taken + 1) * denominator
  } else {
    left > 0 and is_rounded(left + taken, numerator, denominator)
  }
}
