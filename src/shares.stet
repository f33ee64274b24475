// Percentages, in tenths of a percent, and ratios, in hundredths.

// Says whether no other number of tenths is nearer. Only a share of nothing has no size.
pub spec fn is_share(share: i128?, amount: Int, whole: Int) -> Bool {
  tenths = share else return whole == 0
  whole > 0 and -whole <= 2 * (tenths * whole - 1000 * amount) <= whole
}

pub fn in_tenths(amount: i128, whole: i128) -> i128? {
  require 0 <= amount <= whole
  claim is_share(result, amount, whole)

  if whole == 0 { return none }
  amount.mul_div(1000, whole, :half_even) else panic("a share is at most the whole")
}

test in_tenths {
  0, 0  => none
  2, 3  => 667
  1, 16 => 62
  3, 16 => 188
}

expect in_tenths(i128.max_value(), i128.max_value()) == 1000

// Returns `amount / base`, or none if the base is 0.
pub fn ratio_in_hundredths(amount: Int, base: Int) -> i128? {
  require amount >= 0, base >= 0
  claim (result is none) == (base == 0)

  // No other number of hundredths is nearer, and a tie goes to the even one.
  claim if result is some(hundredths) {
    error = 2 * (hundredths * base - 100 * amount)
    -base < error < base or ((error == base or error == -base) and hundredths % 2 == 0)
  }

  if base == 0 { return none }
  i128(amount).mul_div(100, base, :half_even) else panic("100 times an Int fits in an i128")
}

test ratio_in_hundredths {
  0, 0               => none
  2, 3               => 67
  Int.max_value(), 1 => 922_337_203_685_477_580_700
}
