// Percentages, in tenths of a percent.

// Says whether no other number of tenths is nearer. Only a share of nothing has no size.
pub spec fn is_share(share: i128?, amount: Int, whole: Int) -> Bool {
  tenths = share else return whole == 0
  whole > 0 and -whole <= 2 * (tenths * whole - 1000 * amount) <= whole
}

pub fn in_tenths(amount: i128, whole: i128) -> i128? {
  require 0 <= amount <= whole
  claim is_share(result, amount, whole)

  if whole == 0 { return none }
  amount.mul_div(1000, whole, :half_even) else panic("a share is at most the whole")
}

test in_tenths {
  0, 0  => none
  2, 3  => 667
  1, 16 => 62
  3, 16 => 188
}

expect in_tenths(i128.max_value(), i128.max_value()) == 1000
