// How many of some examined cows had each sort of problem, and what can be read into that.

// A cow with both a new problem and a lingering one counts for each.
pub data Tally {
  examined: Size = 0,
  with_new: Size = 0,
  with_lingering: Size = 0,
  with_first_exam: Size = 0,
}

// With fewer cows than this, one case moves the share by over ten points.
pub const enough_cows = 10

pub fn Tally.has_few_cows(self) -> Bool { @examined < enough_cows }

pub fn Tally.new_percent(self) -> Int {
  claim is_nearest_percent(result, @with_new, @examined)

  percent(@with_new, @examined)
}

pub fn Tally.lingering_percent(self) -> Int {
  claim is_nearest_percent(result, @with_lingering, @examined)

  percent(@with_lingering, @examined)
}

// This goes by the exact shares of new cases, which may round to the same percentage.
pub fn Tally.has_higher_share_than(self, other: Tally) -> Bool { @excess_over(other) > 0 }

fn Tally.excess_over(self, other: Tally) -> i128 {
  i128(@with_new) * other.examined - i128(other.with_new) * @examined
}

spec fn is_nearest_percent(rounded: Int, part: Size, whole: Size) -> Bool {
  if whole > 0 { -whole <= 2 * (100 * part - rounded * whole) < whole } else { rounded == 0 }
}

fn percent(part: Size, whole: Size) -> Int {
  claim is_nearest_percent(result, part, whole)

  if whole == 0 { 0 } else { Int((200 * i128(part) + whole) / (2 * i128(whole))) }
}

// Chance alone gives a chi-squared this high about once in a hundred times.
const unlikely_by_chance = 6.63

// Whether this pen has more new cases than the others by a gap that's unlikely to be chance.
pub fn Tally.stands_out_from(self, others: Tally) -> Bool {
  // No pen is singled out over a handful of cows, or when it's no worse than the rest.
  claim if result { @examined >= 10 and @with_new >= 3 }
  claim if result { @with_new * others.examined > others.with_new * @examined }

  if @has_few_cows() or others.has_few_cows() or @with_new < 3 { return false }
  @has_higher_share_than(others) and chi_squared(self, others) >= unlikely_by_chance
}

// This has Yates's correction, which makes it cautious about small counts.
fn chi_squared(pen: Tally, others: Tally) -> F64 {
  cows = F64(pen.examined) + F64(others.examined)
  cases = F64(pen.with_new) + F64(others.with_new)
  gap = max(0.0, F64(pen.excess_over(others)) - cows / 2.0)
  cows * gap * gap / (F64(pen.examined) * F64(others.examined) * cases * (cows - cases))
}
