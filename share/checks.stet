// A check is one examination for one kind of problem, at which a case could be new, and it's a hit
// if one is. Unlike a share of cows, hits per check don't grow with how long cows stay in a pen.
import ./tally { enough_cows }

// One cow may have several of these checks, so `cows` and `cows_hit` count her once.
pub data Checks { total: Size = 0, hits: Size = 0, cows: Size = 0, cows_hit: Size = 0 }

// One kind's checks in a pen, and in the other pens together.
pub data Contrast { here: Checks, others: Checks }

// Chance alone gives a chi-squared this high about once in a thousand times. A report needs that,
// since it tests every kind in every pen.
const very_unlikely = 10.83

pub fn Contrast.stands_out(self) -> Bool {
  // No pen is singled out over a handful of cows, or when it's no worse than the rest.
  claim if result {
    @here.cows >= 10 and @others.cows >= 10 and @here.cows_hit >= 3
  }

  claim if result { @here.hits * @others.total > @others.hits * @here.total }

  @here.stands_out_from(@others, very_unlikely)
}

// What a pen's checks before and after a change say about it.
pub table Verdict | label: Str {
  too_few_cows    | "Too few cows"
  fewer           | "Fewer cases"
  more            | "More cases"
  chance          | "Could be chance"
}

// About once in a hundred times, which will do for one change that the farmer has asked about.
const unlikely = 6.63

pub fn verdict(before: Checks, after: Checks) -> Verdict {
  claim (result is :too_few_cows) == (before.cows < 10 or after.cows < 10)

  // No change is praised or blamed over a handful of cows, or when the rate went the other way.
  claim if result is :fewer {
    before.cows_hit >= 3 and before.hits * after.total > after.hits * before.total
  }

  claim if result is :more {
    after.cows_hit >= 3 and after.hits * before.total > before.hits * after.total
  }

  if before.has_few_cows() or after.has_few_cows() { return :too_few_cows }
  if before.stands_out_from(after, unlikely) { return :fewer }
  if after.stands_out_from(before, unlikely) { :more } else { :chance }
}

pub fn Checks.hit_percent(self) -> Int {
  claim tally.is_nearest_percent(result, @hits, @total)

  tally.percent(@hits, @total)
}

fn Checks.has_few_cows(self) -> Bool { @cows < enough_cows }

fn Checks.stands_out_from(self, others: Checks, least_chi_squared: F64) -> Bool {
  if @has_few_cows() or others.has_few_cows() or @cows_hit < 3 { return false }
  @has_higher_rate_than(others) and chi_squared(self, others) >= least_chi_squared
}

pub fn Checks.has_higher_rate_than(self, others: Checks) -> Bool { @excess_over(others) > 0 }

fn Checks.excess_over(self, others: Checks) -> i128 {
  i128(@hits) * others.total - i128(others.hits) * @total
}

// This has Yates's correction, which makes it cautious about small counts.
fn chi_squared(worse: Checks, others: Checks) -> F64 {
  total = F64(worse.total) + F64(others.total)
  hits = F64(worse.hits) + F64(others.hits)
  gap = max(0.0, F64(worse.excess_over(others)) - total / 2.0)
  total * gap * gap / (F64(worse.total) * F64(others.total) * hits * (total - hits))
}
