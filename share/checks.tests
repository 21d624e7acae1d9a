// Each check is of a different cow.
fn of(hits: Size, total: Size) -> Checks { Checks { total, hits, cows: total, cows_hit: hits } }

fn stands_out(here: Checks, others: Checks) -> Bool { Contrast { here, others }.stands_out() }

expect chi_squared(of(8, 30), of(9, 150)).to_fixed(2) == "10.19"

test "a pen stands out only by a gap that chance would rarely give" {
  // By hand, these have a chi-squared of 10.8302 and 10.8270.
  expect stands_out(of(10, 35), of(0, 40)) and not stands_out(of(9, 30), of(3, 70))

  expect not stands_out(of(5, 80), of(10, 20))
  expect not stands_out(of(9, 9), of(0, 500))
  expect not stands_out(of(2, 10), of(0, 5_000))
  expect not stands_out(of(20, 20), of(0, 9))
}

test "it takes enough cows to stand out, and not just enough checks" {
  (here, others) = (of(20, 40), of(0, 400))
  expect stands_out(Checks { ..here, cows: 10, cows_hit: 3 }, Checks { ..others, cows: 10 })
  expect not stands_out(Checks { ..here, cows: 9, cows_hit: 3 }, others)
  expect not stands_out(Checks { ..here, cows_hit: 2 }, others)
  expect not stands_out(here, Checks { ..others, cows: 9 })
}

test "a change is judged at a lower bar than a pen" {
  // By hand, these have a chi-squared of 6.6327 and 6.6270.
  expect verdict(of(18, 40), of(19, 90)) is :fewer and verdict(of(19, 90), of(18, 40)) is :more
  expect verdict(of(11, 35), of(8, 80)) is :chance and verdict(of(8, 80), of(11, 35)) is :chance

  expect verdict(of(0, 10), of(0, 10)) is :chance and verdict(of(10, 10), of(10, 10)) is :chance
  expect verdict(Checks { ..of(20, 40), cows_hit: 2 }, of(0, 400)) is :chance
  expect verdict(Checks { ..of(20, 40), cows: 9 }, of(0, 400)) is :too_few_cows
  expect verdict(of(20, 40), of(0, 9)) is :too_few_cows
}
