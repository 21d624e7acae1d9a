fn of(with_new: Size, examined: Size) -> Tally { Tally { examined, with_new } }

expect of(1, 3).new_percent() == 33 and of(2, 3).new_percent() == 67
expect of(1, 8).new_percent() == 13 and of(0, 0).new_percent() == 0
expect of(9, 103).has_higher_share_than(of(8, 93)) and not of(1, 2).has_higher_share_than(of(2, 4))

test "a pen stands out only by a gap that chance would rarely give" {
  // By hand, these have a chi-squared of 6.95 and 4.34.
  expect of(6, 20).stands_out_from(of(5, 80)) and not of(5, 20).stands_out_from(of(5, 80))

  expect not of(5, 80).stands_out_from(of(10, 20))
  expect not of(9, 9).stands_out_from(of(0, 500))
  expect not of(2, 10).stands_out_from(of(0, 5_000))
  expect not of(20, 20).stands_out_from(of(0, 9))
}
