// How many of some examined cows had each sort of problem.

// A cow with both a new problem and a lingering one counts for each.
pub data Tally {
  examined: Size = 0,
  with_new: Size = 0,
  with_lingering: Size = 0,
  with_first_exam: Size = 0,
}

// With fewer cows than this, one case moves the share by over ten points.
pub const enough_cows = 10

pub fn Tally.has_few_cows(self) -> Bool { @examined < enough_cows }

pub fn Tally.new_percent(self) -> Int {
  claim is_nearest_percent(result, @with_new, @examined)

  percent(@with_new, @examined)
}

pub fn Tally.lingering_percent(self) -> Int {
  claim is_nearest_percent(result, @with_lingering, @examined)

  percent(@with_lingering, @examined)
}

pub spec fn is_nearest_percent(rounded: Int, part: Size, whole: Size) -> Bool {
  if whole > 0 { -whole <= 2 * (100 * part - rounded * whole) < whole } else { rounded == 0 }
}

pub fn percent(part: Size, whole: Size) -> Int {
  claim is_nearest_percent(result, part, whole)

  if whole == 0 { 0 } else { Int((200 * i128(part) + whole) / (2 * i128(whole))) }
}
