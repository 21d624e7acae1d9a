import ../share/checks { Checks }

fn of(hits: Size, total: Size, other_hits: Size, other_total: Size) -> Contrast {
  Contrast { here: Checks { hits, total }, others: Checks { hits: other_hits, total: other_total } }
}

fn shown(kinds: [Contrast]) -> Text? {
  outcome(kinds).map(it => "{it.found} {it.expected} {it.extra}")
}

expect shown([]) is none and shown([of(0, 0, 3, 9), of(0, 0, 0, 0)]) is none
expect shown([of(1, 3, 0, 4), of(0, 0, 0, 0), of(0, 0, 5, 9)]) == "1 0.4 0.6"

test "the kinds are summed before rounding, and a row adds up" {
  expect shown([of(0, 1, 1, 24), of(0, 1, 1, 24)]) == "0 0.1 -0.1"
  expect shown([of(0, 1, 1, 24)]) == "0 0.0 0.0"
  expect shown([of(1, 1, 0, 3)]) == "1 0.3 0.7"

  // A tenth and seven twentieths are just under 0.45 as floats.
  expect shown([of(0, 1, 1, 9), of(0, 1, 7, 19)]) == "0 0.5 -0.5"

  // The product of these farms' checks is far beyond an i128.
  expect shown(List.filled_by(40, i => of(1, 20_000 + i, 2, 20_000 + i))) == "40 60.0 -20.0"
}
