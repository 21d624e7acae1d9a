// The new cases that a pen had, against those it would have had at the whole farm's rate.
import big { Integer }
import ../share/checks { Contrast }

pub type Tenths = Decimal(1)

pub data Outcome { found: Size, expected: Tenths, extra: Tenths }

// `kinds` has the pen's checks for each kind of problem. Returns none if there's nothing to
// compare.
pub fn outcome(kinds: [Contrast]) -> Outcome? {
  claim (result is none) == (every kind in kinds { kind.here.total == 0 })
  claim if result is some(shown) {
    (top, bottom) = (exact_top(kinds, kinds.size), exact_bottom(kinds, kinds.size))
    shown.found == kinds.sum(kind => kind.here.hits)
      and -bottom <= 2 * (10 * top - shown.expected.units * bottom) < bottom
      and shown.extra.units == 10 * shown.found - shown.expected.units
  }

  // A pen that's just like the others has no extra, however many of the checks are its own.
  claim if result is some(shown) and (every kind in kinds { is_like_others(kind) }) {
    shown.extra == 0
  }

  proof like_others_expects_found(kinds, kinds.size)
  if kinds.all(kind => kind.here.total == 0) { return none }
  found = kinds.sum(kind => kind.here.hits)
  expected = expected_hits(kinds).in_tenths()
  Outcome { found, expected: Tenths.units(expected), extra: Tenths.units(10 * found - expected) }
}

// The kinds are summed exactly, since a float's error could round a tie either way, and so reorder
// the pens.
data Fraction { top: Integer, bottom: Integer }

fn expected_hits(kinds: [Contrast]) -> Fraction {
  claim result.top.value() == exact_top(kinds, kinds.size)
  claim result.bottom.value() == exact_bottom(kinds, kinds.size)

  var top = Integer.from_int(0), bottom = Integer.from_int(1)
  for done, kind in kinds {
    invariant top.value() == exact_top(kinds, done) and bottom.value() == exact_bottom(kinds, done)

    farm_hits = kind.here.hits + kind.others.hits
    farm_checks = kind.here.total + kind.others.total
    if farm_checks == 0 { continue }
    top = top.mul_int(farm_checks).add(bottom.mul_int(kind.here.total).mul_int(farm_hits))
    bottom = bottom.mul_int(farm_checks)
  }

  Fraction { top, bottom }
}

fn Fraction.in_tenths(self) -> Int {
  tenths = @top.mul_int(10).div_rounded(@bottom, :half_up) else panic("it's never over 0")
  tenths.to_int() else panic("no pen expects more cases than the farm had")
}

// ## Before rounding

// Over the first `count` kinds, the pen expects `exact_top / exact_bottom` hits. That's the sum of
// its checks times the farm's hits, divided by the farm's checks.
spec fn exact_top(kinds: [Contrast], count: Int) -> Int {
  claim result >= 0

  if count <= 0 or count > kinds.size { return 0 }
  kind = kinds[count - 1]
  exact_top(kinds, count - 1) * max(1, checks_on_farm(kind))
    + exact_bottom(kinds, count - 1) * kind.here.total * hits_on_farm(kind)
}

spec fn exact_bottom(kinds: [Contrast], count: Int) -> Int {
  claim result >= 1

  if count <= 0 or count > kinds.size { return 1 }
  exact_bottom(kinds, count - 1) * max(1, checks_on_farm(kinds[count - 1]))
}

spec fn checks_on_farm(kind: Contrast) -> Int { kind.here.total + kind.others.total }

spec fn hits_on_farm(kind: Contrast) -> Int { kind.here.hits + kind.others.hits }

spec fn is_like_others(kind: Contrast) -> Bool {
  kind.here.hits <= kind.here.total
    and kind.here.hits * kind.others.total == kind.others.hits * kind.here.total
}

proof fn like_others_expects_found(kinds: [Contrast], count: Int) {
  require 0 <= count <= kinds.size
  claim if (every kind in kinds { is_like_others(kind) }) {
    exact_top(kinds, count)
      == kinds[..count].sum(kind => kind.here.hits) * exact_bottom(kinds, count)
  }

  if count > 0 { like_others_expects_found(kinds, count - 1) }
}

// Each of these pens has the same kinds in the same order, and together they're the whole farm.
spec fn is_farm(pens: [List<Contrast>], farm: [Contrast]) -> Bool {
  (every pen in pens { pen.size == farm.size })
    and (every i in 0..farm.size {
      hits_on_farm(farm[i]) <= checks_on_farm(farm[i])
        and pens.sum(pen => pen[i].here.total) == checks_on_farm(farm[i])
        and pens.sum(pen => pen[i].here.hits) == hits_on_farm(farm[i])
        and (every pen in pens {
          checks_on_farm(pen[i]) == checks_on_farm(farm[i])
            and hits_on_farm(pen[i]) == hits_on_farm(farm[i])
        })
    })
}

// A farm's expected cases add up to those found. Its pens' fractions all have one bottom.
pub proof fn adds_up(pens: [List<Contrast>], farm: [Contrast], count: Int) {
  require is_farm(pens, farm) and 0 <= count <= farm.size
  claim every pen in pens { exact_bottom(pen, count) == exact_bottom(farm, count) }
  claim pens.sum(pen => exact_top(pen, count))
    == farm[..count].sum(kind => hits_on_farm(kind)) * exact_bottom(farm, count)

  if count > 0 {
    last = count - 1
    adds_up(pens, farm, last)
    (checks, hits) = (max(1, checks_on_farm(farm[last])), hits_on_farm(farm[last]))
    weight = exact_bottom(farm, last) * hits
    sum_scaled(pens, checks, pen => exact_top(pen, last), pen => checks * exact_top(pen, last))
    sum_scaled(pens, weight, pen => pen[last].here.total, pen => weight * pen[last].here.total)
    prove every pen in pens {
      exact_top(pen, count) == checks * exact_top(pen, last) + weight * pen[last].here.total
    }

    prove pens.sum(pen => exact_top(pen, count))
      == pens.sum(pen => checks * exact_top(pen, last))
        + pens.sum(pen => weight * pen[last].here.total)
  }
}
