// The new cases that a pen had, against those it would have had at the whole farm's rate.
import big { Integer }
import ../share/checks { Contrast }

pub type Tenths = Decimal(1)

pub data Outcome { found: Size, expected: Tenths, extra: Tenths }

// `kinds` has the pen's checks for each kind of problem. Returns none if there's nothing to
// compare.
pub fn outcome(kinds: [Contrast]) -> Outcome? {
  if kinds.all(kind => kind.here.total == 0) { return none }
  found = kinds.sum(kind => kind.here.hits)
  expected = expected_hits(kinds).in_tenths()
  Outcome { found, expected: Tenths.units(expected), extra: Tenths.units(10 * found - expected) }
}

// The kinds are summed exactly, since a float's error could round a tie either way, and so reorder
// the pens.
data Fraction { top: Integer, bottom: Integer }

fn expected_hits(kinds: [Contrast]) -> Fraction {
  var top = Integer.from_int(0), bottom = Integer.from_int(1)
  for kind in kinds {
    farm_hits = kind.here.hits + kind.others.hits
    farm_checks = kind.here.total + kind.others.total
    if farm_checks == 0 { continue }
    top = top.mul_int(farm_checks).add(bottom.mul_int(kind.here.total).mul_int(farm_hits))
    bottom = bottom.mul_int(farm_checks)
  }

  Fraction { top, bottom }
}

fn Fraction.in_tenths(self) -> Int {
  tenths = @top.mul_int(10).div_rounded(@bottom, :half_up) else panic("it's never over 0")
  tenths.to_int() else panic("no pen expects more cases than the farm had")
}
