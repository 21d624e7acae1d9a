// The examined cows whose pen isn't known on a look-back date.
import fields
import time { Date }
import extra/text_order
import ./cases { Case }
import ./history { History }
import ./state { CowId }
import ./survey { Survey }
import ./tracing { Scope }

// `needed_from` is the earliest look-back date on which her pen isn't known, and `cases` are the
// ones that no pen is blamed for.
pub data UnplacedCow { key id: CowId, tag: Text, needed_from: Date, cases: List<Case> }

pub UnplacedCow is fields.Fields

// Those with problems come first.
pub fn list(gathered: Survey) -> List<UnplacedCow> {
  spec chosen = gathered.scope()
  claim every cow in gathered.herd {
    if row_for(cow, gathered, chosen) is some(row) { result.has(row) }
  }

  claim every row in result {
    any cow in gathered.herd { row_for(cow, gathered, chosen) == row }
  }

  // The heading over the list never counts a cow who's missing from it.
  claim if gathered.traces(chosen) returns traces {
    result.size == tracing.count(traces, :unknown).examined
  }

  scope = gathered.scope()
  rows = gathered.herd.map(cow => row_for(cow, gathered, scope))
  var cows = rows.filter_map(row => row)
  prove cows.size == rows.count(row => row is not none)

  prove if gathered.traces(scope) returns traces {
    cows.size == tracing.count(traces, :unknown).examined
  }

  spec unsorted = cows
  text_order.sort_by(edit cows, cow => cow.tag)
  cows.sort_by(cow => cow.cases.is_empty())
  prove every row in unsorted { cows.has(row) }
  cows
}

// Whether she has no move on or before the day with this number.
spec fn has_no_pen(cow: History, day: Int) -> Bool {
  every move in cow.moves { move.date.day_number() > day }
}

fn row_for(cow: History, gathered: Survey, scope: Scope) -> UnplacedCow? {
  // She's listed if any of her look-back dates has no pen, and with the earliest of those.
  claim every examination in cow.examinations {
    every kind in scope.kinds {
      day = examination.date.day_number() - kind.look_back
      if scope.covers(examination.date) and has_no_pen(cow, day) {
        result is some(row) and row.needed_from.day_number() <= day
      }
    }
  }

  // She isn't listed otherwise.
  claim if result is some(row) {
    day = row.needed_from.day_number()
    has_no_pen(cow, day)
      and (any examination in cow.examinations {
        scope.covers(examination.date)
          and (any kind in scope.kinds { day == examination.date.day_number() - kind.look_back })
      })
  }

  claim if result is some(row) {
    row.id == cow.cow_id
      and row.tag == cow.tag
      and row.cases == gathered.cases_of(cow, scope).filter(case => case.pen_id is none)
  }

  claim (result is not none) == tracing.traces(cow, scope).any(trace => trace.pen_id is none)

  traces = tracing.traces(cow, scope)
  prove every trace in traces {
    (trace.pen_id is none) == has_no_pen(cow, trace.look_back_date.day_number())
  }

  prove every trace in traces {
    any examination in cow.examinations {
      scope.covers(examination.date)
        and (any kind in scope.kinds {
          trace.look_back_date.day_number() == examination.date.day_number() - kind.look_back
        })
    }
  }

  prove every examination in cow.examinations {
    every kind in scope.kinds {
      if scope.covers(examination.date) {
        any trace in traces {
          trace.look_back_date.day_number() == examination.date.day_number() - kind.look_back
        }
      }
    }
  }

  gaps = traces.filter(trace => trace.pen_id is none)
  needed_from = (try gaps.min_by(trace => trace.look_back_date)).look_back_date

  cases = gathered.cases_of(cow, scope).filter(case => case.pen_id is none)
  UnplacedCow { id: cow.cow_id, tag: cow.tag, needed_from, cases }
}
