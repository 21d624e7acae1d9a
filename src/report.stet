// The report that answers the question: which pens do new problems trace back to?
import fields
import time { Date }
import extra/text_order
import server/backend { User }
import ../share/period { Period }
import ../share/tally { Tally }
import ./access
import ./cases { Case }
import ./history { History }
import ./state { CowId, FarmId, KindId, PenId, State }
import ./survey { Choices, KindChoice, Survey }
import ./tracing { Problem, Scope }

pub data PenRow { key id: PenId, name: Text, tally: Tally }

pub PenRow is fields.Fields

// One kind of problem in one pen, beside the same problem in the other pens.
pub data Comparison { pen_id: PenId, pen: Text, kind: KindChoice, tally: Tally, others: Tally }

// `needed_from` is the earliest look-back date on which her pen isn't known, and `cases` are the
// ones that no pen is blamed for.
pub data UnplacedCow { key id: CowId, tag: Text, needed_from: Date, cases: List<Case> }

pub UnplacedCow is fields.Fields

pub data Report {
  choices: Choices,
  advice: Text,  // from the last of the visits that are covered
  whole_herd: Tally,
  first_timers: Int,  // cows whose first examination is one of those that are covered
  pens: List<PenRow>,
  comparisons: List<Comparison>,  // for every kind, whichever was chosen
  unplaced: Tally,
  unplaced_cows: List<UnplacedCow>,
}

export query show(
  user: User,
  db: State,
  farm_id: FarmId,
  period: Period,
  kind_id: KindId?,
) -> Report {
  viewer = access.viewer(db, user, farm_id)
  gathered = survey.gather(db, viewer, period, kind_id)
  traces = gathered.traces(gathered.scope)
  var pens = List<PenRow>()
  for id, name in gathered.glossary.pens {
    tally = tracing.count(traces, :pen(id))
    if tally.examined > 0 { pens.push(PenRow { id, name, tally }) }
  }

  // One lame cow in a pen of two shouldn't put it at the top.
  pens.sort_with((one, other) => one.tally.has_higher_share_than(other.tally))
  pens.sort_by(pen => pen.tally.has_few_cows())
  Report {
    choices: gathered.choices,
    advice: viewer.visits(db)
        .last_where(((_, visit)) => gathered.scope.covers(visit.date))?.1.advice
      else "",
    whole_herd: tracing.count(traces, :anywhere),
    first_timers: gathered.herd.count(cow => is_first_timer(cow, gathered.scope)),
    pens,
    comparisons: gathered.choices.kinds.flat_map(kind => compare_pens(gathered, kind)),
    unplaced: tracing.count(traces, :unknown),
    unplaced_cows: unplaced_cows(gathered),
  }
}

fn is_first_timer(cow: History, scope: Scope) -> Bool {
  cow.examinations.min_by(it => it.date) is some(first) and scope.covers(first.date)
}

fn compare_pens(gathered: Survey, kind: KindChoice) -> List<Comparison> {
  problem = Problem { kind_id: kind.id, look_back: kind.look_back }
  traces = gathered.traces(Scope { days: gathered.scope.days, problems: [problem] })
  var comparisons = List<Comparison>()
  for pen_id, pen in gathered.glossary.pens {
    tally = tracing.count(traces, :pen(pen_id))
    if tally.examined == 0 { continue }
    others = tracing.count(traces, :pen_other_than(pen_id))
    comparisons.push(Comparison { pen_id, pen, kind, tally, others })
  }

  comparisons
}

// Those with problems come first.
fn unplaced_cows(gathered: Survey) -> List<UnplacedCow> {
  var cows = List<UnplacedCow>()
  for cow in gathered.herd {
    unplaced = tracing.traces(cow, gathered.scope).filter(trace => trace.pen_id is none)
    needed_from = unplaced.map(trace => trace.look_back_date).min() else continue
    cases = gathered.cases_of(cow).filter(case => case.pen_id is none)
    cows.push(UnplacedCow { id: cow.cow_id, tag: cow.tag, needed_from, cases })
  }

  text_order.sort_by(edit cows, cow => cow.tag)
  cows.sort_by(cow => cow.cases.is_empty())
  cows
}
