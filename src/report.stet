// The report that answers the question: which pens do new problems trace back to?
import fields
import server/backend { User }
import ../share/checks { Contrast }
import ../share/period { Period }
import ../share/tally { Tally }
import ./access
import ./expected { Outcome }
import ./first_exam_notes
import ./history { History }
import ./pen_counts
import ./state { FarmId, KindId, PenId, State }
import ./survey { Choices, Survey }
import ./tracing { KindChoice, Scope, Trace }
import ./unplaced { UnplacedCow }

// A pen with no checks has no `outcome`.
pub data PenRow { key id: PenId, name: Text, tally: Tally, outcome: Outcome? }

pub PenRow is fields.Fields

// One kind of problem in one pen, beside the same problem in the other pens.
pub data Comparison {
  pen_id: PenId,
  pen: Text,
  kind: KindChoice,
  tally: Tally,
  checks: Contrast,
  stands_out: Bool,
}

pub data Report {
  choices: Choices,
  advice: Text,  // from the last of the visits that are covered
  whole_herd: Tally,
  first_timers: Int,                // cows whose first examination is one of those that are covered
  newly_covered: List<KindChoice>,  // This and the next are its notes about "First exam".
  has_newly_lifted_case: Bool,
  pens: List<PenRow>,
  comparisons: List<Comparison>,  // for every kind, whichever was chosen
  unplaced: Tally,
  unplaced_cows: List<UnplacedCow>,
}

export query show(
  user: User,
  db: State,
  farm_id: FarmId,
  period: Period,
  kind_id: KindId?,
) -> Report {
  claim succeeds == (access.viewer(db, user, farm_id) succeeds)
  claim if succeeds {
    any gathered: Survey {
      gathered.is_of(db, farm_id, period, kind_id) and result == work_out(gathered, result.advice)
    }
  }

  viewer = access.viewer(db, user, farm_id)
  gathered = survey.gather(db, viewer, period, kind_id)
  scope = gathered.scope()
  last_visit = viewer.visits(db).last_where(((_, visit)) => scope.covers(visit.date))
  work_out(gathered, last_visit?.1.advice else "")
}

fn work_out(gathered: Survey, advice: Text) -> Report {
  spec chosen = gathered.scope()
  spec counted = gathered.traces(chosen)
  claim result.choices == gathered.choices and result.advice == advice
  claim result.whole_herd == tracing.count(counted, :anywhere)
  claim result.unplaced == tracing.count(counted, :unknown)
  claim result.pens == rank_pens(gathered, counted, result.comparisons)
  claim result.unplaced_cows == unplaced.list(gathered)
  claim result.first_timers == gathered.herd.count(cow => is_first_timer(cow, chosen))
  claim result.comparisons == gathered.choices.kinds.flat_map(kind => compare_pens(gathered, kind))

  scope = gathered.scope()
  traces = gathered.traces(scope)
  comparisons = gathered.choices.kinds.flat_map(kind => compare_pens(gathered, kind))
  notes = first_exam_notes.for_report(gathered)
  Report {
    choices: gathered.choices,
    advice,
    whole_herd: tracing.count(traces, :anywhere),
    first_timers: gathered.herd.count(cow => is_first_timer(cow, scope)),
    newly_covered: notes.newly_covered,
    has_newly_lifted_case: notes.has_newly_lifted_case,
    pens: rank_pens(gathered, traces, comparisons),
    comparisons,
    unplaced: tracing.count(traces, :unknown),
    unplaced_cows: unplaced.list(gathered),
  }
}

fn rank_pens(gathered: Survey, traces: [List<Trace>], comparisons: [Comparison]) -> List<PenRow> {
  claim every pen in result {
    gathered.glossary.pens.get(pen.id) == pen.name
      and pen.tally == tracing.count(traces, :pen(pen.id))
      and pen.outcome == outcome_in(pen.id, gathered.scope(), comparisons)
  }

  claim every id, _ in gathered.glossary.pens {
    (tracing.count(traces, :pen(id)).examined > 0) == (any pen in result { pen.id == id })
  }

  claim every j in 0..result.size {
    every i in 0..j { may_precede(result[i], result[j]) }
  }

  (scope, counts) = (gathered.scope(), pen_counts.of(traces))
  var pens = List<PenRow>()
  for id, name in gathered.glossary.pens {
    tally = counts.in_pen(id)
    if tally.examined == 0 { continue }
    pens.push(PenRow { id, name, tally, outcome: outcome_in(id, scope, comparisons) })
  }

  spec unsorted = pens

  // One lame cow in a pen of two shouldn't put it at the top. Ties stay in order of name.
  pens.sort_by(pen => {
    (pen.outcome is none, pen.tally.has_few_cows(), -(pen.outcome?.extra.units else 0))
  })

  prove every pen in unsorted { pens.has(pen) }
  pens
}

spec fn may_precede(one: PenRow, other: PenRow) -> Bool {
  later = other.outcome else return true
  earlier = one.outcome else return false
  if (one.tally.examined < 10) != (other.tally.examined < 10) { return other.tally.examined < 10 }
  earlier.extra >= later.extra
}

fn outcome_in(pen_id: PenId, scope: Scope, comparisons: [Comparison]) -> Outcome? {
  chosen = comparisons.filter(it => it.pen_id == pen_id and scope.kinds.has(it.kind))
  expected.outcome(chosen.map(it => it.checks))
}

fn is_first_timer(cow: History, scope: Scope) -> Bool {
  claim result == (any first in cow.examinations {
    scope.covers(first.date) and (every other in cow.examinations { other.date >= first.date })
  })

  cow.examinations.min_by(it => it.date) is some(first) and scope.covers(first.date)
}

fn compare_pens(gathered: Survey, kind: KindChoice) -> List<Comparison> {
  spec counted = gathered.traces(Scope { days: gathered.choices.covered_days, kinds: [kind] })

  claim every it in result {
    it.kind == kind
      and gathered.glossary.pens.get(it.pen_id) == it.pen
      and it.tally == tracing.count(counted, :pen(it.pen_id))
      and tracing.is_contrast(it.checks, counted, it.pen_id)
      and it.stands_out == it.checks.stands_out()
  }

  claim every id, _ in gathered.glossary.pens {
    (tracing.count(counted, :pen(id)).examined > 0) == (any it in result { it.pen_id == id })
  }

  claim result.all_distinct(it => it.pen_id)

  counts = pen_counts.of(gathered.traces_of(kind, gathered.choices.covered_days))
  var comparisons = List<Comparison>()
  for pen_id, pen in gathered.glossary.pens {
    invariant comparisons.all_distinct(it => it.pen_id)
    invariant every it in comparisons { not _rest.has(it.pen_id) }

    tally = counts.in_pen(pen_id)
    if tally.examined == 0 { continue }
    checks = counts.contrast(pen_id)
    comparisons.push(Comparison {
      pen_id,
      pen,
      kind,
      tally,
      checks,
      stands_out: checks.stands_out(),
    })
  }

  comparisons
}
