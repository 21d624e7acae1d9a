// One pen's part of the report: how it has done from visit to visit, and the cases behind that.
import time { Date }
import extra/text_order
import server/backend { User }
import ../share/period { Period }
import ../share/tally { Tally }
import ./access
import ./cases { Case }
import ./change_report { ListedChange }
import ./expected { Outcome }
import ./first_exam_notes
import ./records
import ./state { ChangeId, FarmId, KindId, Pen, PenChange, PenId, State }
import ./survey { Choices, Survey }
import ./tracing { KindChoice }

pub data TrendPoint { date: Date, tally: Tally, others: Tally }

pub data PenReport {
  name: Text,
  note: Text,
  choices: Choices,
  tally: Tally,
  outcome: Outcome?,        // none if it has no checks
  trend: List<TrendPoint>,  // oldest first, whichever visits were chosen
  changes: List<ListedChange>,
  cases: List<Case>,
  newly_covered: List<KindChoice>,  // This and the next are its notes about "First exam".
  has_newly_lifted_case: Bool,
}

export query show(
  user: User,
  db: State,
  farm_id: FarmId,
  pen_id: PenId,
  period: Period,
  kind_id: KindId?,
) -> PenReport {
  claim succeeds
    == ((access.viewer(db, user, farm_id) succeeds) and db.pens.row((farm_id, pen_id)) is not none)
  claim if succeeds {
    db.pens.row((farm_id, pen_id)) is some(pen)
      and (any gathered: Survey {
        any changes: List<(ChangeId, PenChange)> {
          gathered.is_of(db, farm_id, period, kind_id)
            and records.are_changes(changes, db, farm_id, pen_id)
            and result == work_out(gathered, pen_id, pen, changes)
        }
      })
  }

  viewer = access.viewer(db, user, farm_id)
  pen = viewer.pen(db, pen_id)
  work_out(survey.gather(db, viewer, period, kind_id), pen_id, pen, viewer.changes_to(db, pen_id))
}

fn work_out(
  gathered: Survey,
  pen_id: PenId,
  pen: Pen,
  changes: [(ChangeId, PenChange)],
) -> PenReport {
  claim result.name == pen.name and result.choices == gathered.choices
  claim result.tally == tracing.count(gathered.traces(gathered.scope()), :pen(pen_id))
  claim result.outcome == outcome_in(gathered, pen_id)
  claim result.changes == change_report.list(gathered, pen_id, changes)
  claim result.cases == cases_in(gathered, pen_id)
  claim result.trend
    == trend_days(gathered.choices.visit_days).map(day => point(gathered, pen_id, day))

  cases = cases_in(gathered, pen_id)
  notes = first_exam_notes.for_pen(gathered, cases)
  PenReport {
    name: pen.name,
    note: pen.note,
    choices: gathered.choices,
    tally: tracing.count(gathered.traces(gathered.scope()), :pen(pen_id)),
    outcome: outcome_in(gathered, pen_id),
    trend: trend_days(gathered.choices.visit_days).map(day => point(gathered, pen_id, day)),
    changes: change_report.list(gathered, pen_id, changes),
    cases,
    newly_covered: notes.newly_covered,
    has_newly_lifted_case: notes.has_newly_lifted_case,
  }
}

fn outcome_in(gathered: Survey, pen_id: PenId) -> Outcome? {
  scope = gathered.scope()
  expected.outcome(
    scope.kinds.map(kind => tracing.contrast(gathered.traces_of(kind, scope.days), pen_id))
  )
}

fn cases_in(gathered: Survey, pen_id: PenId) -> List<Case> {
  spec chosen = gathered.scope()

  // A pen is never shown a case that points to another, or to no known pen.
  claim every case in result { case.pen_id == pen_id }
  claim every case in result {
    any cow in gathered.herd { gathered.cases_of(cow, chosen).has(case) }
  }

  claim every cow in gathered.herd {
    every case in gathered.cases_of(cow, chosen) {
      if case.pen_id == pen_id { result.has(case) }
    }
  }

  scope = gathered.scope()
  var cases =
    gathered.herd.flat_map(cow => gathered.cases_of(cow, scope)).filter(it => it.pen_id == pen_id)
  spec unsorted = cases
  prove every cow in gathered.herd {
    every case in gathered.cases_of(cow, scope) { case.pen_id != pen_id or unsorted.has(case) }
  }

  text_order.sort_by(edit cases, case => case.tag)
  prove every case in cases { unsorted.has(case) }
  prove every case in unsorted { cases.has(case) }
  cases.sort_by(case => (Int(case.standing), -case.date.day_number()))
  prove every case in cases { unsorted.has(case) }
  prove every case in unsorted { cases.has(case) }
  cases
}

// Nothing can be new at a farm's first visit, so every pen would seem to get worse after it.
fn trend_days(visit_days: [Date]) -> List<Date> {
  claim result.size == (visit_days.size - 1).clamp(0, 12)
  claim result == visit_days[visit_days.size - result.size..]

  Period.latest(12).pick(visit_days[min(1, visit_days.size)..])
}

fn point(gathered: Survey, pen_id: PenId, date: Date) -> TrendPoint {
  spec that_day = gathered.traces(gathered.scope_on(date))
  claim result.date == date and result.tally == tracing.count(that_day, :pen(pen_id))
  claim result.others == tracing.count(that_day, :pen_other_than(pen_id))

  traces = gathered.traces(gathered.scope_on(date))
  TrendPoint {
    date,
    tally: tracing.count(traces, :pen(pen_id)),
    others: tracing.count(traces, :pen_other_than(pen_id)),
  }
}
