// One pen's part of the report: how it has done from visit to visit, and the cases behind that.
import time { Date }
import extra/text_order
import server/backend { User }
import ../share/period { Period }
import ../share/tally { Tally }
import ./access
import ./cases { Case }
import ./state { FarmId, KindId, PenId, State }
import ./survey { Choices, Survey }
import ./tracing { Scope }

pub data TrendPoint { date: Date, tally: Tally, others: Tally }

pub data PenReport {
  name: Text,
  note: Text,
  choices: Choices,
  tally: Tally,
  trend: List<TrendPoint>,  // oldest first, whichever visits were chosen
  cases: List<Case>,
}

export query show(
  user: User,
  db: State,
  farm_id: FarmId,
  pen_id: PenId,
  period: Period,
  kind_id: KindId?,
) -> PenReport {
  viewer = access.viewer(db, user, farm_id)
  pen = viewer.pen(db, pen_id)
  gathered = survey.gather(db, viewer, period, kind_id)
  var cases =
    gathered.herd.flat_map(cow => gathered.cases_of(cow)).filter(it => it.pen_id == pen_id)
  text_order.sort_by(edit cases, case => case.tag)
  cases.sort_by(case => (Int(case.standing), -case.date.day_number()))
  PenReport {
    name: pen.name,
    note: pen.note,
    choices: gathered.choices,
    tally: tracing.count(gathered.traces(gathered.scope), :pen(pen_id)),
    trend: trend_days(gathered.choices.visit_days).map(day => point(gathered, pen_id, day)),
    cases,
  }
}

// Nothing can be new at a farm's first visit, so every pen would seem to get worse after it.
fn trend_days(visit_days: [Date]) -> List<Date> {
  Period.latest(12).pick(visit_days[min(1, visit_days.size)..])
}

fn point(gathered: Survey, pen_id: PenId, date: Date) -> TrendPoint {
  traces = gathered.traces(Scope { days: [date], problems: gathered.scope.problems })
  TrendPoint {
    date,
    tally: tracing.count(traces, :pen(pen_id)),
    others: tracing.count(traces, :pen_other_than(pen_id)),
  }
}
