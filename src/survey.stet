// Gathers what a report is made from: a herd, and the visits and kinds of problem that it covers.
import time { Date }
import ../share/period { Period }
import ./access { Viewer }
import ./cases { Case, Glossary }
import ./history { History }
import ./state { KindId, LookBack, State }
import ./tracing { Problem, Scope, Trace }

pub data KindChoice { key id: KindId, name: Text, look_back: LookBack }

// What a report's reader can choose from, and what they have chosen. Days are oldest first, and
// leave out a visit at which no cow has been recorded. With no `kind`, it's about any problem.
pub data Choices {
  visit_days: List<Date>,
  covered_days: List<Date>,
  kinds: List<KindChoice>,
  kind: KindChoice?,
}

pub data Survey { herd: List<History>, glossary: Glossary, choices: Choices, scope: Scope }

pub fn gather(db: State, viewer: Viewer, period: Period, kind_id: KindId?) -> Survey {
  (herd, glossary) = (viewer.herd(db), cases.glossary(db, viewer))
  visits = viewer.visits(db).filter(((id, _)) => viewer.has_examinations_at(db, id))
  visit_days = visits.map(((_, visit)) => visit.date)
  covered_days = period.pick(visit_days)
  kinds = kinds_to_report(herd, glossary, covered_days)
  kind = kinds.first_where(it => it.id == kind_id)
  problems = kinds
    .filter(it => kind is none or it.id == kind_id)
    .map(it => Problem { kind_id: it.id, look_back: it.look_back })

  scope = Scope { days: covered_days, problems }
  Survey { herd, glossary, choices: Choices { visit_days, covered_days, kinds, kind }, scope }
}

// A retired kind is still reported for the visits at which it was found.
fn kinds_to_report(herd: [History], glossary: Glossary, days: [Date]) -> List<KindChoice> {
  var kinds = List<KindChoice>()
  for id, kind in glossary.kinds {
    if not kind.is_retired or herd.any(cow => was_found(cow, id, days)) {
      kinds.push(KindChoice { id, name: kind.name, look_back: kind.look_back })
    }
  }

  kinds
}

fn was_found(cow: History, kind_id: KindId, days: [Date]) -> Bool {
  cow.examinations.any(
    it => days.has(it.date) and it.findings.any(found => found.kind_id == kind_id)
  )
}

pub fn Survey.traces(self, scope: Scope) -> List<List<Trace>> {
  @herd.map(cow => tracing.traces(cow, scope))
}

// One cow's cases at the visits that are covered, of the kinds that were chosen.
pub fn Survey.cases_of(self, cow: History) -> List<Case> {
  cow.examinations
    .filter(examination => @scope.covers(examination.date))
    .flat_map(examination => @glossary.cases(cow, examination))
    .filter(case => @scope.problems.any(problem => problem.kind_id == case.kind_id))
}
