// Gathers what a report is made from: a herd, and the visits and kinds of problem that it covers.
import time { Date }
import ../share/period { Period }
import ./access { Viewer }
import ./cases { Case, Glossary }
import ./history { History }
import ./kinds
import ./records
import ./state { FarmId, KindId, LookBack, State }
import ./tracing { Problem, Scope, Trace }

pub data KindChoice { key id: KindId, name: Text, look_back: LookBack }

// What a report's reader can choose from, and what they have chosen. Days are oldest first, and
// leave out a visit at which no cow has been recorded. With no `kind`, it's about any problem.
pub data Choices {
  visit_days: List<Date>,
  covered_days: List<Date>,
  kinds: List<KindChoice>,
  kind: KindChoice?,
}

pub fn Choices.includes(self, kind: KindChoice) -> Bool { @kind is none or @kind == kind }

pub data Survey { herd: List<History>, glossary: Glossary, choices: Choices, scope: Scope }

// This has all of the farm's records, the chosen visits, and each chosen kind's own look-back
// period.
pub spec fn Survey.is_of(
  self,
  db: State,
  farm_id: FarmId,
  period: Period,
  kind_id: KindId?,
) -> Bool {
  records.is_herd(@herd, db, farm_id)
    and @glossary.is_of(db, farm_id)
    and records.are_visit_days(@choices.visit_days, db, farm_id)
    and @scope.days == period.pick(@choices.visit_days)
    and @choices.covered_days == @scope.days
    and are_kinds_to_report(@choices.kinds, @herd, @glossary, @scope.days)
    and @choices.kind == @choices.kinds.first_where(it => it.id == kind_id)
    and are_chosen(@scope.problems, @choices.kinds, kind_id)
}

pub fn gather(db: State, viewer: Viewer, period: Period, kind_id: KindId?) -> Survey {
  claim result.is_of(db, viewer.farm_id, period, kind_id)

  // No kind of problem is ever traced by another's period, or by one that has since been changed.
  claim every problem in result.scope.problems {
    problem.look_back == kinds.current(db, problem.kind_id)?.look_back
  }

  (herd, glossary, visit_days) =
    (viewer.herd(db), cases.glossary(db, viewer), days_of_visits(db, viewer))
  covered_days = period.pick(visit_days)
  offered = kinds_to_report(herd, glossary, covered_days)
  kind = offered.first_where(it => it.id == kind_id)
  scope = Scope { days: covered_days, problems: chosen_problems(offered, kind_id) }
  Survey {
    herd,
    glossary,
    choices: Choices { visit_days, covered_days, kinds: offered, kind },
    scope,
  }
}

fn days_of_visits(db: State, viewer: Viewer) -> List<Date> {
  claim records.are_visit_days(result, db, viewer.farm_id)

  visits = viewer.visits(db).filter(((id, _)) => viewer.has_examinations_at(db, id))
  visits.map(((_, visit)) => visit.date)
}

// The kind that was asked for, or all of them if it isn't one that's offered.
spec fn are_chosen(problems: [Problem], offered: [KindChoice], kind_id: KindId?) -> Bool {
  wants_all = every kind in offered { kind.id != kind_id }
  every problem: Problem {
    problems.has(problem) == (any kind in offered {
      (wants_all or kind.id == kind_id)
        and kind.id == problem.kind_id
        and kind.look_back == problem.look_back
    })
  }
}

fn chosen_problems(offered: [KindChoice], kind_id: KindId?) -> List<Problem> {
  claim are_chosen(result, offered, kind_id)

  is_offered = offered.any(it => it.id == kind_id)
  offered
    .filter(it => not is_offered or it.id == kind_id)
    .map(it => Problem { kind_id: it.id, look_back: it.look_back })
}

// A retired kind is still reported for the visits at which it was found.
spec fn are_kinds_to_report(
  offered: [KindChoice],
  herd: [History],
  glossary: Glossary,
  days: [Date],
) -> Bool {
  (every choice in offered {
    glossary.kinds.get(choice.id) is some(kind)
      and choice.name == kind.name
      and choice.look_back == kind.look_back
      and (not kind.is_retired or herd.any(cow => was_found(cow, choice.id, days)))
  })
    and offered.all_distinct(choice => choice.id)
    and (every id, kind in glossary.kinds {
      if not kind.is_retired or herd.any(cow => was_found(cow, id, days)) {
        any choice in offered { choice.id == id }
      }
    })
}

fn kinds_to_report(herd: [History], glossary: Glossary, days: [Date]) -> List<KindChoice> {
  claim are_kinds_to_report(result, herd, glossary, days)

  var offered = List<KindChoice>()
  for id, kind in glossary.kinds {
    if not kind.is_retired or herd.any(cow => was_found(cow, id, days)) {
      offered.push(KindChoice { id, name: kind.name, look_back: kind.look_back })
    }
  }

  offered
}

fn was_found(cow: History, kind_id: KindId, days: [Date]) -> Bool {
  claim result == (any it in cow.examinations {
    days.has(it.date) and (any found in it.findings { found.kind_id == kind_id })
  })

  cow.examinations.any(
    it => days.has(it.date) and it.findings.any(found => found.kind_id == kind_id)
  )
}

// What to count at one visit, whether or not it's among those that are covered.
pub fn Survey.scope_on(self, day: Date) -> Scope {
  claim result.days == [day]
  claim if @choices.kind is not none { result.problems == @scope.problems }

  // With no kind chosen, it leaves out nothing that was found that day.
  claim if @choices.kind is none {
    every problem: Problem {
      result.problems.has(problem)
        == (@glossary.kinds.get(problem.kind_id) is some(kind)
          and kind.look_back == problem.look_back
          and (not kind.is_retired or @herd.any(cow => was_found(cow, problem.kind_id, [day]))))
    }
  }

  if @choices.kind is not none { return Scope { days: [day], problems: @scope.problems } }
  Scope { days: [day], problems: chosen_problems(kinds_to_report(@herd, @glossary, [day]), none) }
}

pub fn Survey.traces(self, scope: Scope) -> List<List<Trace>> {
  claim result.size == @herd.size
  claim every i, cow in @herd { result[i] == tracing.traces(cow, scope) }

  @herd.map(cow => tracing.traces(cow, scope))
}

// Each cow's traces for one kind of problem, at the visits on these days.
pub fn Survey.traces_of(self, kind: KindChoice, days: List<Date>) -> List<List<Trace>> {
  @traces(Scope { days, problems: [Problem { kind_id: kind.id, look_back: kind.look_back }] })
}

// One cow's cases at the visits that are covered, of the kinds that were chosen.
pub fn Survey.cases_of(self, cow: History) -> List<Case> {
  claim every examination in cow.examinations {
    if @scope.covers(examination.date) {
      every case in @glossary.cases(cow, examination) {
        if any problem in @scope.problems { problem.kind_id == case.kind_id } { result.has(case) }
      }
    }
  }

  claim every case in result {
    (any problem in @scope.problems { problem.kind_id == case.kind_id })
      and (any examination in cow.examinations {
        @scope.covers(examination.date) and @glossary.cases(cow, examination).has(case)
      })
  }

  cow.examinations
    .filter(examination => @scope.covers(examination.date))
    .flat_map(examination => @glossary.cases(cow, examination))
    .filter(case => @scope.problems.any(problem => problem.kind_id == case.kind_id))
}

// The kinds that were looked for at a covered examination, but not at that cow's previous one.
pub fn Survey.newly_covered_kinds(self) -> List<KindChoice> {
  @choices.kinds.filter(kind => @herd.any(cow => is_newly_covered(cow, kind.id, @scope)))
}

fn is_newly_covered(cow: History, kind_id: KindId, scope: Scope) -> Bool {
  cow.examinations.any(it => {
    cow.examination_before(it.date) is some(previous)
      and not previous.covers(kind_id)
      and it.covers(kind_id)
      and scope.covers(it.date)
  })
}

// Whether a covered examination found a problem on a foot that her previous one didn't lift.
pub fn Survey.has_newly_lifted_case(self) -> Bool {
  @herd.any(cow => cow.examinations.any(it => {
    it.findings.any(found => cow.is_newly_lifted(it.date, found.foot)) and @scope.covers(it.date)
  }))
}
