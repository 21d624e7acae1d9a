// Gathers what a report is made from: a herd, and the visits and kinds of problem that it covers.
import time { Date }
import ../share/period { Period }
import ./access { Viewer }
import ./cases { Case, Glossary }
import ./history { History }
import ./kinds
import ./records
import ./state { FarmId, KindId, State }
import ./tracing { KindChoice, Scope, Trace }

// What a report's reader can choose from, and what they have chosen. Days are oldest first, and
// leave out a visit at which no cow has been recorded. With no `kind`, it's about any problem.
pub data Choices {
  visit_days: List<Date>,
  covered_days: List<Date>,
  kinds: List<KindChoice>,
  kind: KindChoice?,
}

pub data Survey { herd: List<History>, glossary: Glossary, choices: Choices }

// This has all of the farm's records, the chosen visits, and each chosen kind's own look-back
// period.
pub spec fn Survey.is_of(
  self,
  db: State,
  farm_id: FarmId,
  period: Period,
  kind_id: KindId?,
) -> Bool {
  records.is_herd(@herd, db, farm_id)
    and @glossary.is_of(db, farm_id)
    and records.are_visit_days(@choices.visit_days, db, farm_id)
    and @choices.covered_days == period.pick(@choices.visit_days)
    and are_kinds_to_report(@choices.kinds, @herd, @glossary, @choices.covered_days)
    and @choices.kind == @choices.kinds.first_where(it => it.id == kind_id)
    and are_chosen(@scope().kinds, @choices.kinds, kind_id)
}

pub fn gather(db: State, viewer: Viewer, period: Period, kind_id: KindId?) -> Survey {
  claim result.is_of(db, viewer.farm_id, period, kind_id)

  // No kind of problem is ever traced by another's period, or by one that has since been changed.
  claim every kind in result.scope().kinds {
    kind.look_back == kinds.current(db, kind.id)?.look_back
  }

  (herd, glossary, visit_days) =
    (viewer.herd(db), cases.glossary(db, viewer), days_of_visits(db, viewer))
  covered_days = period.pick(visit_days)
  reported = kinds_to_report(herd, glossary, covered_days)
  kind = reported.first_where(it => it.id == kind_id)
  prove every it in reported { (it.id == kind_id) == (kind == it) }
  Survey { herd, glossary, choices: Choices { visit_days, covered_days, kinds: reported, kind } }
}

fn days_of_visits(db: State, viewer: Viewer) -> List<Date> {
  claim records.are_visit_days(result, db, viewer.farm_id)

  visits = viewer.visits(db).filter(((id, _)) => viewer.has_examinations_at(db, id))
  visits.map(((_, visit)) => visit.date)
}

// The kind that was asked for, or all of them if it isn't one that the report lists.
spec fn are_chosen(chosen: [KindChoice], reported: [KindChoice], kind_id: KindId?) -> Bool {
  wants_all = every kind in reported { kind.id != kind_id }
  every kind: KindChoice {
    chosen.has(kind) == (reported.has(kind) and (wants_all or kind.id == kind_id))
  }
}

// A retired kind is still reported for the visits at which it was found.
spec fn are_kinds_to_report(
  reported: [KindChoice],
  herd: [History],
  glossary: Glossary,
  days: [Date],
) -> Bool {
  (every choice in reported {
    glossary.kinds.get(choice.id) is some(kind)
      and choice.name == kind.name
      and choice.look_back == kind.look_back
      and (not kind.is_retired or herd.any(cow => was_found(cow, choice.id, days)))
  })
    and reported.all_distinct(choice => choice.id)
    and (every id, kind in glossary.kinds {
      if not kind.is_retired or herd.any(cow => was_found(cow, id, days)) {
        any choice in reported { choice.id == id }
      }
    })
}

fn kinds_to_report(herd: [History], glossary: Glossary, days: [Date]) -> List<KindChoice> {
  claim are_kinds_to_report(result, herd, glossary, days)

  all_kinds(glossary).filter(kind => {
    not glossary.kinds[kind.id].is_retired or herd.any(cow => was_found(cow, kind.id, days))
  })
}

// This includes every retired one.
pub fn all_kinds(glossary: Glossary) -> List<KindChoice> {
  glossary.kinds.map((id, kind) => KindChoice { id, name: kind.name, look_back: kind.look_back })
}

fn was_found(cow: History, kind_id: KindId, days: [Date]) -> Bool {
  claim result == (any it in cow.examinations {
    days.has(it.date) and (any found in it.findings { found.kind_id == kind_id })
  })

  cow.examinations.any(
    it => days.has(it.date) and it.findings.any(found => found.kind_id == kind_id)
  )
}

// What to count, going by what the reader has chosen.
pub fn Survey.scope(self) -> Scope {
  claim result.days == @choices.covered_days
  claim every kind: KindChoice {
    result.kinds.has(kind)
      == (if @choices.kind is none { @choices.kinds.has(kind) } else { @choices.kind == kind })
  }

  Scope {
    days: @choices.covered_days,
    kinds: if @choices.kind is some(chosen) { [chosen] } else { @choices.kinds },
  }
}

// What to count at one visit, whether or not it's among those that are covered.
pub fn Survey.scope_on(self, day: Date) -> Scope {
  claim result.days == [day]
  claim if @choices.kind is not none { result.kinds == @scope().kinds }

  // With no kind chosen, it leaves out nothing that was found that day.
  claim if @choices.kind is none {
    every choice: KindChoice {
      result.kinds.has(choice)
        == (@glossary.kinds.get(choice.id) is some(kind)
          and kind.name == choice.name
          and kind.look_back == choice.look_back
          and (not kind.is_retired or @herd.any(cow => was_found(cow, choice.id, [day]))))
    }
  }

  if @choices.kind is some(chosen) { return Scope { days: [day], kinds: [chosen] } }
  Scope { days: [day], kinds: kinds_to_report(@herd, @glossary, [day]) }
}

pub fn Survey.traces(self, scope: Scope) -> List<List<Trace>> {
  claim result.size == @herd.size
  claim every i, cow in @herd { result[i] == tracing.traces(cow, scope) }

  @herd.map(cow => tracing.traces(cow, scope))
}

// Each cow's traces for one kind of problem, at the visits on these days.
pub fn Survey.traces_of(self, kind: KindChoice, days: List<Date>) -> List<List<Trace>> {
  @traces(Scope { days, kinds: [kind] })
}

// One cow's cases on a scope's days, of its kinds.
pub fn Survey.cases_of(self, cow: History, scope: Scope) -> List<Case> {
  claim every examination in cow.examinations {
    if scope.covers(examination.date) {
      every case in @glossary.cases(cow, examination) {
        if any kind in scope.kinds { kind.id == case.kind_id } { result.has(case) }
      }
    }
  }

  claim every case in result {
    (any kind in scope.kinds { kind.id == case.kind_id })
      and (any examination in cow.examinations {
        scope.covers(examination.date) and @glossary.cases(cow, examination).has(case)
      })
  }

  cow.examinations
    .filter(examination => scope.covers(examination.date))
    .flat_map(examination => @glossary.cases(cow, examination))
    .filter(case => scope.kinds.any(kind => kind.id == case.kind_id))
}
