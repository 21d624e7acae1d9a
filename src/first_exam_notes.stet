// The notes that say why a cow who has been examined before can have a "First exam" case.
import ./cases { Case }
import ./history { History }
import ./state { KindId }
import ./survey { Survey }
import ./tracing { KindChoice, Scope }

pub data Notes {
  // The kinds that a covered examination looked for, but that cow's previous one didn't.
  newly_covered: List<KindChoice>,

  // Whether a problem was found on a foot that her previous examination didn't lift.
  has_newly_lifted_case: Bool,
}

// These are about every kind, whichever was chosen.
pub fn for_report(gathered: Survey) -> Notes {
  scope = gathered.scope()
  Notes {
    newly_covered: newly_covered(gathered, gathered.choices.kinds),
    has_newly_lifted_case: gathered.herd.any(cow => has_newly_lifted_case(cow, scope)),
  }
}

// These are about just the cases that a pen's screen lists.
pub fn for_pen(gathered: Survey, cases: [Case]) -> Notes {
  first_found = gathered.choices.kinds.filter(kind => {
    cases.any(it => it.standing is :first_exam and it.kind_id == kind.id)
  })

  Notes {
    newly_covered: newly_covered(gathered, first_found),
    has_newly_lifted_case: cases.any(it => it.is_newly_lifted),
  }
}

fn newly_covered(gathered: Survey, kinds: [KindChoice]) -> List<KindChoice> {
  scope = gathered.scope()
  kinds.filter(kind => gathered.herd.any(cow => is_newly_covered(cow, kind.id, scope)))
}

fn is_newly_covered(cow: History, kind_id: KindId, scope: Scope) -> Bool {
  cow.examinations.any(it => {
    cow.examination_before(it.date) is some(previous)
      and not previous.covers(kind_id)
      and it.covers(kind_id)
      and scope.covers(it.date)
  })
}

fn has_newly_lifted_case(cow: History, scope: Scope) -> Bool {
  cow.examinations.any(it => {
    it.findings.any(found => cow.is_newly_lifted(it.date, found.foot)) and scope.covers(it.date)
  })
}
