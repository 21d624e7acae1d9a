// Counts examined cows by the pens that they lived in back then.
//
// Each kind of problem has its own look-back date, so a cow is traced once for each kind at each
// examination, whether or not she has it. That puts sound cows in the same pens as lame ones, which
// is what makes a share fair.
import time { Date }
import ../share/checks { Checks, Contrast }
import ../share/hooves { Standing }
import ../share/tally { Tally }
import ./history { Examination, History }
import ./state { KindId, LookBack, PenId }

// A kind of problem as a report has it.
pub data KindChoice { key id: KindId, name: Text, look_back: LookBack }

// Which days' examinations to count, and which kinds of problem.
pub data Scope { days: List<Date>, kinds: List<KindChoice> }

pub fn Scope.covers(self, date: Date) -> Bool {
  // The claims about a report call this too, so only this one would notice a mistake in it.
  claim result == (any day in @days { day == date })

  @days.has(date)
}

pub data Trace {
  look_back_date: Date,
  pen_id: PenId?,
  is_check: Bool,  // Both this examination and her previous one looked for this kind on some foot.
  has_new: Bool,
  has_lingering: Bool,
  has_first_exam: Bool,
}

pub fn traces(cow: History, scope: Scope) -> List<Trace> {
  // No examination or kind of problem is left out, and nothing else is counted.
  claim every examination in cow.examinations {
    every kind in scope.kinds {
      if scope.covers(examination.date) { result.has(trace(cow, examination, kind)) }
    }
  }

  claim every found in result {
    any examination in cow.examinations {
      scope.covers(examination.date)
        and (any kind in scope.kinds { found == trace(cow, examination, kind) })
    }
  }

  // Nor is one counted twice.
  tested claim result.size == cow.examinations.count(it => scope.covers(it.date)) * scope.kinds.size

  cow.examinations
    .filter(examination => scope.covers(examination.date))
    .flat_map(examination => scope.kinds.map(kind => trace(cow, examination, kind)))
}

fn trace(cow: History, examination: Examination, kind: KindChoice) -> Trace {
  claim result.look_back_date.day_number() == examination.date.day_number() - kind.look_back
  claim result.pen_id == cow.pen_back_then(examination.date, kind.look_back)
  claim result.is_check == cow.is_check(examination, kind.id)
  claim result.has_new == (any finding in examination.findings {
    finding.kind_id == kind.id and cow.standing(examination.date, finding) is :new
  })

  claim result.has_lingering == (any finding in examination.findings {
    finding.kind_id == kind.id and cow.standing(examination.date, finding) is :lingering
  })

  claim result.has_first_exam == (any finding in examination.findings {
    finding.kind_id == kind.id and cow.standing(examination.date, finding) is :first_exam
  })

  // So every hit is one of the checks that it's compared with.
  claim if result.has_new { result.is_check }

  Trace {
    look_back_date: history.look_back_date(examination.date, kind.look_back),
    pen_id: cow.pen_back_then(examination.date, kind.look_back),
    is_check: cow.is_check(examination, kind.id),
    has_new: has(cow, examination, kind, :new),
    has_lingering: has(cow, examination, kind, :lingering),
    has_first_exam: has(cow, examination, kind, :first_exam),
  }
}

fn has(cow: History, examination: Examination, kind: KindChoice, standing: Standing) -> Bool {
  examination.findings.any(finding => {
    finding.kind_id == kind.id and cow.standing(examination.date, finding) == standing
  })
}

// Where a cow may have been on a look-back date.
pub type Location = pen(PenId) | pen_other_than(PenId) | unknown | anywhere

pub fn Trace.is_in(self, location: Location) -> Bool {
  // A cow with no known pen is never counted for a pen, or among the other pens.
  claim if @pen_id is none { result == (location is :unknown | :anywhere) }
  claim if location is :pen(id) { result == (@pen_id == some(id)) }

  // A cow with a known pen counts for that one, or else among the others, and never as unknown.
  claim if @pen_id is some(known) {
    match location {
      :pen(id) => result == (id == known)
      :pen_other_than(id) => result == (id != known)
      :unknown => not result
      :anywhere => result
    }
  }

  match location {
    :pen(id) => @pen_id == id
    :pen_other_than(id) => @pen_id is not none and @pen_id != id
    :unknown => @pen_id is none
    :anywhere => true
  }
}

// `herd` has each cow's traces. She counts once, however many of them lead to this location.
pub fn count(herd: [List<Trace>], location: Location) -> Tally {
  claim result.examined == herd.count(cow => cow.any(it => it.is_in(location)))
  claim result.with_new == herd.count(cow => cow.any(it => it.has_new and it.is_in(location)))
  claim result.with_lingering
    == herd.count(cow => cow.any(it => it.has_lingering and it.is_in(location)))
  claim result.with_first_exam
    == herd.count(cow => cow.any(it => it.has_first_exam and it.is_in(location)))

  // No share is ever over 100%.
  claim result.with_new <= result.examined and result.with_lingering <= result.examined

  var tally = Tally {}
  for cow in herd {
    if not cow.any(it => it.is_in(location)) { continue }
    tally.examined += 1
    if cow.any(it => it.has_new and it.is_in(location)) { tally.with_new += 1 }
    if cow.any(it => it.has_lingering and it.is_in(location)) { tally.with_lingering += 1 }
    if cow.any(it => it.has_first_exam and it.is_in(location)) { tally.with_first_exam += 1 }
  }

  tally
}

// `herd` has each cow's traces for one kind of problem.
pub spec fn are_checks(counted: Checks, herd: [List<Trace>], location: Location) -> Bool {
  counted.total == herd.sum(cow => cow.count(it => it.is_check and it.is_in(location)))
    and counted.hits == herd.sum(cow => cow.count(it => it.has_new and it.is_in(location)))
    and counted.cows == herd.count(cow => cow.any(it => it.is_check and it.is_in(location)))
    and counted.cows_hit == herd.count(cow => cow.any(it => it.has_new and it.is_in(location)))
}

fn count_checks(herd: [List<Trace>], location: Location) -> Checks {
  claim are_checks(result, herd, location)

  var checks = Checks {}
  for cow in herd {
    checks.total += cow.count(it => it.is_check and it.is_in(location))
    checks.hits += cow.count(it => it.has_new and it.is_in(location))
    if cow.any(it => it.is_check and it.is_in(location)) { checks.cows += 1 }
    if cow.any(it => it.has_new and it.is_in(location)) { checks.cows_hit += 1 }
  }

  checks
}

// A check with no known pen is on neither side.
pub spec fn is_contrast(counted: Contrast, herd: [List<Trace>], pen_id: PenId) -> Bool {
  are_checks(counted.here, herd, :pen(pen_id))
    and are_checks(counted.others, herd, :pen_other_than(pen_id))
}

pub fn contrast(herd: [List<Trace>], pen_id: PenId) -> Contrast {
  claim is_contrast(result, herd, pen_id)

  Contrast {
    here: count_checks(herd, :pen(pen_id)),
    others: count_checks(herd, :pen_other_than(pen_id)),
  }
}
