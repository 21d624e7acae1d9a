// All that's known about one cow, and what follows from it. Nothing here depends on the order that
// her records are in.
import time { Date }
import ../share/hooves { Finding, Foot, Standing }
import ./state { CowId, KindId, LookBack, PenId, VisitId }

pub data Move { date: Date, pen_id: PenId }

pub data Examination {
  date: Date,
  findings: List<Finding>,
  offered: List<KindId>,  // the kinds that were on the form when it was first saved
  visit_id: VisitId = "",
  note: Text = "",
  not_lifted: List<Foot> = [],
} where findings.all(finding => not not_lifted.has(finding.foot))

pub fn Examination.lifted(self, foot: Foot) -> Bool {
  claim result == (every it in @not_lifted { it != foot })

  not @not_lifted.has(foot)
}

// Whether the trimmer looked for this kind of problem.
pub fn Examination.covers(self, kind_id: KindId) -> Bool {
  // The claims about a report call this too, so only this one would notice a mistake in it.
  claim result
    == ((any id in @offered { id == kind_id }) or (any it in @findings { it.kind_id == kind_id }))

  @offered.has(kind_id) or @findings.any(it => it.kind_id == kind_id)
}

pub data History {
  cow_id: CowId,
  tag: Text,
  left_on: Date? = none,
  moves: List<Move> = [],
  examinations: List<Examination> = [],
}

// The pen that she lived in on a day. The day of a move counts for the pen that she moved to.
pub fn History.pen_on(self, day: Date) -> PenId? {
  claim (result is none) == (every move in @moves { move.date > day })
  claim if result is some(pen_id) {
    any move in @moves {
      move.pen_id == pen_id
        and move.date <= day
        and (every other in @moves { other.date <= move.date or other.date > day })
    }
  }

  latest = try @moves.max_by(move => (move.date <= day, move.date))
  if latest.date <= day { latest.pen_id } else { none }
}

pub fn look_back_date(examined_on: Date, look_back: LookBack) -> Date {
  claim result.day_number() == examined_on.day_number() - look_back

  examined_on.plus_days(-look_back) else panic("no visit is before the year 2000")
}

// The pen that's to blame for a problem which takes this long to show.
pub fn History.pen_back_then(self, examined_on: Date, look_back: LookBack) -> PenId? {
  spec day = examined_on.day_number() - look_back
  claim (result is none) == (every move in @moves { move.date.day_number() > day })

  // A pen is never blamed for a cow who only went there later, or who had already moved on.
  claim if result is some(pen_id) {
    any move in @moves {
      move.pen_id == pen_id
        and move.date.day_number() <= day
        and (every other in @moves { other.date <= move.date or other.date.day_number() > day })
    }
  }

  @pen_on(look_back_date(examined_on, look_back))
}

pub fn History.examination_before(self, day: Date) -> read Examination? {
  latest = try @examinations.max_by(it => (it.date < day, it.date))
  if latest.date < day { latest } else { none }
}

spec fn History.is_previous(self, previous: Examination, day: Date) -> Bool {
  previous.date < day and (every it in @examinations { it.date <= previous.date or it.date >= day })
}

// Whether her previous examination looked for this kind on this foot, so that a case there on this
// day could be new.
spec fn History.is_follow_up(self, examined_on: Date, kind_id: KindId, foot: Foot) -> Bool {
  claim if (every it in @examinations { it.date >= examined_on }) {
    not result
  } else {
    any previous in @examinations {
      @is_previous(previous, examined_on)
        and result == (previous.covers(kind_id) and previous.lifted(foot))
    }
  }

  @examination_before(examined_on) is some(previous)
    and previous.covers(kind_id)
    and previous.lifted(foot)
}

// Whether this examination could have found a new case of this kind, on any foot.
pub fn History.is_check(self, examination: Examination, kind_id: KindId) -> Bool {
  claim result
    == (examination.covers(kind_id)
      and (any foot in Foot.all {
        examination.lifted(foot) and @is_follow_up(examination.date, kind_id, foot)
      }))

  // For a cow whose feet were all lifted, it only depends on the kinds that were looked for.
  claim if examination.not_lifted.is_empty() and @had_every_foot_lifted() {
    result
      == (examination.covers(kind_id)
        and @examination_before(examination.date)?.covers(kind_id) == true)
  }

  if not examination.covers(kind_id) { return false }
  previous = @examination_before(examination.date) else return false
  previous.covers(kind_id)
    and Foot.all.any(foot => examination.lifted(foot) and previous.lifted(foot))
}

spec fn History.had_every_foot_lifted(self) -> Bool {
  every it in @examinations { it.not_lifted.is_empty() }
}

pub fn History.standing(self, examined_on: Date, finding: Finding) -> Standing {
  claim (result is :first_exam) == not @is_follow_up(examined_on, finding.kind_id, finding.foot)
  claim if result is not :first_exam {
    any previous in @examinations {
      @is_previous(previous, examined_on)
        and previous.covers(finding.kind_id)
        and previous.lifted(finding.foot)
        and (result is :new) == not previous.findings.has(finding)
    }
  }

  // Nothing is new if no form had offered it before, and this is the first time that it's marked.
  claim if (every it in @examinations {
    it.date >= examined_on
      or not (it.offered.has(finding.kind_id)
        or (any other in it.findings { other.kind_id == finding.kind_id }))
  }) {
    result is :first_exam
  }

  // Nor is it new on a foot that nobody had lifted before, where it may have been for years.
  claim if (every it in @examinations {
    it.date >= examined_on or it.not_lifted.has(finding.foot)
  }) {
    result is :first_exam
  }

  // For a cow whose feet were all lifted, the foot never makes it a first exam.
  claim if @had_every_foot_lifted() {
    (result is :first_exam) == (@examination_before(examined_on)?.covers(finding.kind_id) != true)
  }

  // A foot that has been bad at every examination is never passed off as a new case.
  claim if (every it in @examinations { it.findings.has(finding) }) { result is not :new }

  previous = @examination_before(examined_on) else return :first_exam
  if not previous.covers(finding.kind_id) or not previous.lifted(finding.foot) {
    return :first_exam
  }

  if previous.findings.has(finding) { :lingering } else { :new }
}

// Whether she was examined before this day, but this foot wasn't lifted last time.
pub fn History.is_newly_lifted(self, examined_on: Date, foot: Foot) -> Bool {
  @examination_before(examined_on) is some(previous) and not previous.lifted(foot)
}

pub fn History.has_case(self, examination: Examination, standing: Standing) -> Bool {
  examination.findings.any(finding => @standing(examination.date, finding) == standing)
}

pub fn History.latest_move(self) -> read Move? { @moves.max_by(move => move.date) }

pub fn History.latest_examination(self) -> read Examination? { @examinations.max_by(it => it.date) }

pub fn History.examination_at(self, visit_id: Str) -> read Examination? {
  @examinations.first_where(it => it.visit_id == visit_id)
}
