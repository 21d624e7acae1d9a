// Compares the counts with a model that lives through a short season a day at a time.
import ../share/hooves { Finding, Foot }
import ./fixtures { day }
import ./history { Move }
import ./pen_counts

pub type Pen = a | b | c
pub type Ailment = ulcer | rot
pub type Days = Int where 0 <= it <= 5

// What happens to a cow on one day. She's examined if `found` is there, on a form that has
// every ailment but `left_off`. The trimmer lifts the feet of a `pair`, or else all four, and any
// other that has a problem.
pub data DiaryDay {
  moved_to: Pen?,
  found: List<(Ailment, Foot)>?,
  left_off: Ailment?,
  pair: (Foot, Foot)?,
}

fn DiaryDay.lifts(self, foot: Foot) -> Bool {
  (one, other) = @pair else return true
  foot == one or foot == other or @found?.any(it => it.1 == foot) == true
}

pub fn date_of(day_index: Int) -> Date {
  day("2027-02-26").plus_days(day_index) else panic("it's near")
}

pub fn kind_of(ailment: Ailment, look_back: Days) -> KindChoice {
  KindChoice { id: ailment.name, name: "", look_back }
}

// Her records are given newest first, since nothing should depend on their order.
pub fn history_from(diary: [DiaryDay]) -> History {
  var cow = History { cow_id: "", tag: "" }
  for i, entry in reverse diary {
    if entry.moved_to is some(pen) { cow.moves.push(Move { date: date_of(i), pen_id: pen.name }) }
    found = entry.found else continue
    findings = found.map(((ailment, foot)) => Finding { kind_id: ailment.name, foot })
    offered = Ailment.all.filter(it => it != entry.left_off).map(it => Text(it.name))
    not_lifted = Foot.all.filter(foot => not entry.lifts(foot))
    cow.examinations.push(Examination { date: date_of(i), findings, offered, not_lifted })
  }

  cow
}

// Returns what one cow adds to a pen's tally.
fn model(
  diary: [DiaryDay],
  pen: Pen?,
  periods: [(Ailment, Days)],
  from: Int,
  through: Int,
) -> Tally {
  var tally = Tally {}, pen_each_day = List<Pen?>(), previous: List<(Ailment, Foot)>? = none
  var overlooked: Ailment? = none, lifted_last_time = List<Foot>()
  for today, entry in diary {
    yesterdays_pen = if today == 0 { none } else { pen_each_day[today - 1] }
    pen_each_day.push(if entry.moved_to is none { yesterdays_pen } else { entry.moved_to })
    found = entry.found else continue
    for (ailment, days) in periods {
      pen_then = if days > today { none } else { pen_each_day[today - days] }
      if pen_then != pen or today < from or today > through { continue }
      tally.examined = 1
      for foot in Foot.all {
        if not found.has((ailment, foot)) { continue }
        match previous {
          none => tally.with_first_exam = 1
          some(_) if ailment == overlooked => tally.with_first_exam = 1
          some(_) if not lifted_last_time.has(foot) => tally.with_first_exam = 1
          some(before) if before.has((ailment, foot)) => tally.with_lingering = 1
          some(_) => tally.with_new = 1
        }
      }
    }

    previous = copy found
    lifted_last_time = Foot.all.filter(foot => entry.lifts(foot))
    overlooked = if found.any(it => it.0 == entry.left_off) { none } else { entry.left_off }
  }

  tally
}

test "a pen's tally is the one that a diary of each day gives" (
  diaries: List<List<DiaryDay>>,
  periods: List<(Ailment, Days)>,
  from: Days,
  length: u8,
) {
  kinds = periods.map(((ailment, days)) => kind_of(ailment, days))
  scope = Scope { days: date_of(from).through(date_of(from + length)), kinds }
  herd = diaries.map(diary => traces(history_from(diary), scope))
  for pen in [none, some(Pen.a), some(Pen.b), some(Pen.c)] {
    each_cow = diaries.map(diary => model(diary, pen, periods, from, from + length))
    location = if pen is some(known) { Location.pen(known.name) } else { Location.unknown }
    expect count(herd, location) == Tally {
      examined: each_cow.count(it => it.examined == 1),
      with_new: each_cow.count(it => it.with_new == 1),
      with_lingering: each_cow.count(it => it.with_lingering == 1),
      with_first_exam: each_cow.count(it => it.with_first_exam == 1),
    }
  }

  counts = pen_counts.of(herd)
  for pen in Pen.all {
    expect counts.in_pen(pen.name) == count(herd, :pen(pen.name))
    expect counts.contrast(pen.name) == contrast(herd, pen.name)
  }
}

// One cow's checks for an ailment: the day that each looks back to, her pen then, and if it's a
// hit.
pub fn model_checks(diary: [DiaryDay], ailment: Ailment, days: Days) -> List<(Int, Pen, Bool)> {
  var checks = List<(Int, Pen, Bool)>(), lame_last_time: List<Foot>? = none
  var lifted_last_time = List<Foot>()
  for today, entry in diary {
    found = entry.found else continue
    lame = Foot.all.filter(foot => found.has((ailment, foot)))
    was_looked_for = entry.left_off != ailment or not lame.is_empty()
    pen = diary[..max(0, today - days + 1)].filter_map(it => it.moved_to).last()
    lifted_twice = lifted_last_time.filter(foot => entry.lifts(foot))
    if was_looked_for
        and not lifted_twice.is_empty()
        and lame_last_time is some(before)
        and pen is some(known) {
      is_hit = lifted_twice.any(foot => lame.has(foot) and not before.has(foot))
      checks.push((today - days, known, is_hit))
    }

    lifted_last_time = Foot.all.filter(foot => entry.lifts(foot))
    lame_last_time = if was_looked_for { lame } else { none }
  }

  checks
}

// `herd` says, for each of a cow's checks, whether it was a hit.
fn model_count(herd: [List<Bool>]) -> Checks {
  all = herd.flat_map(cow => cow)
  Checks {
    total: all.size,
    hits: all.count(is_hit => is_hit),
    cows: herd.count(cow => not cow.is_empty()),
    cows_hit: herd.count(cow => cow.has(true)),
  }
}

pub fn model_contrast(herd: [List<(Int, Pen, Bool)>], pen: Pen) -> Contrast {
  Contrast {
    here: model_count(herd.map(cow => cow.filter(it => it.1 == pen).map(it => it.2))),
    others: model_count(herd.map(cow => cow.filter(it => it.1 != pen).map(it => it.2))),
  }
}

test "a pen's checks and hits are those that a diary of each day gives" (
  diaries: List<List<DiaryDay>>,
  ailment: Ailment,
  days: Days,
  from: Days,
  pen: Pen,
) {
  scope = Scope { days: date_of(from).through(date_of(300)), kinds: [kind_of(ailment, days)] }
  herd = diaries.map(diary => traces(history_from(diary), scope))
  chosen =
    diaries.map(diary => model_checks(diary, ailment, days).filter(it => it.0 + days >= from))
  expect pen_counts.of(herd).contrast(pen.name) == model_contrast(chosen, pen)
}

test "the other pens don't include an unknown one" {
  pens = [some("a"), some("b"), some("c"), none]
  herd = pens.map(pen => {
    List.filled(1, Trace {
      look_back_date: date_of(0),
      pen_id: pen.map(it => Text(it)),
      is_check: true,
      has_new: true,
      has_lingering: false,
      has_first_exam: false,
    })
  })

  expect count(herd, :pen_other_than("a")) == Tally { examined: 2, with_new: 2 }
  expect count(herd, :anywhere) == Tally { examined: 4, with_new: 4 }
  expect contrast(herd, "a").others == Checks { total: 2, hits: 2, cows: 2, cows_hit: 2 }
}
