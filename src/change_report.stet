// Whether the changes to a pen helped, going by the checks that look back to each side of them.
import fields
import time { Date }
import ../share/checks { Contrast, Verdict }
import ./pen_changes { ChangeDetails }
import ./state { ChangeId, PenChange, PenId }
import ./survey { Survey }
import ./tracing { KindChoice, Trace }

// `counts_from` is the first day on which an examination could count, if this is the pen's latest
// change and it has no checks after it.
pub data Effect {
  kind: KindChoice,
  before: Contrast,
  after: Contrast,
  verdict: Verdict,
  counts_from: Date?,
}

pub Effect is fields.Fields

// A change with no `effects` to show may have a `counts_from` of its own, for any kind.
pub data ListedChange {
  key id: ChangeId,
  details: ChangeDetails,
  effects: List<Effect>,
  counts_from: Date?,
}

// Newest first.
pub fn list(
  gathered: Survey,
  pen_id: PenId,
  changes: [(ChangeId, PenChange)],
) -> List<ListedChange> {
  spec change_days = changes.map(((_, change)) => change.date)
  claim result.size == changes.size
  claim every i in 1..result.size { result[i].details.date <= result[i - 1].details.date }
  claim every it in result {
    any (id, change) in changes { it.id == id and it.details == pen_changes.details_of(change) }
  }

  claim every it in result {
    every row in it.effects {
      row == effect(
        gathered.traces_of(row.kind, gathered.choices.visit_days),
        pen_id,
        row.kind,
        it.details.date,
        change_days,
      ) and kinds_to_trace(gathered).has(row.kind)
    }
  }

  if changes.is_empty() { return [] }
  days = changes.map(((_, change)) => change.date)
  by_kind = kinds_to_trace(gathered).map(kind => effects_for(gathered, pen_id, kind, days))
  var listed = List<ListedChange>()
  for i, (id, change) in changes {
    listed.push(listed_change(gathered, id, change, by_kind.map(effects => effects[i])))
  }

  listed.sorted_by(it => -it.details.date.day_number())
}

// The kinds that a reader can choose from leave out a retired one that other visits found.
fn kinds_to_trace(gathered: Survey) -> List<KindChoice> {
  claim every kind in result {
    kind == gathered.choices.kind
      or gathered.glossary.kinds.get(kind.id)?.look_back == kind.look_back
  }

  if gathered.choices.kind is some(chosen) { return [chosen] }
  survey.all_kinds(gathered.glossary)
}

// There's one for each of the days on which the pen was changed.
fn effects_for(gathered: Survey, pen_id: PenId, kind: KindChoice, days: [Date]) -> List<Effect> {
  spec traced = gathered.traces_of(kind, gathered.choices.visit_days)
  claim result.size == days.size
  claim every i, day in days {
    result[i].kind == kind and result[i] == effect(traced, pen_id, kind, day, days)
  }

  herd = gathered.traces_of(kind, gathered.choices.visit_days)
  days.map(day => effect(herd, pen_id, kind, day, days))
}

fn listed_change(gathered: Survey, id: ChangeId, change: PenChange, all: [Effect]) -> ListedChange {
  claim result.id == id and result.details == pen_changes.details_of(change)
  claim every row in result.effects { all.has(row) }

  // No "Fewer cases" or "More cases" comes after a row that says neither.
  claim every j in 0..result.effects.size {
    every i in 0..j {
      if result.effects[j].verdict is :fewer | :more { result.effects[i].verdict is :fewer | :more }
    }
  }

  shown = all.filter(it => gathered.choices.kind is not none or it.has_hits())
  effects = shown.sorted_by(it => it.verdict is not :fewer | :more)
  is_waiting = effects.is_empty() and all.all(it => it.counts_from is not none)
  in_use = all.filter(it => not gathered.glossary.kinds[it.kind.id].is_retired)
  counts_from = if is_waiting { in_use.filter_map(it => it.counts_from).min() } else { none }
  ListedChange { id, details: pen_changes.details_of(change), effects, counts_from }
}

fn Effect.has_hits(self) -> Bool { @before.here.hits > 0 or @after.here.hits > 0 }

// The change was made on `day`, which is one of the `days` of all the pen's changes.
fn effect(herd: [List<Trace>], pen_id: PenId, kind: KindChoice, day: Date, days: [Date]) -> Effect {
  claim result.kind == kind
    and result.verdict == checks.verdict(result.before.here, result.after.here)
  claim result.before == contrast_before(herd, pen_id, day, days)
  claim result.after == contrast_after(herd, pen_id, day, days)
  claim (result.counts_from is not none)
    == (result.after.here.total == 0 and (every other in days { other <= day }))
  claim if result.counts_from is some(first) {
    first.day_number() - kind.look_back == day.day_number()
  }

  (before, after) =
    (contrast_before(herd, pen_id, day, days), contrast_after(herd, pen_id, day, days))
  is_latest = days.all(other => other <= day)
  first_day = day.plus_days(kind.look_back) else panic("no change is in the future")
  Effect {
    kind,
    before,
    after,
    verdict: checks.verdict(before.here, after.here),
    counts_from: if is_latest and after.here.total == 0 { first_day } else { none },
  }
}

// The checks that look back to before this change, but not to before the previous one.
fn contrast_before(herd: [List<Trace>], pen_id: PenId, day: Date, days: [Date]) -> Contrast {
  spec earlier = herd.map(cow => cow.filter(it => is_before(it.look_back_date, day, days)))
  claim tracing.is_contrast(result, earlier, pen_id)

  previous = days.filter(other => other < day).max()
  prove every date: Date {
    is_between(date, previous, day) == is_before(date, day, days)
  }

  kept = looking_back_to(herd, previous, day)
  prove every i, cow in herd { kept[i] == earlier[i] } by {
    filter_same(
      cow,
      it => is_between(it.look_back_date, previous, day),
      it => is_before(it.look_back_date, day, days),
    )
  }

  prove kept == earlier
  tracing.contrast(kept, pen_id)
}

// The checks that look back to this change's day or later, but to before the next one.
fn contrast_after(herd: [List<Trace>], pen_id: PenId, day: Date, days: [Date]) -> Contrast {
  spec later = herd.map(cow => cow.filter(it => is_after(it.look_back_date, day, days)))
  claim tracing.is_contrast(result, later, pen_id)

  // A change is never credited or blamed for a check that looks back to before it.
  claim result.here.total
    <= herd.sum(cow => cow.count(it => it.is_check and it.look_back_date >= day))
  claim result.here.hits
    <= herd.sum(cow => cow.count(it => it.has_new and it.look_back_date >= day))

  next = days.filter(other => other > day).min()
  prove every date: Date { is_between(date, day, next) == is_after(date, day, days) }
  kept = looking_back_to(herd, day, next)
  prove every i, cow in herd { kept[i] == later[i] } by {
    filter_same(
      cow,
      it => is_between(it.look_back_date, day, next),
      it => is_after(it.look_back_date, day, days),
    )
  }

  prove kept == later
  proof counts_none_early(herd, kept, pen_id, day, days)
  tracing.contrast(kept, pen_id)
}

spec fn is_before(date: Date, day: Date, days: [Date]) -> Bool {
  date < day and (every other in days { not (date < other < day) })
}

spec fn is_after(date: Date, day: Date, days: [Date]) -> Bool {
  day <= date and (every other in days { not (day < other <= date) })
}

// Keeps the traces whose look-back dates are on or after `from`, and before `until`.
fn looking_back_to(herd: [List<Trace>], from: Date?, until: Date?) -> List<List<Trace>> {
  herd.map(cow => cow.filter(it => is_between(it.look_back_date, from, until)))
}

fn is_between(date: Date, from: Date?, until: Date?) -> Bool {
  (from else date) <= date and not (until is some(end) and end <= date)
}

proof fn counts_none_early(
  herd: [List<Trace>],
  kept: [List<Trace>],
  pen_id: PenId,
  day: Date,
  days: [Date],
) {
  require kept == herd.map(cow => cow.filter(it => is_after(it.look_back_date, day, days)))
  claim kept.sum(cow => cow.count(it => it.is_check and it.is_in(:pen(pen_id))))
    <= herd.sum(cow => cow.count(it => it.is_check and it.look_back_date >= day))
  claim kept.sum(cow => cow.count(it => it.has_new and it.is_in(:pen(pen_id))))
    <= herd.sum(cow => cow.count(it => it.has_new and it.look_back_date >= day))

  if herd.size > 0 {
    cow = herd[0]
    prove kept[0].count(it => it.is_check and it.is_in(:pen(pen_id)))
      <= cow.count(it => it.is_check and it.look_back_date >= day)
    prove kept[0].count(it => it.has_new and it.is_in(:pen(pen_id)))
      <= cow.count(it => it.has_new and it.look_back_date >= day)
    counts_none_early(herd[1..], kept[1..], pen_id, day, days)
  }
}
