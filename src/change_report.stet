// Whether the changes to a pen helped, going by the checks that look back to each side of them.
import fields
import time { Date }
import ../share/checks { Contrast, Verdict }
import ./pen_changes { ChangeDetails }
import ./state { ChangeId, PenChange, PenId }
import ./survey { KindChoice, Survey }
import ./tracing { Trace }

// `counts_from` is the first day on which an examination could count, if this is the pen's latest
// change and it has no checks after it.
pub data Effect {
  kind: KindChoice,
  before: Contrast,
  after: Contrast,
  verdict: Verdict,
  counts_from: Date?,
}

pub Effect is fields.Fields

// A change with no `effects` to show may have a `counts_from` of its own, for any kind.
pub data ListedChange {
  key id: ChangeId,
  details: ChangeDetails,
  effects: List<Effect>,
  counts_from: Date?,
}

// Newest first.
pub fn list(
  gathered: Survey,
  pen_id: PenId,
  changes: [(ChangeId, PenChange)],
) -> List<ListedChange> {
  if changes.is_empty() { return [] }
  days = changes.map(((_, change)) => change.date)
  by_kind = kinds_to_trace(gathered).map(kind => effects_for(gathered, pen_id, kind, days))
  var listed = List<ListedChange>()
  for i, (id, change) in changes {
    listed.push(listed_change(gathered, id, change, by_kind.map(effects => effects[i])))
  }

  listed.sorted_by(it => -it.details.date.day_number())
}

// The kinds that a reader can choose from leave out a retired one that other visits found.
fn kinds_to_trace(gathered: Survey) -> List<KindChoice> {
  if gathered.choices.kind is some(chosen) { return [chosen] }
  gathered.glossary.kinds.map((id, kind) => KindChoice {
    id,
    name: kind.name,
    look_back: kind.look_back,
  })
}

// There's one for each of the days on which the pen was changed.
fn effects_for(gathered: Survey, pen_id: PenId, kind: KindChoice, days: [Date]) -> List<Effect> {
  herd = gathered.traces_of(kind, gathered.choices.visit_days)
  days.map(day => effect(herd, pen_id, kind, day, days))
}

fn listed_change(gathered: Survey, id: ChangeId, change: PenChange, all: [Effect]) -> ListedChange {
  effects = all.filter(it => gathered.choices.kind is not none or it.has_hits())
  is_waiting = effects.is_empty() and all.all(it => it.counts_from is not none)
  in_use = all.filter(it => not gathered.glossary.kinds[it.kind.id].is_retired)
  counts_from = if is_waiting { in_use.filter_map(it => it.counts_from).min() } else { none }
  ListedChange { id, details: pen_changes.details_of(change), effects, counts_from }
}

fn Effect.has_hits(self) -> Bool { @before.here.hits > 0 or @after.here.hits > 0 }

// The change was made on `day`, which is one of the `days` of all the pen's changes.
fn effect(herd: [List<Trace>], pen_id: PenId, kind: KindChoice, day: Date, days: [Date]) -> Effect {
  (previous, next) = (days.filter(it => it < day).max(), days.filter(it => it > day).min())
  before = tracing.contrast(looking_back_to(herd, previous, day), pen_id)
  after = tracing.contrast(looking_back_to(herd, day, next), pen_id)
  first_day = day.plus_days(kind.look_back) else panic("no change is in the future")
  Effect {
    kind,
    before,
    after,
    verdict: checks.verdict(before.here, after.here),
    counts_from: if next is none and after.here.total == 0 { first_day } else { none },
  }
}

// Keeps the traces whose look-back dates are on or after `from`, and before `until`.
fn looking_back_to(herd: [List<Trace>], from: Date?, until: Date?) -> List<List<Trace>> {
  herd.map(cow => cow.filter(it => is_between(it.look_back_date, from, until)))
}

fn is_between(date: Date, from: Date?, until: Date?) -> Bool {
  (from else date) <= date and not (until is some(end) and end <= date)
}
