// What `tracing.count` and `tracing.contrast` give for each pen, without going through the herd
// again for every pen.
import ../share/checks { Checks, Contrast }
import ../share/tally { Tally }
import ./state { PenId }
import ./tracing { Location, Trace }

pub type PenCounts {
  examined: Spread,
  new: Spread,
  lingering: Spread,
  first_exam: Spread,
  checked: Spread,
  checks: Totals,
  hits: Totals,
}

pub fn of(herd: [List<Trace>]) -> PenCounts {
  claim every id: PenId { result.in_pen(id) == tracing.count(herd, :pen(id)) }
  claim every id: PenId { tracing.is_contrast(result.contrast(id), herd, id) }

  prove every id: PenId { has_figures(herd, :pen(id)) } by { count_has_figures(herd, :pen(id)) }
  prove every id: PenId { has_checks(herd, :pen(id)) } by { figures_are_checks(herd, :pen(id)) }
  prove every id: PenId { has_checks(herd, :pen_other_than(id)) } by {
    figures_are_checks(herd, :pen_other_than(id))
  }

  PenCounts {
    examined: spread(herd, :examined),
    new: spread(herd, :new),
    lingering: spread(herd, :lingering),
    first_exam: spread(herd, :first_exam),
    checked: spread(herd, :checked),
    checks: totals(herd, :checked),
    hits: totals(herd, :new),
  }
}

pub fn PenCounts.in_pen(self, id: PenId) -> Tally {
  Tally {
    examined: @examined.in_pen(id),
    with_new: @new.in_pen(id),
    with_lingering: @lingering.in_pen(id),
    with_first_exam: @first_exam.in_pen(id),
  }
}

pub fn PenCounts.contrast(self, id: PenId) -> Contrast {
  Contrast {
    here: Checks {
      total: @checks.in_pen(id),
      hits: @hits.in_pen(id),
      cows: @checked.in_pen(id),
      cows_hit: @new.in_pen(id),
    },
    others: Checks {
      total: @checks.in_other_pens(id),
      hits: @hits.in_other_pens(id),
      cows: @checked.in_other_pens(id),
      cows_hit: @new.in_other_pens(id),
    },
  }
}

// What a trace may count for.
type Figure = examined | new | lingering | first_exam | checked

fn counts_for(trace: Trace, figure: Figure) -> Bool {
  match figure {
    :examined => true
    :new => trace.has_new
    :lingering => trace.has_lingering
    :first_exam => trace.has_first_exam
    :checked => trace.is_check
  }
}

// For one figure, how many cows count in any pen, in each pen, and in each pen alone.
type Spread {
  placed: Size = 0,
  by_pen: Map<PenId, Size> = Map(),
  by_only_pen: Map<PenId, Size> = Map(),
}

fn Spread.in_pen(self, id: PenId) -> Size { @by_pen.get(id) else 0 }

fn Spread.in_other_pens(self, id: PenId) -> Size { @placed - (@by_only_pen.get(id) else 0) }

fn spread(herd: [List<Trace>], figure: Figure) -> Spread {
  claim every id: PenId { result.has_counted(herd, figure, id) }

  var counts = Spread {}
  for done, cow in herd {
    invariant every id: PenId { counts.has_counted(herd[..done], figure, id) }

    counts.add(cow, figure)
  }

  counts
}

fn Spread.add(edit self, cow: [Trace], figure: Figure) {
  claim every id: PenId {
    (@by_pen.get(id) else 0) - ((old @by_pen).get(id) else 0)
      == (if cow.any(it => counts_for(it, figure) and it.is_in(:pen(id))) { 1 } else { 0 })
  }

  claim every id: PenId {
    @placed - (@by_only_pen.get(id) else 0) - (old @placed - ((old @by_only_pen).get(id) else 0))
      == (if cow.any(it => counts_for(it, figure) and it.is_in(:pen_other_than(id))) {
        1
      } else {
        0
      })
  }

  pens = pens_of(cow, figure)
  first = pens.first() else return
  @placed += 1
  if pens.all(id => id == first) { @by_only_pen.get_or_insert(first, 0) += 1 }
  for id in Set.of(pens) { @by_pen.get_or_insert(id, 0) += 1 }
}

fn pens_of(cow: [Trace], figure: Figure) -> List<PenId> {
  claim every id: PenId {
    result.has(id) == cow.any(it => counts_for(it, figure) and it.pen_id == id)
  }

  cow.filter_map(it => if counts_for(it, figure) { it.pen_id } else { none })
}

// For one figure, how many traces count in any pen, and in each pen.
type Totals { placed: Size = 0, by_pen: Map<PenId, Size> = Map() }

fn Totals.in_pen(self, id: PenId) -> Size { @by_pen.get(id) else 0 }

fn Totals.in_other_pens(self, id: PenId) -> Size { @placed - @in_pen(id) }

fn totals(herd: [List<Trace>], figure: Figure) -> Totals {
  claim every id: PenId { result.has_counted(herd, figure, id) }

  var counts = Totals {}
  for done, cow in herd {
    invariant every id: PenId { counts.has_counted(herd[..done], figure, id) }

    counts.add(cow, figure)
  }

  counts
}

fn Totals.add(edit self, cow: [Trace], figure: Figure) {
  claim every id: PenId { @has_added(old self, cow, figure, id) }

  for done, trace in cow {
    invariant every id: PenId { @has_added(old self, cow[..done], figure, id) }

    if counts_for(trace, figure) and trace.pen_id is some(pen_id) {
      @placed += 1
      @by_pen.get_or_insert(pen_id, 0) += 1
    }
  }
}

// ## For the proof

spec fn cows_counted(herd: [List<Trace>], figure: Figure, location: Location) -> Int {
  herd.count(cow => cow.any(it => counts_for(it, figure) and it.is_in(location)))
}

spec fn Spread.has_counted(self, herd: [List<Trace>], figure: Figure, id: PenId) -> Bool {
  (@by_pen.get(id) else 0) == cows_counted(herd, figure, :pen(id))
    and @placed - (@by_only_pen.get(id) else 0) == cows_counted(herd, figure, :pen_other_than(id))
}

spec fn traces_counted(cow: [Trace], figure: Figure, location: Location) -> Int {
  cow.count(it => counts_for(it, figure) and it.is_in(location))
}

spec fn Totals.has_counted(self, herd: [List<Trace>], figure: Figure, id: PenId) -> Bool {
  (@by_pen.get(id) else 0) == herd.sum(cow => traces_counted(cow, figure, :pen(id)))
    and (@by_pen.get(id) else 0) <= @placed
    and @placed - (@by_pen.get(id) else 0)
      == herd.sum(cow => traces_counted(cow, figure, :pen_other_than(id)))
}

spec fn Totals.has_added(self, before: Totals, cow: [Trace], figure: Figure, id: PenId) -> Bool {
  here = (@by_pen.get(id) else 0) - (before.by_pen.get(id) else 0)
  here == traces_counted(cow, figure, :pen(id))
    and @placed - before.placed - here == traces_counted(cow, figure, :pen_other_than(id))
}

spec fn has_figures(herd: [List<Trace>], location: Location) -> Bool {
  tally = tracing.count(herd, location)
  tally.examined == cows_counted(herd, :examined, location)
    and tally.with_new == cows_counted(herd, :new, location)
    and tally.with_lingering == cows_counted(herd, :lingering, location)
    and tally.with_first_exam == cows_counted(herd, :first_exam, location)
}

proof fn count_has_figures(herd: [List<Trace>], location: Location) {
  claim has_figures(herd, location)
}

spec fn has_checks(herd: [List<Trace>], location: Location) -> Bool {
  every counted: Checks {
    if counted.cows == cows_counted(herd, :checked, location)
        and counted.cows_hit == cows_counted(herd, :new, location)
        and counted.total == herd.sum(cow => traces_counted(cow, :checked, location))
        and counted.hits == herd.sum(cow => traces_counted(cow, :new, location)) {
      tracing.are_checks(counted, herd, location)
    }
  }
}

proof fn figures_are_checks(herd: [List<Trace>], location: Location) {
  claim has_checks(herd, location)
}
