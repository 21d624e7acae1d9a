// A cow's pens along a line of time, with an arrow from each problem back to its look-back date.
import locale
import time { Date }
import ../../src/cases { Case }
import ../../src/cow_record { CowRecord, Stay }

const most_days_shown = 365

// The days that the drawing covers.
data Span { first: Date, last: Date }

fn span_of(cow: CowRecord, today: Date) -> Span {
  look_back_dates = cow.examinations.flat_map(it => it.cases.map(case => case.look_back_date))
  days = cow.stays.map(stay => stay.from) + cow.examinations.map(it => it.date) + look_back_dates
  last = max(cow.left_on else today, days.max() else today)
  Span { first: max(days.min() else last, last.plus_days(-most_days_shown) else last), last }
}

// How far across the drawing a day begins, as a percentage.
fn Span.position(self, day: Date) -> F64 {
  days_in = max(0, time.days_between(@first, day))
  F64(days_in * 100) / F64(time.days_between(@first, @last) + 1)
}

pub view CowTimeline(cow: CowRecord, today: Date) {
  live span = span_of(cow, today)
  live stays = cow.stays.filter(stay => (stay.until else @span.last) >= @span.first)
  live pen_ids = @stays.map(stay => stay.pen_id)
  live cases =
    cow.examinations.flat_map(it => it.cases).filter(it => it.look_back_date >= @span.first)

  <figure class="timeline" aria-hidden="true">
    <div class="axis">
      <span>{locale.date(@span.first)}</span><span>{locale.date(@span.last)}</span>
    </div>
    <div class="stays">
      for i, stay in @stays key i {
        <StayBlock stay={stay} tint={(@pen_ids.find(stay.pen_id) else 0) % 6 + 1} span={@span}/>
      }
    </div>
    for i, case in @cases key i { <LookBack case={case} lane={i} span={@span}/> }
  </figure>
}

view StayBlock(stay: Stay, tint: Int, span: Span) {
  from = span.position(stay.from)
  to = stay.until.map(until => span.position(until)) else 100.0

  <div
    class="stay tint-{tint}"
    title={stay.pen}
    style.left="{from.round_to(1)}%"
    style.width="{(to - from).round_to(1)}%"
  >
    <span>{stay.pen}</span>
  </div>
}

view LookBack(case: Case, lane: Int, span: Span) {
  (from, to) = (span.position(case.look_back_date), span.position(case.date))

  <div class="lane is-{case.standing.name}">
    <div class="pointer" style.--lane="{lane}" style.left="{from.round_to(1)}%"></div>
    <div
      class="reach"
      class.late={to > 50.0}
      style.left="{from.round_to(1)}%"
      style.width="{(to - from).round_to(1)}%"
    >
      <span>"{case.kind}, {case.foot.initials}"</span>
    </div>
  </div>
}
