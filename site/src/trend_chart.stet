// A pen's share of new problems at each visit, beside that of the other pens.
import locale
import ../../share/tally { Tally }
import ../../src/pen_report { TrendPoint }

pub view TrendChart(points: List<TrendPoint>) {
  live highest = points.map(it => max(it.tally.new_percent(), it.others.new_percent())).max() else 0

  <figure>
    <ol class="trend">
      for point in points key point.date.day_number() {
        <Visit point={point} full_height={max(10, @highest)}/>
      }
    </ol>
    <figcaption aria-hidden="true">
      <span class="key here-key">"This pen"</span>
      <span class="key elsewhere-key">"Other pens"</span>
    </figcaption>
  </figure>
}

// `full_height` is the percentage that would reach the top.
view Visit(point: TrendPoint, full_height: Int) {
  (here, others) = (point.tally, point.others)

  <li>
    <span class="sr-only">
      "{locale.date(point.date)}: {here.with_new} of {here.examined} cows here, and {others.with_new} of {others.examined} in other pens"
    </span>
    <div class="pair" aria-hidden="true">
      <div class="here" style.height="{here.new_percent() * 100 / full_height}%">
        <b>{share_of(here)}</b>
      </div>
      <div class="elsewhere" style.height="{others.new_percent() * 100 / full_height}%">
        <b>{share_of(others)}</b>
      </div>
    </div>
    <div class="day" aria-hidden="true">
      {locale.date(point.date, :month_and_day)}
      <small>"{here.with_new} of {here.examined}"</small>
    </div>
  </li>
}

fn share_of(tally: Tally) -> Text {
  if tally.examined == 0 { "–" } else { "{tally.new_percent()}%" }
}
