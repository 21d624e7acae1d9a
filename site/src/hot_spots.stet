// The report's headline: the pens where some problem starts far more often than in the others.
import icons { Icon }
import ../../src/report { Comparison }
import ./report_choices { ReportAddress }
import ./words { days_in_words }

pub view HotSpots(address: ReportAddress, comparisons: List<Comparison>) {
  live spots = comparisons.filter(it => it.stands_out).sorted_by(it => -it.tally.new_percent())

  if @spots.is_empty() {
    <p class="alert no-spots">
      "No pen stands out. Any gaps between them could be chance, or come from how often their cows have been examined."
    </p>
  } else {
    <ul class="hot-spots" aria-label="Pens that stand out">
      for spot in @spots key "{spot.pen_id} {spot.kind.id}" {
        <HotSpot spot={spot} link={address.of_pen(spot.pen_id, spot.kind.id)}/>
      }
    </ul>
  }
}

view HotSpot(spot: Comparison, link: Href) {
  <li class="card hot-spot">
    <p class="problem"><Icon name={icons.triangle_alert}/>{spot.kind.name}</p>
    <h2><a class="card-link" href={link}>{spot.pen}</a></h2>
    <p class="figures">
      <b>"{spot.tally.new_percent()}%"</b>
      " against {spot.others.new_percent()}% in other pens"
    </p>
    <p class="muted">
      "{spot.tally.with_new} of the {spot.tally.examined} cows who were here {days_in_words(spot.kind.look_back)} before their exam had a new case."
    </p>
  </li>
}
