// The report's headline: the pens where some problem starts far more often than in the others.
import icons { Icon }
import ../../share/checks { Checks }
import ../../src/report { Comparison }
import ./report_choices { ReportAddress }
import ./words { days_in_words, hits_in_words }

pub view HotSpots(address: ReportAddress, comparisons: List<Comparison>) {
  live spots = worst_first(comparisons.filter(it => it.stands_out))

  if @spots.is_empty() {
    <p class="alert no-spots">
      "No pen stands out. Any gaps between them could be chance, or come from how often their cows have been examined."
    </p>
  } else {
    <ul class="hot-spots" aria-label="Pens that stand out">
      for spot in @spots key "{spot.pen_id} {spot.kind.id}" {
        <HotSpot spot={spot} link={address.of_pen(spot.pen_id, spot.kind.id)}/>
      }
    </ul>
  }
}

fn worst_first(take spots: List<Comparison>) -> List<Comparison> {
  spots.sort_with((one, other) => one.checks.here.has_higher_rate_than(other.checks.here))
  spots
}

view HotSpot(spot: Comparison, link: Href) {
  (here, others) = (spot.checks.here, spot.checks.others)

  <li class="card hot-spot">
    <p class="problem"><Icon name={icons.triangle_alert}/>{spot.kind.name}</p>
    <h2><a class="card-link" href={link}>{spot.pen}</a></h2>
    <p class="figures">
      <b>{with_percent(here)}</b>" against {with_percent(others)} in other pens"
    </p>
    <p class="muted">
      "Checks that found a new case, in cows who were here {days_in_words(spot.kind.look_back)} before."
    </p>
  </li>
}

fn with_percent(checks: Checks) -> Text { "{hits_in_words(checks)} ({checks.hit_percent()}%)" }
