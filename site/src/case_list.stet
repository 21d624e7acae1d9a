// The problems that were found on one cow, each with the pen that it points to.
import locale
import ../../share/hooves { Foot, Standing }
import ../../src/cases { Case }

pub view CaseList(cases: List<Case>) {
  if cases.is_empty() { <span class="status success">"Sound"</span> }
  for i, case in cases key i {
    day = locale.date(case.look_back_date, :month_and_day)
    <div class="case">
      <StandingBadge standing={case.standing}/>
      <span>" {case.kind}, {case.foot.label.lower_ascii()} "</span>
      <small class="muted">
        if case.pen is some(pen) { "in {pen} on {day}" } else { "no known pen on {day}" }
      </small>
    </div>
  }
}

pub view NotLifted(feet: List<Foot>) {
  if not feet.is_empty() {
    <p class="not-lifted">"Not lifted: {feet.map(foot => foot.label.lower_ascii()).join(", ")}"</p>
  }
}

pub view StandingBadge(standing: Standing) {
  <span class="badge is-{standing.name}">{standing.label}</span>
}
