// The controls that choose which visits and which problem a report is about.
import locale
import ../../share/period { Period }
import ../../src/survey { Choices }
import ./words { days_in_words }

// `code` is a Period's.
pub view PeriodSelect(choices: Choices, edit code: Text) {
  <select class="period-select" aria-label="Visits to report on" value={edit @code}>
    <option value={Period.latest(1).code()}>"Latest visit"</option>
    <option value={Period.latest(3).code()}>"Last 3 visits"</option>
    <option value={Period.latest(6).code()}>"Last 6 visits"</option>
    <option value={Period.all.code()}>"All visits"</option>
    <optgroup label="One visit">
      for day in choices.visit_days.reversed() key day.day_number() {
        <option value={Period.on(day).code()}>{locale.date(day)}</option>
      }
    </optgroup>
  </select>
}

pub view ProblemButtons(choices: Choices, edit kind_id: Text?) {
  <div class="problem-buttons" role="group" aria-label="Problem">
    <button class="small" aria-pressed={choices.kind is none} on.click={@kind_id = none}>
      "Any problem"
    </button>
    for kind in choices.kinds {
      <button
        class="small"
        aria-pressed={choices.kind?.id == kind.id}
        on.click={@kind_id = kind.id}
      >
        {kind.name}
      </button>
    }
  </div>
}

pub fn visits_in_words(choices: Choices) -> Text {
  match choices.covered_days {
    [] if choices.visit_days.is_empty() => "No visits yet"
    [] => "No visit on that day"
    [only] => "Visit on {locale.date(only)}"
    [first, .., last] =>
      "{choices.covered_days.size} visits, {locale.date(first)} to {locale.date(last)}"
  }
}

pub fn back_then_in_words(choices: Choices) -> Text {
  if choices.kind is some(kind) {
    "Cows are counted in the pen that they lived in {days_in_words(kind.look_back)} before they were examined."
  } else {
    "Each problem has its own look-back date, so a cow who moved may count in more than one pen."
  }
}

// Which farm's report is showing, and for which visits. Its links to a pen keep to those.
pub data ReportAddress { farm: Text, visits: Text }

pub fn ReportAddress.of_pen(self, pen_id: Str, kind_id: Text?) -> Href {
  problem = kind_id else return "/farms/{@farm}/pens/{pen_id}?visits={@visits}"
  "/farms/{@farm}/pens/{pen_id}?visits={@visits}&problem={problem}"
}
