// A farm's first screen: which pens its new problems trace back to.
import browser
import icons { Icon }
import ../../share/period
import ../../src/report { Report }
import ../../src/spreadsheet
import ./advice { Advice }
import ./empty { Empty }
import ./farm_layout { FarmLayout }
import ./first_exam_notes { FirstExamNotes }
import ./hot_spots { HotSpots }
import ./pen_ranking { PenRanking }
import ./problem_grid { ProblemGrid }
import ./report_choices {
  back_then_in_words, PeriodSelect, ProblemButtons, ReportAddress, visits_in_words,
}
import ./unplaced_cows { UnplacedCows }

view ReportScreen(
  farm: Text,
  edit visits: Text = "last-3",
  edit problem: Text? = none,
) at "/farms/{farm}" in FarmLayout {
  live shown = await Server.report.show(farm, period.from_code(@visits), @problem)
  live choices = @shown.choices
  live address = ReportAddress { farm, visits: @visits }
  live has_findings = not @choices.visit_days.is_empty()

  fn download() {
    text = await Server.spreadsheet.findings(farm, period.from_code(@visits))
    Files.download(File([text], "hoof-findings.csv"))
  }

  <title>"Pen report"</title>
  <header>
    <hgroup>
      <h1>"Which pens hurt feet?"</h1>
      if @has_findings { <p class="covered">{visits_in_words(@choices)}</p> }
    </hgroup>
    if @has_findings {
      <div class="row">
        <PeriodSelect choices={@choices} code={edit @visits}/>
        <button class="ghost" on.click={await download()}>
          <Icon name={icons.download}/>"Download"
        </button>
      </div>
    }
  </header>
  if @has_findings {
    if @choices.covered_days == @choices.visit_days[..1] {
      <p class="alert">
        "This was the first visit, so no problem can count as new yet. From the next one on, each foot has an earlier exam to compare with."
      </p>
    } else {
      <HotSpots address={@address} comparisons={@shown.comparisons}/>
    }
    <FirstExamNotes
      newly_covered={@shown.newly_covered}
      has_newly_lifted_case={@shown.has_newly_lifted_case}
    />
    <Advice text={@shown.advice}/>
    <section>
      <hgroup><h2>"Pen by pen"</h2><p class="back-then">{back_then_in_words(@choices)}</p></hgroup>
      <ProblemButtons choices={@choices} kind_id={edit @problem}/>
      <PenRanking address={@address} kind_id={@choices.kind?.id} pens={@shown.pens}/>
      <WholeHerd shown={@shown}/>
    </section>
    <ProblemGrid address={@address} shown={@shown}/>
    <UnplacedCows farm={farm} tally={@shown.unplaced} cows={@shown.unplaced_cows}/>
  } else {
    <GettingStarted farm={farm}/>
  }
}

view WholeHerd(shown: Report) {
  herd = shown.whole_herd

  <p class="muted whole-herd">
    "Of {herd.examined.with_noun("cow", "cows")} examined in all, {herd.with_new} had a new problem and {herd.with_lingering} a lingering one."
    if shown.first_timers > 0 {
      " {shown.first_timers} had their first exam, when no problem can count as new."
    }
  </p>
}

view GettingStarted(farm: Text) {
  <Empty title="Nothing to trace yet">
    <ol class="steps">
      <li><a href="/farms/{farm}/setup">"Name the pens."</a></li>
      <li>
        <a href="/farms/{farm}/moves">"Record which cows are in each,"</a>
        " and every move from then on."
      </li>
      <li>
        "The report begins with the trimmer's "<a href="/farms/{farm}/visits">"first visit."</a>
      </li>
    </ol>
  </Empty>
}
