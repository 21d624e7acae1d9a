// One pen: whether it's getting better or worse, and which cows it's blamed for.
import locale
import extra/data_table { column }
import ../../share/period
import ../../src/cases { Case }
import ../../src/expected { Outcome }
import ../../src/pen_report
import ./case_list { StandingBadge }
import ./changes_section { ChangesSection }
import ./farm_layout { FarmLayout }
import ./first_exam_notes { FirstExamNotes }
import ./report_choices { PeriodSelect, ProblemButtons, visits_in_words }
import ./table_footer { TableFooter }
import ./trend_chart { TrendChart }
import ./words { expected_in_words, with_sign }

view PenScreen(
  farm: Text,
  id: Text,
  edit visits: Text = "last-3",
  edit problem: Text? = none,
) at "/farms/{farm}/pens/{id}" in FarmLayout {
  live pen = await Server.pen_report.show(farm, id, period.from_code(@visits), @problem)
  live tally = @pen.tally

  <title>{@pen.name}</title>
  <header>
    <hgroup><h1>{@pen.name}</h1><p>{@pen.note}</p></hgroup>
    <PeriodSelect choices={@pen.choices} code={edit @visits}/>
  </header>
  <ProblemButtons choices={@pen.choices} kind_id={edit @problem}/>
  <dl class="stats">
    <div>
      <dt>"Examined cows who lived here"</dt>
      <dd>{@tally.examined}</dd>
      <dd>{visits_in_words(@pen.choices)}</dd>
    </div>
    <div>
      <dt>"With a new problem"</dt>
      <dd>"{@tally.new_percent()}%"</dd>
      <dd>{@tally.with_new.with_noun("cow", "cows")}</dd>
    </div>
    <div>
      <dt>"With a lingering one"</dt>
      <dd>"{@tally.lingering_percent()}%"</dd>
      <dd>{@tally.with_lingering.with_noun("cow", "cows")}</dd>
    </div>
  </dl>
  <AgainstExpected outcome={@pen.outcome}/>
  <section>
    <hgroup>
      <h2>"Visit by visit"</h2>
      <p>
        "The share with a new problem. A change to the pen only shows once the look-back period has passed."
      </p>
    </hgroup>
    if @pen.trend.is_empty() {
      <p class="muted">"This begins with the second visit."</p>
    } else {
      <TrendChart points={@pen.trend}/>
    }
  </section>
  <ChangesSection farm={farm} pen={id} listed={@pen.changes}/>
  <section>
    <h2>"Cases that point here"</h2>
    <FirstExamNotes
      newly_covered={@pen.newly_covered}
      has_newly_lifted_case={@pen.has_newly_lifted_case}
    />
    <CaseTable farm={farm} cases={@pen.cases}/>
  </section>
}

view AgainstExpected(outcome: Outcome?) {
  <section class="against-expected">
    <hgroup><h2>"Against the whole farm"</h2><p class="explained">{expected_in_words}</p></hgroup>
    if outcome is some(known) {
      <dl class="stats">
        <div><dt>"Found"</dt><dd>{known.found}</dd></div>
        <div><dt>"Expected"</dt><dd>"{known.expected}"</dd></div>
        <div><dt>"Extra"</dt><dd>{with_sign(known.extra)}</dd></div>
      </dl>
    } else {
      <p class="muted">"Nothing to compare"</p>
    }
  </section>
}

view CaseTable(farm: Text, cases: List<Case>) {
  live columns = [
    column("tag", "Cow"),
    column("standing", "Case", cell_class: "card-top"),
    column("kind", "Problem"),
    column("foot", "Foot"),
    column("date", "Found on"),
    column("look_back_date", "Was here on"),
  ]
  live table =
    data_table.table(cases, it => "{it.cow_id} {it.date} {it.kind_id} {it.foot.name}", @columns)

  <data_table.Table table={@table} label="Cases" empty="No case points to this pen.">
    view cell(case, field) {
      match field {
        "tag" => <a class="tag" href="/farms/{farm}/cows/{case.cow_id}">{case.tag}</a>
        "standing" => <StandingBadge standing={case.standing}/>
        "kind" => "{case.kind}"
        "foot" => "{case.foot.label}"
        "date" => "{locale.date(case.date)}"
        else => "{locale.date(case.look_back_date)}"
      }
    }
  </data_table.Table>
  <TableFooter table={@table}/>
}
