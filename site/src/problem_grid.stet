// Every pen against every kind of problem, shaded by the share of cows with a new case.
import fields { Fields }
import locale
import extra/data_table { column }
import ../../src/report { Comparison, Report }
import ./report_choices { ReportAddress }
import ./table_footer { TableFooter }

pub view ProblemGrid(address: ReportAddress, shown: Report) {
  live pens = pens_in(shown.comparisons)
  live columns = [column("name", "Pen back then", sortable: false)]
    + shown.choices.kinds.map(kind => column(kind.id, kind.name, has_data: false))
  live table = data_table.table(@pens, pen => pen.id, @columns)

  <section>
    <hgroup>
      <h2>"Every problem, every pen"</h2>
      <p>
        "Cows with a new case, out of those who were in the pen on that problem's "
        <a href="/look-back">"look-back date"</a>"."
      </p>
    </hgroup>
    <data_table.Table
      table={@table}
      label="New cases"
      empty="No examined cow had a known pen back then."
      cards={false}
      class="pin-first problem-grid"
    >
      view cell(pen, field) {
        if field == "name" {
          <strong>{pen.name}</strong>
        } else if shown.comparisons.first_where(it => it.pen_id == pen.id and it.kind.id == field)
            is some(found) {
          <Square comparison={found} link={address.of_pen(pen.id, found.kind.id)}/>
        } else {
          <span class="square muted">"No cows"</span>
        }
      }
    </data_table.Table>
    <TableFooter table={@table}/>
  </section>
}

data GridPen { id: Text, name: Text }

GridPen is Fields

fn pens_in(comparisons: [Comparison]) -> List<GridPen> {
  var pens =
    Map.of(comparisons, it => (it.pen_id, GridPen { id: it.pen_id, name: it.pen })).values()
  locale.sort_by(edit pens, pen => pen.name)
  pens
}

// The shade is deepest at 25%, and a share of few cows gets none, since it says so little.
view Square(comparison: Comparison, link: Href) {
  tally = comparison.tally
  shade = if tally.has_few_cows() { 0 } else { min(tally.new_percent(), 25) * 2 }

  <a href={link} class="square" class.stands-out={comparison.stands_out} style.--shade="{shade}%">
    <b>"{tally.new_percent()}%"</b>
    <small>" {tally.with_new}/{tally.examined}"</small>
  </a>
}
