// The pens, worst first, with a bar for the new cases that each had over or under those expected.
import extra/data_table { column }
import ../../src/expected { Tenths }
import ../../src/report { PenRow }
import ./report_choices { ReportAddress }
import ./table_footer { TableFooter }
import ./words { expected_in_words, with_sign }

pub view PenRanking(address: ReportAddress, kind_id: Text?, pens: List<PenRow>) {
  live columns = [
    column("name", "Pen back then", sortable: false),
    column("bar", "Fewer or more", cell_class: "bar-cell", has_data: false),
    column("found", "Found", numeric: true, has_data: false),
    column("expected", "Expected", numeric: true, has_data: false),
    column("extra", "Extra", numeric: true, has_data: false),
    column("new", "New", numeric: true, has_data: false),
    column("lingering", "Lingering", numeric: true, has_data: false),
    column("tally.with_first_exam", "At first exam", sortable: false),
    column("tally.examined", "Examined", sortable: false),
  ]
  live table = data_table.table(pens, pen => pen.id, @columns)
  live full_bar = pens.filter_map(pen => pen.outcome?.extra.units.abs()).max() else 0

  <data_table.Table
    table={@table}
    label="Pens"
    empty="No examined cow had a known pen back then."
    class="pen-ranking"
  >
    view cell(pen, field) {
      match field {
        "name" => {
          <a class="row-link" href={address.of_pen(pen.id, kind_id)}>{pen.name}</a>
          if pen.tally.has_few_cows() { " " <span class="badge">"Few cows"</span> }
        }
        "bar" => if pen.outcome is some(outcome) {
          <Bar
            extra={outcome.extra}
            full_bar={max(10, @full_bar)}
            is_faint={pen.tally.has_few_cows()}
          />
        } else {
          <span class="muted">"Nothing to compare"</span>
        }
        "found" => if pen.outcome is some(outcome) { "{outcome.found}" }
        "expected" => if pen.outcome is some(outcome) { "{outcome.expected}" }
        "extra" => if pen.outcome is some(outcome) { <b>{with_sign(outcome.extra)}</b> }
        "new" => <span>
          <b class="new">"{pen.tally.new_percent()}%"</b>" ({pen.tally.with_new})"
        </span>
        "lingering" => <span>
          <b class="lingering">"{pen.tally.lingering_percent()}%"</b>" ({pen.tally.with_lingering})"
        </span>
        else => "{@table.cell_text(pen, field)}"
      }
    }
  </data_table.Table>
  <TableFooter table={@table}/>
  <p class="muted explained">{expected_in_words}</p>
}

// It starts in the middle of the cell. `full_bar` is the tenths of a case that would reach its
// edge.
view Bar(extra: Tenths, full_bar: Int, is_faint: Bool) {
  <div class="scale" class.faint={is_faint} aria-hidden="true">
    <div
      class={if extra < 0 { "fewer-bar" } else { "more-bar" }}
      style.width="{F64(extra.units.abs()) * 100.0 / F64(full_bar)}%"
    ></div>
  </div>
}
