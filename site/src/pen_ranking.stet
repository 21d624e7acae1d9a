// The pens, worst first, with a bar for new problems and a thinner one for lingering ones.
import extra/data_table { column }
import ../../share/tally { Tally }
import ../../src/report { PenRow }
import ./report_choices { ReportAddress }
import ./table_footer { TableFooter }

pub view PenRanking(address: ReportAddress, kind_id: Text?, pens: List<PenRow>) {
  live columns = [
    column("name", "Pen back then", sortable: false),
    column("bars", "Share of cows", cell_class: "bars-cell", has_data: false),
    column("new", "New", numeric: true, has_data: false),
    column("lingering", "Lingering", numeric: true, has_data: false),
    column("tally.with_first_exam", "At first exam", sortable: false),
    column("tally.examined", "Examined", sortable: false),
  ]
  live table = data_table.table(pens, pen => pen.id, @columns)
  live full_bar =
    pens.map(pen => max(pen.tally.new_percent(), pen.tally.lingering_percent())).max() else 0

  <data_table.Table table={@table} label="Pens" empty="No examined cow had a known pen back then.">
    view cell(pen, field) {
      match field {
        "name" => {
          <a class="row-link" href={address.of_pen(pen.id, kind_id)}>{pen.name}</a>
          if pen.tally.has_few_cows() { " " <span class="badge">"Few cows"</span> }
        }
        "bars" => <Bars tally={pen.tally} full_bar={max(10, @full_bar)}/>
        "new" => <span>
          <b class="new">"{pen.tally.new_percent()}%"</b>" ({pen.tally.with_new})"
        </span>
        "lingering" => <span>
          <b class="lingering">"{pen.tally.lingering_percent()}%"</b>" ({pen.tally.with_lingering})"
        </span>
        else => "{@table.cell_text(pen, field)}"
      }
    }
  </data_table.Table>
  <TableFooter table={@table}/>
}

// `full_bar` is the percentage that would fill the cell.
view Bars(tally: Tally, full_bar: Int) {
  <div class="bars" class.faint={tally.has_few_cows()} aria-hidden="true">
    <div class="new-bar" style.width="{tally.new_percent() * 100 / full_bar}%"></div>
    <div class="lingering-bar" style.width="{tally.lingering_percent() * 100 / full_bar}%"></div>
  </div>
}
