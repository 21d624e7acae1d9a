// The cows that were examined at a visit.
import extra/data_table { column }
import ../../src/visit_sheet { ExaminedCow }
import ./case_list { CaseList }

pub view ExaminedTable(farm: Text, examined: List<ExaminedCow>) {
  live columns = [
    column("details.tag", "Cow", also_shows: ["details.note"]),
    column("findings", "Findings", cell_class: "wrap", has_data: false),
  ]
  live table = data_table.table(examined, cow => cow.id, @columns)

  <div class="stack">
    <data_table.Search table={@table} label="Find a cow"/>
    <data_table.Table table={@table} label="Examined cows" empty="No cows have been recorded yet.">
      view cell(cow, field) {
        if field == "findings" {
          <div>
            <CaseList cases={cow.cases}/>
            if not cow.details.note.is_blank() { <p class="note">{cow.details.note}</p> }
          </div>
        } else {
          <a class="tag" href="/farms/{farm}/cows/{cow.id}">{cow.details.tag}</a>
        }
      }
    </data_table.Table>
    if @table.page_count > 1 { <data_table.Footer table={@table}/> }
  </div>
}
