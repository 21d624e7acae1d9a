// The cows that were examined at a visit.
import icons { Icon }
import extra/data_table { actions_column, column }
import ../../src/visit_sheet { ExaminedCow }
import ./case_list { CaseList, NotLifted }
import ./table_footer { TableFooter }
import ./tag_search { tag_search }

pub view ExaminedTable(
  farm: Text,
  examined: List<ExaminedCow>,
  may_correct: Bool = false,
  on.correct: Text,
) {
  live columns = [
    column("cow.details.tag", "Cow", also_shows: ["cow.details.note", "typed_as"]),
    column("findings", "Findings", cell_class: "wrap", has_data: false),
    actions_column("Correct"),
  ].filter(it => may_correct or not it.is_actions)
  live search = tag_search(examined, cow => cow.details.tag)
  live table = data_table.table(
    @search.rows,
    row => row.cow.id,
    @columns,
    @search.query,
    on.query: @search.ask(value),
  )

  <div class="stack">
    <data_table.Search table={@table} label="Find a cow"/>
    <data_table.Table
      table={@table}
      label="Examined cows"
      cards={false}
      empty="No cows have been recorded yet."
    >
      view cell(row, field) {
        cow = row.cow
        if field == "findings" {
          <div>
            <CaseList cases={cow.cases}/>
            <NotLifted feet={cow.details.not_lifted}/>
            if not cow.details.note.is_blank() { <p class="note">{cow.details.note}</p> }
          </div>
        } else if field == "actions" {
          <button
            class="ghost icon small"
            aria-label="Correct cow {cow.details.tag}"
            on.click={on.correct(cow.id)}
          >
            <Icon name={icons.pencil}/>
          </button>
        } else {
          <a class="tag" href="/farms/{farm}/cows/{cow.id}">{cow.details.tag}</a>
        }
      }
    </data_table.Table>
    <TableFooter table={@table}/>
  </div>
}
