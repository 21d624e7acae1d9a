// The cows whose pen isn't known on a look-back date. They're counted in no pen's share.
import locale
import extra/data_table { column }
import ../../share/tally { Tally }
import ../../src/unplaced { UnplacedCow }
import ./case_list { CaseList }
import ./table_footer { TableFooter }

pub view UnplacedCows(farm: Text, tally: Tally, cows: List<UnplacedCow>) {
  live columns = [
    column("tag", "Cow"),
    column("needed_from", "Pen needed from"),
    column("problems", "Problems that can't be traced", cell_class: "wrap", has_data: false),
  ]
  live table = data_table.table(cows, cow => cow.id, @columns)

  <section class="unplaced">
    <hgroup>
      <h2>"Cows with no known pen"</h2>
      <p>
        if cows.is_empty() {
          "There are none. Every examined cow had a known pen on her look-back dates."
        } else {
          "{tally.examined.with_noun("cow", "cows")}, {tally.with_new} with a new problem. Record where they were, and they'll count for that pen."
        }
      </p>
    </hgroup>
    if not cows.is_empty() {
      <data_table.Table table={@table} label="Cows with no known pen">
        view cell(cow, field) {
          match field {
            "tag" => <a class="tag" href="/farms/{farm}/cows/{cow.id}">{cow.tag}</a>
            "needed_from" => "{locale.date(cow.needed_from)}"
            _ if cow.cases.is_empty() => <span class="muted">"None"</span>
            else => <div><CaseList cases={cow.cases}/></div>
          }
        }
      </data_table.Table>
      <TableFooter table={@table}/>
    }
  </section>
}
