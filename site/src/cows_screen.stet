// The herd, and the pen that each cow is in now. Ticked cows can be moved together.
import icons { Icon }
import locale
import extra/data_table { column, DataTable }
import ../../src/cows { ListedCow }
import ./farm_layout { FarmLayout }
import ./move_dialog { MoveDialog }
import ./tag_search { tag_search }
import ./ticks { ticks }

const no_cows = "No cows yet. A cow is listed once she's moved or examined, so start by moving each group into its pen, dated the day that it went there."

view CowsScreen(farm: Text, edit have_left: Bool = false) at "/farms/{farm}/cows" in FarmLayout {
  live herd = await Server.cows.list(farm, @have_left)
  live columns = [
    column("cow.tag", "Cow", also_shows: ["typed_as"]),
    column(
      "cow.pen",
      if @have_left { "Last pen" } else { "Pen" },
      filter: true,
      cell_class: "card-top",
    ),
    column("cow.since", if @have_left { "Left on" } else { "Since" }, searchable: false),
    column("cow.last_examined", "Last examined", searchable: false),
    column("cow.problems", "Found then", searchable: false),
  ]
  live search = tag_search(@herd, cow => cow.tag)
  live table = data_table.table(
    @search.rows,
    row => row.cow.id,
    @columns,
    @search.query,
    selectable: not @have_left,
    on.query: @search.ask(value),
  )
  live ticked = ticks(@table)
  live count = @herd.size.with_noun("cow", "cows")
  var is_moving = false

  <title>"Cows"</title>
  <header>
    <hgroup>
      <h1>"Cows"</h1>
      <p>
        if @have_left { "{@count} no longer in the herd" } else { "{@count} in the herd" }
      </p>
    </hgroup>
    <button class="primary" on.click={@is_moving = true}>
      <Icon name={icons.arrow_right_left}/>
      if @ticked.cows.is_empty() {
        "Move cows"
      } else {
        "Move {@ticked.cows.size.with_noun("cow", "cows")}"
      }
    </button>
  </header>
  <DataTable
    table={@table}
    label="Cows"
    empty={if @have_left { "No cow has left." } else { no_cows }}
  >
    view cell(row, field) { <CowCell farm={farm} cow={row.cow} field={field}/> }
    view filters() {
      <div class="segmented" role="group" aria-label="Which cows">
        <button aria-pressed={not @have_left} on.click={@have_left = false}>"In the herd"</button>
        <button aria-pressed={@have_left} on.click={@have_left = true}>"Have left"</button>
      </div>
    }
  </DataTable>
  if @is_moving {
    <MoveDialog
      farm={farm}
      ticked={@ticked.cows}
      on.saved={@ticked.clear()}
      on.close={@is_moving = false}
    />
  }
}

view CowCell(farm: Text, cow: ListedCow, field: Text) {
  match field {
    "cow.tag" => <a class="tag" href="/farms/{farm}/cows/{cow.id}">{cow.tag}</a>
    "cow.pen" if cow.pen is some(pen) => "{pen}"
    "cow.pen" => <span class="badge warning">"No known pen"</span>
    "cow.since" if cow.since is some(day) => "{locale.date(day)}"
    "cow.last_examined" if cow.last_examined is some(day) => "{locale.date(day)}"
    "cow.last_examined" => <span class="muted">"Never"</span>
    "cow.problems" if cow.problems > 0 => {
      <span class="status warning">{cow.problems.with_noun("problem", "problems")}</span>
    }
    "cow.problems" if cow.last_examined is not none => <span class="status success">"Sound"</span>
    else => {}
  }
}
