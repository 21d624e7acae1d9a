// The herd, and the pen that each cow is in now. Ticked cows can be moved together.
import icons { Icon }
import locale
import extra/data_table { column, DataTable }
import ../../src/cows
import ./farm_layout { FarmLayout }
import ./layout { Empty }
import ./move_dialog { MoveDialog }

view CowsScreen(farm: Text) at "/farms/{farm}/cows" in FarmLayout {
  live herd = await Server.cows.list(farm)
  live columns = [
    column("tag", "Cow"),
    column("pen", "Pen now", filter: true),
    column("since", "Since", searchable: false),
  ]
  live table = data_table.table(@herd, cow => cow.id, @columns, selectable: true)
  live ticked = @table.selected_rows().map(cow => cow.tag)
  var is_moving = false

  <title>"Cows"</title>
  <header>
    <hgroup>
      <h1>"Cows"</h1>
      <p>"{@herd.size.with_noun("cow", "cows")} in the herd"</p>
    </hgroup>
    <button class="primary" on.click={@is_moving = true}>
      <Icon name={icons.arrow_right_left}/>
      if @ticked.is_empty() { "Move cows" } else { "Move {@ticked.size.with_noun("cow", "cows")}" }
    </button>
  </header>
  if @herd.is_empty() {
    <Empty title="No cows yet">
      <p>
        "A cow joins this list when she's first moved or examined. Start by moving each group into the pen that it's in, dated the day that it went there."
      </p>
    </Empty>
  } else {
    <DataTable table={@table} label="Cows">
      view cell(cow, field) {
        match field {
          "tag" => <a class="tag" href="/farms/{farm}/cows/{cow.id}">{cow.tag}</a>
          "pen" if cow.pen is none => <span class="badge warning">"No known pen"</span>
          "since" if cow.since is some(since) => "{locale.date(since)}"
          else => "{@table.cell_text(cow, field)}"
        }
      }
    </DataTable>
  }
  if @is_moving {
    <MoveDialog
      farm={farm}
      starting={@ticked}
      on.saved={@table.clear_selection()}
      on.close={@is_moving = false}
    />
  }
}
