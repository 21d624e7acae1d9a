// The farm's log of moves, where a mistaken one can be undone.
import icons { Icon }
import locale
import extra/data_table { Query, actions_column, column }
import widgets/dialog
import ../../src/move_log { GroupMove, MovedCow }
import ../../src/moves
import ./empty { Empty }
import ./farm_layout { FarmLayout }
import ./import_dialog { ImportDialog }
import ./move_dialog { MoveDialog }

view MovesScreen(
  farm: Text,
  edit search: Text = "",
  edit page: Int = 1,
  edit page_size: Int = 25,
) at "/farms/{farm}/moves" in FarmLayout {
  live query = Query { search: @search, page: @page, page_size: @page_size }
  live found =
    await Server.move_log.page(farm, Query { search: @search, page: @page, page_size: @page_size })
  live columns = [
    column("date", "Day", sortable: false),
    column("pen", "To pen", sortable: false),
    column("tags", "Cows", cell_class: "wrap", has_data: false),
    column("names", "Recorded by", has_data: false),
    actions_column("Undo", width: 80),
  ]
  live table = data_table.table(
    @found.rows,
    move => "{move.date} {move.pen_id}",
    @columns,
    @query,
    server_total: @found.total,
    is_loading: @found.query != @query,
    on.query: (@search, @page, @page_size) = (value.search, value.page, value.page_size),
  )
  var is_moving = false
  var is_importing = false

  <title>"Moves"</title>
  <header>
    <hgroup>
      <h1>"Moves"</h1>
      <p>"A problem can only be traced to a pen if the move into it is here."</p>
    </hgroup>
    <div class="row">
      <button class="ghost" on.click={@is_importing = true}>
        <Icon name={icons.upload}/>"Import"
      </button>
      <button class="primary" on.click={@is_moving = true}>
        <Icon name={icons.arrow_right_left}/>"Move cows"
      </button>
    </div>
  </header>
  if @found.total == 0 and @found.query.search.is_empty() {
    <Empty title="No moves yet"><p>"Record a move whenever cows change pens."</p></Empty>
  } else {
    <data_table.Search table={@table} label="Find a tag or a pen" maxlength="200"/>
    <data_table.Table table={@table} label="Moves">
      view cell(move, field) {
        match field {
          "date" => "{locale.date(move.date)}"
          "pen" => "{move.pen}"
          "tags" => <MovedCows farm={farm} cows={move.cows}/>
          "names" => "{locale.list(move.recorded_by)}"
          else => <UndoButton farm={farm} move={move}/>
        }
      }
    </data_table.Table>
    <data_table.Footer table={@table}/>
  }
  if @is_importing {
    <ImportDialog farm={farm} on.close={@is_importing = false}/>
  }
  if @is_moving { <MoveDialog farm={farm} on.close={@is_moving = false}/> }
}

const most_tags_shown = 12

view MovedCows(farm: Text, cows: List<MovedCow>) {
  var shows_all = false
  live shown = if @shows_all { cows.size } else { min(cows.size, most_tags_shown) }

  <span>
    for i, cow in cows if i < @shown {
      if i > 0 { ", " }
      <a href="/farms/{farm}/cows/{cow.id}">{cow.tag}</a>
    }
    if @shown < cows.size {
      " "
      <button class="link" on.click={@shows_all = true}>"and {cows.size - @shown} more"</button>
    }
  </span>
}

view UndoButton(farm: Text, move: GroupMove) {
  live description = "the move to {move.pen} on {locale.date(move.date)}"

  fn undo() {
    // These are the cows that the question is about, whoever is added while it's open.
    cow_ids = move.cows.map(cow => cow.id)
    (pen_id, date) = (copy move.pen_id, move.date)
    is_sure = await dialog.confirm(
      "Undo {@description}?",
      detail: "It will be taken off the record of {cow_ids.size.with_noun("cow", "cows")}.",
      accept: "Undo move",
      is_destructive: true,
    )

    if is_sure { await Server.moves.undo(farm, cow_ids, pen_id, date) }
  }

  <button class="ghost small" aria-label="Undo {@description}" on.click={await undo()}>
    "Undo"
  </button>
}
