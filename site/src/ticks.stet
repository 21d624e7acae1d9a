// The cows who are ticked for a move. A table only holds the ticks of rows that match its search
// and filters, and drops them all when those change, so this keeps them and gives them back.
import extra/data_table
import ../../src/cows { ListedCow }
import ./tag_search { CowRow }

pub helper ticks(table: data_table.table<CowRow<ListedCow>>) {
  pub var cows = List<ListedCow>()
  live narrowing = (table.shown_query.search, table.shown_query.filter)

  // What the table had when it was last looked at.
  var was_narrowing = @narrowing
  var was_selected = Set<Text>()

  task follow_table {
    restart on table.selected, table.records, @narrowing

    if table.is_selectable and not (@cows.is_empty() and table.selected.is_empty()) {
      matching = Set.of(table.matching_rows().map(row => row.cow.id))
      take_ticks(matching)
      give_back(matching)
    }

    (@was_narrowing, @was_selected) = (@narrowing, table.selected)
  }

  // A tick that the table no longer has was taken off by hand, unless the table had cause to drop
  // it.
  fn take_ticks(matching: Set<Text>) {
    is_same_view = @narrowing == @was_narrowing
    kept = Set.of(@cows.map(cow => cow.id).filter(id => {
      not (is_same_view and matching.has(id) and @was_selected.has(id))
    }))

    @cows = table.records
      .filter(row => kept.has(row.cow.id) or table.selected.has(row.cow.id))
      .map(row => row.cow)
  }

  fn give_back(matching: Set<Text>) {
    missing =
      Set.of(@cows.map(cow => cow.id).filter(id => matching.has(id) and not table.selected.has(id)))
    if missing.is_empty() { return }
    var positions = List<Size>()
    for at, row in table.records {
      if missing.has(row.cow.id) { positions.push(at) }
    }

    // That's how to select rows on any page at once.
    table.set_shown(positions)
    table.select_page(true)
    table.set_shown(none)
  }

  pub fn clear() {
    @cows = []
    table.clear_selection()
  }
}
