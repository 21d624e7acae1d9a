// Reads moves from a spreadsheet, such as one that a farm's herd software has written.
import calls { Upload }
import csv
import time { Date }
import unicode
import server/backend { Tx, User }
import ../share/tags { Tag }
import ./access
import ./cows
import ./dates
import ./moves
import ./state { FarmId, PenId, State }

// Either every line is recorded, or none is. Returns how many of them weren't recorded already.
export mutation upload(
  user: User,
  edit db: State,
  edit tx: Tx,
  farm_id: FarmId,
  file: Upload<500_000>,
) -> Int {
  viewer = access.viewer(db, user, farm_id)
  lines = read_lines(file.bytes.utf8_lossy(), viewer.pen_names(db))
  had = viewer.count_moves(db)
  for line in lines {
    invariant if (old db).is_consistent() { db.is_consistent() }
    invariant db.has_same_moves_outside(farm_id, old db)
    invariant db.has_no_new_dates_after(dates.latest_today(tx.now), old db)
    invariant db.has_kept_limits(farm_id, old db)

    {
      cow_id = cows.find_or_add_if_room(edit db, edit tx, viewer, line.tag, line.date)
      moves.move_cow(edit db, tx, viewer, cow_id, line.pen_id, line.date)
    } catch refusal {
      fail on_line(line.number, refusal.message)
    }
  }

  viewer.count_moves(db) - had
}

data Line { number: Int, tag: Tag, pen_id: PenId, date: Date }

// Where each column is in a row.
data Columns { tag: Size, pen: Size, date: Size }

fn read_lines(text: Str, pen_names: Map<PenId, Text>) -> List<Line> {
  var pen_ids = Map<Text, PenId>(), lines = List<Line>()
  for id, name in pen_names { pen_ids[unicode.name_key(name)] = id }

  var reader = csv.reader(text, csv.guess_separator(text))
  columns = find_columns(if next_row(edit reader) { reader.row } else { [] })
  while next_row(edit reader) {
    if reader.row.all(cell => cell.is_blank()) { continue }
    lines.push(read_line(reader.line, reader.row, columns, pen_ids))
  }

  lines
}

fn next_row(edit reader: csv.Reader) -> Bool {
  reader.next() catch error { fail on_line(error.line, "That can't be read as CSV.") }
}

fn find_columns(header: [Text]) -> Columns {
  claim if succeeds {
    is_only_column(header, "tag", result.tag)
      and is_only_column(header, "pen", result.pen)
      and is_only_column(header, "date", result.date)
  }

  Columns { tag: column(header, "tag"), pen: column(header, "pen"), date: column(header, "date") }
}

fn column(header: [Text], name: Str) -> Size {
  names = header.map(cell => unicode.name_key(cell))
  if names.find(name) is some(at) and not names[at + 1..].has(name) { return at }
  fail calls.invalid("The first line has to name the columns Tag, Pen and Date, once each.")
}

spec fn is_only_column(header: [Text], name: Str, at: Int) -> Bool {
  at < header.size and (every i, cell in header { (unicode.name_key(cell) == name) == (i == at) })
}

fn read_line(number: Int, cells: [Text], columns: Columns, pen_ids: Map<Text, PenId>) -> Line {
  (tag, pen, date) = (cell(cells, columns.tag), cell(cells, columns.pen), cell(cells, columns.date))
  Line {
    number,
    tag: Tag.of(tag) else fail on_line(number, tags.not_a_tag),
    pen_id: pen_ids.get(unicode.name_key(pen))
      else fail on_line(number, "There's no pen called “{pen.first_bytes(60)}”."),
    // A date such as 3/4/27 is refused, since a wrong guess would blame the wrong pen.
    date: Date.parse(date) else fail on_line(number, "Write the date as 2027-01-31."),
  }
}

fn cell(cells: [Text], column: Size) -> Text { (cells.get(column) else "").trim() }

fn on_line(number: Int, message: Str) -> calls.CallError {
  calls.invalid("Line {number}: {message} Nothing was imported.")
}
