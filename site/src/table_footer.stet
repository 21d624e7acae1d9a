// A table's footer, which is left off while its rows fit on a first page.
import fields { Fields }
import extra/data_table

pub view TableFooter<T: Fields + Owned + Copy>(table: data_table.table<T>) {
  if (table.total else 0) > data_table.Query {}.page_size { <data_table.Footer table={table}/> }
}
