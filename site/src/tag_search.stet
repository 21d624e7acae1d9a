// Lets a table's search find cow 42 by 042, as well as by all the text in her row.
import fields { Fields }
import extra/data_table { Query }
import ../../share/tags

// `typed_as` has the words of the search that are her tag with leading zeros. Name it in the
// `also_shows` of the tag's column.
pub data CowRow<T> { cow: T, typed_as: Text }

pub CowRow<T: Fields> is Fields

// Give the table these rows and this query, and pass each new query to `ask`.
pub helper tag_search<T: Fields + Owned + Copy>(cows: List<T>, tag_of: fn(T) -> Text) {
  pub var query = Query {}
  live padded = @query.search_words().filter(word => word.starts_with("0"))

  pub live rows = cows.map(cow => {
    CowRow { cow, typed_as: @padded.filter(word => tags.tidy(word) == tag_of(cow)).join(" ") }
  })

  pub fn ask(next: Query) { @query = next }
}
