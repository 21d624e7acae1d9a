// A pen's changes, as its screen shows them.
import ./pen_changes { ChangeDetails }
import ./state { ChangeId, PenChange }

pub data ListedChange { key id: ChangeId, details: ChangeDetails }

// Newest first.
pub fn list(changes: [(ChangeId, PenChange)]) -> List<ListedChange> {
  listed = changes.map(((id, change)) => ListedChange { id, details: pen_changes.details_of(change) })
  listed.sorted_by(it => -it.details.date.day_number())
}
