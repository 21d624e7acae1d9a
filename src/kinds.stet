// The kinds of problem that the trimmer looks for, each with its look-back period.
import calls { Edit }
import unicode
import extra/text_order
import server/backend { Staff, Tx, User }
import ./access
import ./state { Kind, KindId, LookBack, Name, State }

// What a new practice starts with. Once a trimmer edits one, their row takes its place. Give any
// that you add here `is_added_later`.
const usual_list: List<(KindId, Kind)> = [
  ("digital-dermatitis", Kind { name: "Digital dermatitis", look_back: 21 }),
  ("foot-rot", Kind { name: "Foot rot", look_back: 7 }),
  ("heel-erosion", Kind { name: "Heel erosion", look_back: 42 }),
  ("sole-bruising", Kind { name: "Sole bruising", look_back: 42 }),
  ("sole-ulcer", Kind { name: "Sole ulcer", look_back: 70 }),
  ("thin-sole", Kind { name: "Thin sole", look_back: 28 }),
  ("white-line", Kind { name: "White line disease", look_back: 56 }),
]

const usual_kinds: Map<KindId, Kind> = Map.of(usual_list, kind => kind)

pub data KindDetails { name: Name, look_back: LookBack, is_retired: Bool = false }

pub data ListedKind { key id: KindId, details: KindDetails }

// The kind as the trimmer last set it.
pub spec fn current(db: State, kind_id: KindId) -> Kind? {
  if db.kinds.row(kind_id) is some(kind) { return kind }
  usual_kinds.get(kind_id)
}

// Every kind, in order of name. They're the same for all farms, and anyone may read them.
pub fn all(db: State) -> List<(KindId, Kind)> {
  claim every (id, kind) in result { current(db, id) == kind }
  claim every id: KindId {
    if current(db, id) is not none {
      any kind in result { kind.0 == id }
    }
  }

  var kinds = by_id(db).map((id, kind) => (copy id, copy kind))
  text_order.sort_by(edit kinds, ((_, kind)) => kind.name)
  kinds
}

fn by_id(db: State) -> Map<KindId, Kind> {
  claim every id: KindId { result.get(id) == current(db, id) }

  var kinds = copy usual_kinds
  for id, kind in access.saved_kinds(db) { kinds[id] = kind }

  kinds
}

// What an examination covers if it was saved with no list of its own.
pub fn original_ids(db: State) -> List<KindId> {
  claim every id: KindId { result.has(id) == (current(db, id)?.is_added_later == false) }

  var kinds = by_id(db)
  kinds.retain((_, kind) => not kind.is_added_later)
  kinds.keys()
}

pub fn find(db: State, kind_id: KindId) -> Kind {
  (_, kind) = all(db).first_where(((id, _)) => id == kind_id)
    else fail calls.not_found("There's no such kind of problem.")
  kind
}

export query list(_user: User, db: State) -> List<ListedKind> {
  all(db).map(((id, kind)) => ListedKind { id, details: details_of(kind) })
}

fn details_of(kind: Kind) -> KindDetails {
  KindDetails { name: kind.name, look_back: kind.look_back, is_retired: kind.is_retired }
}

export mutation add(_: Staff, edit db: State, edit tx: Tx, details: KindDetails) {
  save(edit db, tx.new_id(), details, is_added_later: true)
}

// A kind is never removed, since findings refer to it. It can be retired instead.
export mutation update(
  _: Staff,
  edit db: State,
  kind_id: KindId,
  change: Edit<KindDetails>,
) -> KindDetails {
  was = find(db, kind_id)
  details = change.over(details_of(was))
  save(edit db, kind_id, details, is_added_later: was.is_added_later)
  details
}

fn save(edit db: State, kind_id: KindId, details: KindDetails, is_added_later: Bool) {
  KindDetails { name, look_back, is_retired } = details
  for (other_id, other) in all(db) {
    if other_id != kind_id and unicode.name_key(other.name) == unicode.name_key(name) {
      fail calls.invalid("{other.name} is already on the list.", field: "name")
    }
  }

  db.kinds.put(kind_id, Kind { name, look_back, is_retired, is_added_later })
}
