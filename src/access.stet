// Who may see and do what. Queries and mutations get their rows from these functions, and don't
// test the user themselves. package.stet stops them from reading a table in any other way.
part farm_rows

import calls
import time { Date }
import extra/text_order
import server/backend { Staff, User }
import server/private_rows { Private, Reader }
import ../share/tags
import ./history { History }
import ./kinds
import ./records
import ./roles
import ./state {
  ChangeId, ChangeKey, Cow, CowId, Examination, Farm, FarmId, Kind, KindId, Move, MoveKey, Pen,
  PenChange, PenId, State, UserId, UserName, Visit, VisitId,
}

// Someone who may see one farm and keep its pens, cows and moves. Only this module can make one, so
// an export can't skip the check, or ask as someone else.
pub check Viewer { reader: Reader, pub readonly farm_id: FarmId }

const no_farm = "We can't find that farm."

// A stranger gets the same answer whether or not the farm exists.
pub fn viewer(db: State, user: User, farm_id: FarmId) -> Viewer {
  claim succeeds
    == (db.farms.has(farm_id) and (user.role >= 1 or db.farmers.has((farm_id, user.id))))
  claim if succeeds { result.farm_id == farm_id and result.reader.owner == farm_id }
  claim if fails refusal { refusal == calls.not_found(no_farm) }

  if not may_open(db, user, farm_id) { fail calls.not_found(no_farm) }
  Viewer { reader: private_rows.read_as(farm_id), farm_id }
}

// The same, for work that's only the trimmer's.
pub fn trimmer(db: State, user: User, farm_id: FarmId) -> Viewer {
  claim succeeds == (user.role >= 1 and db.farms.has(farm_id))
  claim if succeeds { result.farm_id == farm_id }
  claim if not may_open(db, user, farm_id) { fails refusal and refusal == calls.not_found(no_farm) }

  found = viewer(db, user, farm_id)
  if not roles.is_trimmer(user.role) { fail calls.forbidden("Only the trimmer can do that.") }
  found
}

pub fn admin(db: State, user: User, farm_id: FarmId) -> Viewer {
  found = viewer(db, user, farm_id)
  roles.check_at_least(user.role, :admin)
  found
}

fn may_open(db: State, user: User, farm_id: FarmId) -> Bool {
  db.farms.has(farm_id) and (roles.is_trimmer(user.role) or db.farmers.has((farm_id, user.id)))
}

// A Viewer for each farm that this user may open.
pub fn viewers(db: State, user: User) -> List<Viewer> {
  ids = if roles.is_trimmer(user.role) { db.farms.all().keys() } else { farms_of(db, user.id) }
  ids.map(id => viewer(db, user, id))
}

// ## Rows that aren't one farm's

pub fn own_name(db: State, user: User) -> UserName {
  claim result == db.names.row(user.id)

  db.names.get(user.id) else panic("every account is given a name")
}

pub fn name_for_trimmer(db: State, _: Staff, user_id: UserId) -> Text { name_of(db, user_id) }

fn name_of(db: State, user_id: UserId) -> Text { db.names.get(user_id) else "" }

pub fn farms_for_trimmer(db: State, _: Staff, farmer_id: UserId) -> List<FarmId> {
  farms_of(db, farmer_id)
}

fn farms_of(db: State, farmer_id: UserId) -> List<FarmId> {
  db.farmers.all_with_key(it => it.user, farmer_id).keys().map(((farm_id, _)) => farm_id)
}

// Anyone may read these.
pub fn saved_kinds(db: State) -> Map<KindId, Kind> {
  claim every id: KindId { result.get(id) == db.kinds.row(id) }

  db.kinds.all().to_map()
}
