// The farms that the trimmer visits.
import calls { Edit }
import time { Date }
import extra/text_order
import server/backend { Staff, Tx, User }
import ./access { Viewer }
import ./state { Farm, FarmId, Name, Place, State }

pub data FarmDetails { name: Name, place: Place = "" }

pub data ListedFarm {
  key id: FarmId,
  name: Text,
  place: Text,
  cows: Int,
  last_visit: Date?,
  farmers: List<Text>,
}

export query list(user: User, db: State) -> List<ListedFarm> {
  var farms = access.viewers(db, user).map(viewer => listed(db, viewer))
  text_order.sort_by(edit farms, farm => farm.name)
  farms
}

fn listed(db: State, viewer: Viewer) -> ListedFarm {
  farm = viewer.farm(db)
  ListedFarm {
    id: viewer.farm_id,
    name: farm.name,
    place: farm.place,
    cows: viewer.herd_size(db),
    last_visit: viewer.visits(db).last()?.1.date,
    farmers: viewer.farmers(db).map(((_, name)) => name),
  }
}

export query details(user: User, db: State, farm_id: FarmId) -> FarmDetails {
  details_of(access.viewer(db, user, farm_id).farm(db))
}

fn details_of(farm: Farm) -> FarmDetails { FarmDetails { name: farm.name, place: farm.place } }

export mutation add(_: Staff, edit db: State, edit tx: Tx, details: FarmDetails) -> Text {
  id = tx.new_id()
  db.farms.insert(id, Farm { name: details.name, place: details.place })
  id
}

export mutation update(
  user: User,
  edit db: State,
  farm_id: FarmId,
  change: Edit<FarmDetails>,
) -> FarmDetails {
  viewer = access.trimmer(db, user, farm_id)
  details = change.over(details_of(viewer.farm(db)))
  db.farms.put(farm_id, Farm { name: details.name, place: details.place })
  details
}

// For a sample, or for a farm that asks to have its records erased.
export mutation delete(user: User, edit db: State, farm_id: FarmId) {
  access.admin(db, user, farm_id).erase(edit db)
}
