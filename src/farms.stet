// The farms that the trimmer visits.
import extra/text_order
import server/backend { Staff, Tx, User }
import ./access
import ./state { Farm, Name, Place, State }

pub data FarmDetails { name: Name, place: Place = "" }

pub data ListedFarm { key id: Text, name: Text, place: Text }

export query list(user: User, db: State) -> List<ListedFarm> {
  var farms = access.farms_of(db, user)
    .map(((id, farm)) => { ListedFarm { id, name: farm.name, place: farm.place } })

  text_order.sort_by(edit farms, farm => farm.name)
  farms
}

export mutation add(_: Staff, edit db: State, edit tx: Tx, details: FarmDetails) -> Text {
  id = tx.new_id()
  db.farms.insert(id, Farm { name: details.name, place: details.place })
  id
}
