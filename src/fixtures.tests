// Helpers that set up a farm for a scene.
import server/scenarios { TestClient }
import ./account { joined, signed_in, UserName }
import ./farmers
import ./farms { FarmDetails }
import ./pens { PenDetails }
import ./state { Name }

pub data TestFarm { id: Text, trimmer: TestClient, farmer: TestClient }

pub fn new_farm(name: Name = "Willow Bank", farmer: Str = "ann") -> TestFarm {
  (trimmer, client) = (signed_in("admin"), joined(farmer))
  id = trimmer.send(Server.farms.add(FarmDetails { name }))
  add_farmer(trimmer, id, farmer)
  TestFarm { id, trimmer, farmer: client }
}

pub fn add_farmer(trimmer: TestClient, farm: Text, name: Str) {
  _ = trimmer.send(Server.farmers.add(farm, UserName(name), "{name}@example.com"))
}

// Returns the new pen's id.
pub fn TestFarm.add_pen(self, name: Name) -> Text {
  @farmer.send(Server.pens.add(@id, PenDetails { name }))
}
