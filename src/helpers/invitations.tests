// Lets people onto any street of a running server, by its links.
import server/scenarios { TestClient }
import ../account { joined }
import ../households { PlaceName }

pub fn street_code(organizer: TestClient, id: Str) -> Text {
  organizer.send(Server.households.list(id)).street_invitation else panic("not the organizer")
}

pub fn house_code(resident: TestClient, id: Str) -> Text {
  resident.send(Server.households.list(id)).household_invitation else panic("not a resident")
}

pub fn moved_in(organizer: TestClient, id: Str, name: Str, household: PlaceName) -> TestClient {
  newcomer = joined(name)
  _ = newcomer.send(Server.households.move_in(street_code(organizer, id), household))
  newcomer
}

pub fn housemate(resident: TestClient, id: Str, name: Str) -> TestClient {
  newcomer = joined(name)
  _ = newcomer.send(Server.households.join(house_code(resident, id)))
  newcomer
}
