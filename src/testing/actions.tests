// What people do and ask through the server's calls. With no time given, a thing happened just now.
import calls { Seen }
import server/scenarios { TestClient }
import ../board
import ../checks { Condition }
import ../crews { Destination }
import ../farm_fields { FieldDetails }
import ../rain_history { LatestOnFarm, LatestOnField }
import ../rains
import ../readiness { Status }
import ../reports
import ../state { Acres, FieldId, Hours, Name, Outcome }
import ./times { when }

pub fn add_field(
  manager: TestClient,
  name: Name,
  acres: Acres = 80,
  area: Name? = none,
) -> FieldId {
  manager.send(Server.farm_fields.add(FieldDetails { name, acres, area }))
}

pub fn record_rain(
  manager: TestClient,
  at: Str? = none,
  hours: Hours? = none,
  missed: [FieldId] = [],
) {
  known_rain = manager.send(Server.rains.list()).first().map(rain => LatestOnFarm(rain.ended_at))
  _ = manager.send(Server.rains.record(known_rain, when(at), hours, none, missed))
}

// A `known_rain` that suits any field, since none has had a rain after the farm's latest.
pub fn knows_every_rain(scout: TestClient) -> LatestOnField? {
  scout.send(Server.rains.latest()).map(rain => LatestOnField(rain.ended_at))
}

pub fn report(scout: TestClient, field_id: FieldId, condition: Condition, at: Str? = none) {
  _ = scout.send(Server.reports.add(field_id, knows_every_rain(scout), condition, when(at)))
}

// Sends the farm's first crew. `status` is the one that the manager saw.
pub fn send_planter(manager: TestClient, field_id: FieldId, status: Status) {
  seen = Seen.of(Destination { field_id, status })
  manager.send(Server.crews.send(seen, manager.send(Server.crews.list())[0].id, :plant))
}

pub fn latest_trip_id(person: TestClient) -> Text {
  copy person.send(Server.crews.recent_trips())[0].id
}

pub fn end_trip(manager: TestClient, outcome: Outcome) {
  _ = manager.send(Server.crews.end_trip(latest_trip_id(manager), outcome, Clock.now()))
}

// In the order of the fields' numbers.
pub fn statuses(person: TestClient) -> List<Status> {
  person.send(Server.board.today()).cards.map(card => card.status)
}

pub fn withdraw_latest_report(person: TestClient, field_id: FieldId) {
  person.send(Server.reports.withdraw(person.send(Server.reports.history(field_id))[0].id))
}
