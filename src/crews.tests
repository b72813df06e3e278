import tasks
import server/scenarios { TestClient, wait }
import ./board { creek, home, orchard, ridge, slough, taught_farm }
import ./main { play }
import ./rains { record_rain }
import ./reports { report }

with scenarios

// Returns a manager and a scout on the taught farm, which has two crews. Home is fit, Ridge is
// probably fit, Slough is probably wet, Creek is too wet and Orchard is unknown.
pub fn farm_with_crews() -> (TestClient, TestClient) {
  (meg, sam) = taught_farm()
  for name in ["Planter", "Sprayer"] { meg.send(Server.crews.add(name)) }
  report(sam, home, :fit)
  report(sam, creek, :wet)
  (meg, sam)
}

fn crew(person: TestClient, position: Int) -> ShownCrew {
  copy person.send(Server.crews.list())[position]
}

pub fn send_planter(manager: TestClient, field_id: FieldId, status: Status) {
  seen = Seen.of(Destination { field_id, status })
  manager.send(Server.crews.send(seen, crew(manager, 0).id, :plant))
}

test "a crew only goes to a field that's fit or probably fit, whatever the caller saw" {
  play(() => {
    (meg, sam) = farm_with_crews()
    for field_id in [creek, slough, orchard] {
      expect send_planter(meg, field_id, :fit) fails e
        and e.message.starts_with("No crew can go to")
    }

    expect send_planter(meg, ridge, :fit) fails e and e.code == "changed_elsewhere"
    expect send_planter(sam, home, :fit) fails e and e.kind is :forbidden
    send_planter(meg, ridge, :probably_fit)
    expect crew(sam, 0).posting?.trip.field == "Ridge" and crew(sam, 1).posting is none
  })
}

test "a screen from before a rain can't send a crew" {
  play(() => {
    (meg, _) = farm_with_crews()
    wait(1m)
    record_rain(meg)
    expect send_planter(meg, home, :fit) fails e
      and e.message == "No crew can go to Home, since it isn't fit or probably fit now."
  })
}

test "a crew that's sent to two fields at once goes to one" {
  play(() => {
    (meg, _) = farm_with_crews()
    planter = crew(meg, 0).id
    places: List<Destination> = [
      Destination { field_id: home, status: :fit },
      Destination { field_id: ridge, status: :probably_fit },
    ]

    replies =
      tasks.map_index(2, i => meg.post_call(Server.crews.send(Seen.of(places[i]), planter, :plant)))
    expect replies.count(reply => reply.contains("End that trip first.")) == 1
    expect meg.send(Server.crews.recent_trips()).size == 1
  })
}

test "ending a trip twice doesn't end the crew's next one" {
  play(() => {
    (meg, _) = farm_with_crews()
    send_planter(meg, home, :fit)
    ending = Server.crews.end_trip(meg.send(Server.crews.recent_trips())[0].id, :finished)
    meg.send(ending)
    send_planter(meg, ridge, :probably_fit)
    expect meg.send(ending) fails e and e.message == "Someone has already ended that trip."
    expect crew(meg, 0).posting?.trip.field == "Ridge"
  })
}

test "a crew's name is its own, and it can't be removed while it's out" {
  play(() => {
    (meg, _) = farm_with_crews()
    expect meg.send(Server.crews.add("planter ")) fails e
      and e.message == "There's already a crew called Planter."
    send_planter(meg, home, :fit)
    expect meg.send(Server.crews.remove(crew(meg, 0).id)) fails e
      and e.message == "Planter is at Home. End that trip first."
  })
}
