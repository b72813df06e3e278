// The farms that scenes start from. Each returns Meg, a manager, and Sam, a scout.
import test_tabs { css }
import server/scenarios { TestClient }
import ../checks { Condition }
import ../crews
import ../farm_fields { FieldDetails }
import ../order
import ../reports { ShownReport }
import ../state { FieldId, Name }
import ./actions { add_field, record_rain, report, send_planter }
import ./scenes { move_to, play_in_may }
import ./times { may }
import ./users { invited }

// A field has the same number on every farm that has it.
pub const ridge = 1
pub const home = 2
pub const slough = 3
pub const creek = 4
pub const orchard = 5

fn manager_and_scout() -> (TestClient, TestClient) {
  (invited("meg", :manager).0, invited("sam").0)
}

// ## Farms of February 2027, for scenes on March 1

// Its only field is Sandhill, number 1, and its only rain stopped on Feb 27.
pub fn one_field_farm() -> (TestClient, TestClient) {
  (meg, sam) = manager_and_scout()
  _ = add_field(meg, "Sandhill")
  record_rain(meg, "2027-02-27T18:00")
  (meg, sam)
}

// Ridge, Home, Creek and Slough dried in that order after two rains, and Orchard has never been
// checked. A third rain stopped on Feb 27.
pub fn five_field_farm() -> (TestClient, TestClient) {
  (meg, sam) = manager_and_scout()
  for (name, acres) in [("Ridge", 100), ("Home", 200), ("Slough", 800), ("Creek", 400)] {
    _ = add_field(meg, name, acres)
  }

  _ = meg.send(Server.farm_fields.add(FieldDetails { name: "Orchard", acres: 50, crop: :soybeans }))
  for rain_day in [10, 20] {
    record_rain(meg, "2027-02-{rain_day}T18:00")
    for dry_count in 1..=3 {
      for place, field in [ridge, home, creek, slough] {
        condition = if place < dry_count { Condition.fit } else { :wet }
        report(sam, field, condition, "2027-02-{rain_day + dry_count}T09:00")
      }
    }
  }

  record_rain(meg, "2027-02-27T18:00")
  (meg, sam)
}

// It has two crews, which are both free. Home is fit, Ridge is probably fit, Slough is probably
// wet, Creek is too wet and Orchard is unknown.
pub fn five_field_farm_with_crews() -> (TestClient, TestClient) {
  (meg, sam) = five_field_farm()
  for name in ["Planter", "Sprayer"] { meg.send(Server.crews.add(name)) }
  report(sam, home, :fit)
  report(sam, creek, :wet)
  (meg, sam)
}

// ## Farms of May 2026, with Ridge, Home and Slough

// Ridge dried before Slough after the rains of May 1 and 10, and Home has never been checked.
pub fn one_pair_farm() -> (TestClient, TestClient) {
  (meg, sam) = manager_and_scout()
  names: List<Name> = ["Ridge", "Home", "Slough"]
  for name in names { _ = add_field(meg, name) }
  for day in [1, 10] {
    record_rain(meg, may(day, "18:00"))
    report(sam, ridge, :fit, may(day + 2))
    report(sam, slough, :wet, may(day + 2, "09:30"))
  }

  (meg, sam)
}

// Ridge, Home and Slough dried in that order after the rains of May 1 and 10. Ridge is in the Hills
// area, and the others are in River, which is spelled two ways.
pub fn three_field_farm(rain_days: [Int] = [1, 10, 20]) -> (TestClient, TestClient) {
  (meg, sam) = manager_and_scout()
  _ = add_field(meg, "Ridge", area: "Hills")
  _ = add_field(meg, "Home", area: "River")
  _ = add_field(meg, "Slough", area: "river")
  for day in rain_days { record_rain(meg, may(day, "18:00")) }
  for day in [3, 12] {
    report(sam, ridge, :fit, may(day))
    report(sam, home, :wet, may(day))
    report(sam, slough, :wet, may(day))
    report(sam, home, :fit, may(day + 1))
    report(sam, slough, :wet, may(day + 1))
  }

  (meg, sam)
}

// Plays a scene on the three-field farm, from 11:00 AM on May 26. Slough was fit on May 24, so
// Ridge and Home are probably fit. Planter 1 was sent to Home at 9:00.
pub fn play_with_crew_out(scene: fn(TestClient, TestClient)) {
  play_in_may(from: "09:00", () => {
    (meg, sam) = three_field_farm()
    report(sam, slough, :fit, may(24))
    meg.send(Server.crews.add("Planter 1"))
    send_planter(meg, home, :probably_fit)
    move_to("11:00")
    scene(meg, sam)
  })
}

// The pairs of these three fields in which the first is said to dry before the second.
pub fn pairs(person: TestClient) -> List<(FieldId, FieldId)> {
  [ridge, home, slough].flat_map(first => {
    person.send(Server.order.field_today(first)).comparisons
      .filter(it => it.pace is :later)
      .map(it => (first, it.id))
  })
}

pub const all_pairs = [(ridge, home), (ridge, slough), (home, slough)]

// What Home's history has gained on the three-field farm, besides the four reports that taught the
// order.
pub fn new_home_reports(person: TestClient) -> List<ShownReport> {
  history = person.send(Server.reports.history(home))
  history[..history.size - 4].map(it => copy it)
}

pub fn new_home_entries(person: TestClient) -> List<Text> {
  new_home_reports(person).map(it => Text("{it.condition.name} {it.when} by {it.scout}"))
}

// The trip is the one in `play_with_crew_out`.
pub fn expect_trip_is_finished(person: TestClient) {
  tab = person.open_tab("/crews")
  expect tab.texts(css(".crews li > div")) == ["Planter 1 Free"]
  expect tab.texts(css("tbody tr"))
    == ["Today at 9:00 AM Planter 1 Home Planting Probably fit meg Finished"]
}
