import test_tabs { BrowserTab, css }
import server/scenarios { TestClient }
import ./state { Name }
import ./testing/actions { add_field, record_rain, report, statuses }
import ./testing/farms { creek, five_field_farm, home, orchard, play_with_crew_out, ridge }
import ./testing/scenes { play }
import ./testing/times { may }
import ./testing/users { invited }

with scenarios, test_tabs

fn group(tab: BrowserTab, label: Str) -> List<Text> { tab.texts(css("[aria-label='{label}'] li")) }

test "the order has the quickest field first, with a bar for the places that each could have" {
  play(() => {
    (_, sam) = five_field_farm()
    report(sam, home, :fit)
    tab = sam.open_tab("/order")
    expect tab.texts(css("tbody tr")) == [
      "Ridge 0 fields 3 fields Probably fit",
      "Home 1 field 2 fields Fit",
      "Creek 2 fields 1 field Unknown",
      "Slough 3 fields 0 fields Unknown",
      "Orchard 0 fields 0 fields Unknown",
    ]

    expect tab.attribute(css(".place.fit"), "aria-label") == "Between places 2 and 3 of 5"
    expect tab.attribute(css(".place.fit rect"), "x") == "1"
    expect tab.attribute(css(".place.fit rect"), "width") == "2"
  })
}

test "a field's page gives the evidence, and a reversal today unsettles a pair" {
  play(() => {
    (_, sam) = five_field_farm()
    report(sam, creek, :fit)
    report(sam, home, :wet)
    report(sam, orchard, :fit)
    tab = sam.open_tab("/fields/{home}")
    expect tab.texts(css(".field-status")) == ["Too wet Today at 3:00 AM, by sam"]
    expect group(tab, "Dries after")
      == ["Ridge Ridge dried first after the rains of Feb 10 and Feb 20 Probably fit"]
    expect group(tab, "Dries before")
      == ["Slough Home dried first after the rains of Feb 10 and Feb 20 Probably wet"]
    expect group(tab, "Not settled") == [
      "Creek Home dried first after the rains of Feb 10 and Feb 20 Creek dried first after the rain of Feb 27 Fit",
      "Orchard Orchard dried first after the rain of Feb 27 Fit",
    ]
  })
}

test "a pair's evidence has each rain after which it was seen, including the latest" {
  play_with_crew_out((_, sam) => {
    report(sam, ridge, :fit, may(22))
    report(sam, home, :wet, may(22))
    expect statuses(sam) == [:fit, :wet, :fit]
    expect group(sam.open_tab("/fields/{ridge}"), "Dries before") == [
      "Home Ridge dried first after the rains of May 1, May 10, and May 20 Too wet",
      "Slough Ridge dried first after the rains of May 1 and May 10 Fit",
    ]
  })
}

test "a reversal that's entered late takes an inference off the board" {
  play(() => {
    (_, sam) = five_field_farm()
    report(sam, home, :fit)
    expect sam.send(Server.order.field_today(ridge)).card.status is :probably_fit
    report(sam, home, :fit, "2027-02-25T07:00")
    report(sam, ridge, :wet, "2027-02-25T23:30")
    expect sam.send(Server.order.field_today(ridge)).card.status is :unknown
  })
}

test "before anything is learned, the screens say what it takes" {
  play(() => {
    (meg, _) = invited("meg", :manager)
    tab = meg.open_tab("/order")
    expect tab.is_visible("There are no fields yet.")
    _ = add_field(meg, "Ridge")
    tab.reload()
    expect tab.has_text(css("main"), "Nothing has been learned yet.")
    tab.click("Ridge")
    expect tab.has_text(css(".comparisons"), "Nothing is known yet.")
    tab.visit("/fields/2")
    expect tab.is_visible("There's no such field.")
  })
}

test "a mistaken reversal can be withdrawn, however many later reports its field has" {
  set_time_limit(2m)
  play(() => {
    (_, sam) = five_field_farm()
    report(sam, creek, :fit, "2027-02-11T10:00")
    for _ in 0..100 { report(sam, creek, :fit) }
    expect sam.send(Server.order.field_today(home)).card.status is :unknown
    tab = sam.open_tab("/fields/{creek}")
    tab.click("Withdraw the report from Feb 11 at 10:00 AM")
    tab.click("Withdraw report")
    expect sam.send(Server.order.field_today(home)).card.status is :probably_fit
  })
}

// ## The order of the list

// Adds these fields. Each day has a field that was fit and those that were too wet, and comes after
// both of the first two rains.
fn farm_with_days(names: [Name], days: [(FieldId, List<FieldId>)]) -> TestClient {
  (meg, _) = invited("meg", :manager)
  for name in names { _ = add_field(meg, name) }
  for rain_day in [1, 10, 20] { record_rain(meg, may(rain_day, "18:00")) }
  for first_day in [3, 12] {
    for i, (fit, wet) in days {
      report(meg, fit, :fit, may(first_day + i))
      for field in wet { report(meg, field, :wet, may(first_day + i)) }
    }
  }

  meg
}

test "a field is listed below one that dries before it, however many others it's ahead of" {
  play(() => {
    names: List<Name> = ["Ridge", "Home", "Creek", "Pothole", "Slough", "Knob"]
    meg = farm_with_days(names, [(1, [2]), (2, [3, 4, 5])])
    expect meg.open_tab("/order").texts(css("tbody a")) == names.map(it => Text(it))
    expect meg.send(Server.order.field_today(1)).comparisons.map(it => it.name) == ["Home"]
  })
}

test "fields on a circle are each listed once, and above one that dries after them" {
  play(() => {
    meg = farm_with_days(["D", "A", "B", "C"], [(2, [3]), (3, [4]), (4, [2, 1])])
    expect meg.open_tab("/order").texts(css("tbody a")) == ["C", "A", "B", "D"]
  })
}

type Pair = (FieldId, FieldId)
type Finding = never_compared | quicker | slower | always_alike

// Whether a chain of pairs goes from one field to another.
fn leads_to(pairs: [Pair], from: FieldId, to: FieldId) -> Bool {
  var reached = Set.of([from])
  for _ in pairs {
    for (first, second) in pairs {
      if reached.has(first) { reached.add(second) }
    }
  }

  reached.has(to)
}

fn is_in_order(ids: [FieldId], pairs: [Pair]) -> Bool {
  pairs.all(((first, second)) => {
    ids.first_where(id => id == first or id == second) == first or leads_to(pairs, second, first)
  })
}

// There's a finding for each pair of seven fields. Only half of them make a pair, so that some
// farms have no circle, some have several, and some have fields with nothing learned.
test "whatever has been learned, only pairs on a circle are listed out of order" (
  findings: [Finding; 21],
) {
  set_time_limit(5m)
  (ids, names) = (
    List.filled_by(7, i => i + 1),
    List.filled_by(7, i => Name.of("Field {i}") else panic("that's short")),
  )
  every_two = ids.flat_map(one => ids.filter(other => other > one).map(other => (one, other)))
  var pairs = List<Pair>()
  for i, (one, other) in every_two {
    if findings[i] is :quicker { pairs.push((one, other)) }
    if findings[i] is :slower { pairs.push((other, one)) }
  }

  play(() => {
    days = ids.map(id => (id, pairs.filter(it => it.0 == id).map(it => it.1)))
    listed = farm_with_days(names, days).send(Server.order.standings()).map(it => it.id)
    expect listed.sorted() == ids and is_in_order(listed, pairs)
    unlearned = ids.filter(id => pairs.all(it => id != it.0 and id != it.1))
    expect listed[ids.size - unlearned.size..] == unlearned

    by_counts = ids.sorted_by(id => {
      (unlearned.has(id), pairs.count(it => it.1 == id) - pairs.count(it => it.0 == id))
    })

    if is_in_order(by_counts, pairs) { expect listed == by_counts }
  })
}
