// These tests break each rule on purpose. The mutations never do, so nothing else would notice if a
// rule were weakened or removed.

const now = Moment.from_seconds(1_800_000_000)
const sandhill = Field { name: "Sandhill", acres: 80, crop: :corn, note: "" }

const sams_report = Report {
  field_id: 1,
  condition: :fit,
  checked_at: now,
  entered_at: now,
  scout_id: "sam",
}

const mistake = Report { ..sams_report, field_id: 3, withdrawn_by: "meg" }

fn trip_to(field_id: FieldId) -> Trip {
  Trip {
    crew_id: "planter",
    crew_name: "Planter",
    field_id,
    job: :plant,
    sent_at: now,
    manager_id: "meg",
    was_inferred: false,
  }
}

const finished = Ending { at: now - 60h, outcome: :finished }
const ended_trip = Trip { ..trip_to(2), sent_at: now - 70h, ending: finished }
const stranded_trip = Trip { ..trip_to(2), crew_id: "sprayer", sent_at: now - 70h }
const checked_trip = Trip { ..ended_trip, field_id: 3 }

const planters_check = Report {
  ..sams_report,
  field_id: 3,
  checked_at: now - 60h,
  scout_id: "meg",
  trip_id: "checked",
}

// Field 1 is fit, field 2 is too wet, and field 3's only report since the rain was withdrawn. Two
// crews went to field 2 before that rain, and the sprayer is still there. The planter also
// finished field 3 then, and that trip has a check.
fn small_farm() -> State {
  var farm = State {}
  farm.fields.insert(1, sandhill)
  farm.fields.insert(2, Field { ..sandhill, name: "Slough" })
  farm.fields.insert(3, Field { ..sandhill, name: "Home" })
  farm.rains.insert("last", Rain { ended_at: now - 48h })
  farm.reports.insert("first", sams_report)
  farm.reports.insert("second", Report { ..sams_report, field_id: 2, condition: :wet })
  farm.reports.insert("third", Report { ..sams_report, field_id: 3, checked_at: now - 49h })
  farm.reports.insert("mistake", mistake)
  for name in ["planter", "sprayer", "combine"] { farm.crews.insert(name, name) }
  farm.trips.insert("ended", ended_trip)
  farm.trips.insert("stranded", stranded_trip)
  farm.trips.insert("checked", checked_trip)
  farm.reports.insert("planted", planters_check)
  farm
}

// Returns whether the rules let this person make this edit to the small farm.
fn is_allowed(user_id: Str, role: Role, make_edit: fn(edit State)) -> Bool {
  before = small_farm()
  var after = copy before, tx = saved_state.fake_tx(user_id, now, role.rank())
  make_edit(edit after)
  saved_state.run_rules(before, after, edit tx)
  tx.broken_rule is none
}

fn is_only_for_managers(make_edit: fn(edit State)) -> Bool {
  is_allowed("meg", :manager, make_edit) and not is_allowed("sam", :scout, make_edit)
}

test "only a manager sets someone else's name" {
  expect is_allowed("ann", :scout, farm => farm.names.put("ann", "Ann"))
  expect is_only_for_managers(farm => farm.names.put("ann", "Ann"))
}

test "only a manager changes the farm" {
  expect is_only_for_managers(farm => farm.fields.put(4, Field { ..sandhill, name: "Creek" }))
  expect is_only_for_managers(farm => farm.fields.put(1, Field { ..sandhill, acres: 81 }))
  expect is_only_for_managers(farm => { farm.zone = "America/Denver" })
  expect is_only_for_managers(farm => farm.rains.put("new", Rain { ended_at: now }))
  expect is_only_for_managers(farm => farm.rains.remove("last"))
  expect is_only_for_managers(farm => farm.crews.put("planter", "Planter"))
  expect is_only_for_managers(farm => farm.trips.put("new", trip_to(1)))
}

test "no rain is dated in the future" {
  forecast = Rain { ended_at: now + 1s }
  expect not is_allowed("meg", :manager, farm => farm.rains.put(each("new", "last"), forecast))
}

test "a rain only misses fields that exist" {
  field = each(3, 4)
  shower = Rain { ended_at: now, missed: Set.of([1, field]) }
  expect is_allowed("meg", :manager, farm => farm.rains.put(each("new", "last"), shower))
    == (field == 3)
}

test "the farm's time zone exists" {
  expect not is_allowed("meg", :manager, farm => { farm.zone = "Mars/Olympus" })
}

test "nobody reports in someone else's name" {
  expect is_allowed("sam", :scout, farm => farm.reports.put("new", sams_report))
  expect not is_allowed("meg", :manager, farm => farm.reports.put("new", sams_report))
}

test "no check is dated in the future" {
  guess = Report { ..sams_report, checked_at: now + 1s }
  expect not is_allowed("sam", :scout, farm => farm.reports.put("new", guess))
}

test "a report's or a trip's field exists" {
  nowhere = Report { ..sams_report, field_id: 9 }
  expect not is_allowed("sam", :scout, farm => farm.reports.put("new", nowhere))
  expect not is_allowed("meg", :manager, farm => farm.fields.remove(1))
}

test "a real report is never reworded or erased" {
  reworded = Report { ..sams_report, condition: :wet, withdrawn_by: each(none, some("sam")) }
  expect not is_allowed("sam", :admin, farm => farm.reports.put("first", reworded))
  expect not is_allowed("sam", :admin, farm => farm.reports.remove("first"))
}

fn may_withdraw(user_id: Str, role: Role) -> Bool {
  withdrawn = Report { ..sams_report, withdrawn_by: user_id }
  is_allowed(user_id, role, farm => farm.reports.put("first", withdrawn))
}

test "a report is only withdrawn in the user's own name, and for good" {
  framed = Report { ..sams_report, withdrawn_by: "meg" }
  expect not is_allowed("sam", :admin, farm => farm.reports.put(each("first", "new"), framed))
  again = Report { ..mistake, withdrawn_by: each(none, some("sam")) }
  expect not is_allowed("sam", :admin, farm => farm.reports.put("mistake", again))
}

test "only its scout or a manager withdraws a report" {
  expect may_withdraw("sam", :scout) and may_withdraw("meg", :manager)
  expect not may_withdraw("sue", :scout)
}

test "a crew is only sent to a field that's fit or probably fit" {
  expect not is_allowed("meg", :admin, farm => farm.trips.put("new", trip_to(each(2, 3))))
}

test "an ended trip only starts again, with any crew, if its field is fit or probably fit" {
  restarted = Trip { ..ended_trip, crew_id: each("planter", "combine"), ending: none }
  expect not is_allowed("meg", :admin, farm => farm.trips.put("ended", restarted))
  moved = Trip { ..restarted, field_id: 1 }
  expect is_allowed("meg", :manager, farm => farm.trips.put("ended", moved))
}

test "a trip to a field that's now too wet can end, but can't be handed to another crew" {
  called_back = Trip { ..stranded_trip, ending: Ending { at: now, outcome: :called_back } }
  expect is_allowed("meg", :manager, farm => farm.trips.put("stranded", called_back))
  handed_over = Trip { ..stranded_trip, crew_id: "combine" }
  expect not is_allowed("meg", :admin, farm => farm.trips.put("stranded", handed_over))
}

test "a change can't send a crew on the strength of checks that it sets aside" {
  withdrawn = Report { ..sams_report, withdrawn_by: "meg" }
  setback = each(0..3)
  expect not is_allowed("meg", :admin, farm => {
    match setback {
      0 => farm.rains.put("new", Rain { ended_at: now })
      1 => farm.reports.put("first", withdrawn)
      else => farm.fields.put(1, Field { ..sandhill, is_retired: true })
    }

    farm.trips.put("new", trip_to(1))
  })
}

test "nor on a crew's check that it spoils, by moving that trip's start to before the rain" {
  sent_at = each(now - 47h, now - 48h)
  var before = small_farm()
  before.trips.put("checked", Trip { ..checked_trip, sent_at: now - 1h })
  before.reports.put("planted", Report { ..planters_check, checked_at: now })
  var after = copy before, tx = saved_state.fake_tx("meg", now, Role.manager.rank())
  after.trips.put("checked", Trip { ..checked_trip, sent_at })
  after.trips.put("new", trip_to(3))
  saved_state.run_rules(before, after, edit tx)
  expect (tx.broken_rule is none) == (sent_at > now - 48h)
}

test "a crew is never in two fields at once" {
  second = Trip { ..trip_to(1), crew_id: "sprayer" }
  expect not is_allowed("meg", :admin, farm => farm.trips.put("new", second))
  expect is_allowed("meg", :manager, farm => {
    farm.trips.put("stranded", Trip { ..stranded_trip, ending: finished })
    farm.trips.put("new", second)
  })
}

test "a crew that's out is shown until its trip ends" {
  stranger = Trip { ..trip_to(1), crew_id: "baler" }
  expect not is_allowed("meg", :admin, farm => farm.trips.put("new", stranger))
  expect not is_allowed("meg", :admin, farm => farm.trips.remove("stranded"))
  expect not is_allowed("meg", :admin, farm => farm.crews.remove("sprayer"))
  expect is_allowed("meg", :manager, farm => farm.crews.remove("planter"))
}

test "a trip gives one check at most, even if that one is withdrawn" {
  expect not is_allowed("meg", :admin, farm => {
    if each(false, true) {
      farm.reports.put("planted", Report { ..planters_check, withdrawn_by: "meg" })
    }

    farm.reports.put("new", planters_check)
  })
}

test "a trip that was called back, or is still under way, gives no check" {
  ending = each(none, some(Ending { at: now, outcome: :called_back }), some(finished))
  is_given = is_allowed("meg", :manager, farm => {
    farm.trips.put("stranded", Trip { ..stranded_trip, ending })
    farm.reports.put("new", Report { ..planters_check, field_id: 2, trip_id: "stranded" })
  })

  expect is_given == (ending == finished)
  expect not is_allowed("meg", :admin, farm => farm.reports.put("new", Report {
    ..planters_check,
    trip_id: "nowhere",
  }))
}

test "a trip that has a check stays finished" {
  called_back = Trip { ..checked_trip, ending: Ending { at: now, outcome: :called_back } }
  restarted = Trip { ..checked_trip, field_id: 1, ending: none }
  expect not is_allowed(
    "meg",
    :admin,
    farm => farm.trips.put("checked", each(called_back, restarted)),
  )
  expect not is_allowed("meg", :admin, farm => farm.trips.remove("checked"))
}

test "a real farm never becomes a sample" {
  expect not is_allowed("meg", :admin, farm => { farm.is_sample = true })
}

test "a field's number is never used twice" {
  creek = Field { ..sandhill, name: "Creek" }
  expect not is_allowed("meg", :admin, farm => farm.fields.put(each(0, 5), creek))
  expect not is_allowed("meg", :admin, farm => { farm.erased_field_count -= 1 })
}

test "nobody offers to go in someone else's name" {
  errand = Errand { scout_id: "sam", began_at: now }
  expect is_allowed("sam", :scout, farm => farm.errands.put(1, errand))
  expect not is_allowed("meg", :admin, farm => farm.errands.put(1, errand))
}

test "no field or crew is given a name that matches another's" {
  gap = each(" ", "  ", "\t", "\u{a0}")
  twin = Name.of("NORTH{gap}40") else panic("too long")
  names: List<Name> = ["North 40", "North40"]
  for first in names {
    are_fields_allowed = is_allowed("meg", :manager, farm => {
      farm.fields.put(1, Field { ..sandhill, name: first })
      farm.fields.put(each(2, 4), Field { ..sandhill, name: twin })
    })

    are_crews_allowed = is_allowed("meg", :manager, farm => {
      farm.crews.put("planter", first)
      farm.crews.put("baler", twin)
    })

    expect are_fields_allowed == (first == "North40") and are_crews_allowed == (first == "North40")
  }
}
