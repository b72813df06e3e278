// The rules that run after every change, whichever mutation made it. If one is broken, nothing is
// saved. `stet prove` shows that no mutation breaks one that has a `proved require`, and
// state.tests shows that each refuses a bad change.
part of state

pub State is saved_state.Stored {
  keeps_members = true
  keeps_jobs = true
  staff_role = Role.manager.rank()  // The lowest rank for an export that takes `Staff`.

  fn rules(before: State, after: State, edit tx: saved_state.Tx) {
    // A new table won't compile until it's listed here, as a reminder to give it a rule.
    State {
      names: _,
      fields: _,
      rains: _,
      reports: _,
      errands: _,
      crews: _,
      trips: _,
      zone: _,
      is_sample: _,
      erased_field_count: _,
    } = after

    enforce_roles(before, after, edit tx)
    enforce_true_history(before, after, edit tx)
    enforce_distinct_names(before, after, edit tx)
    enforce_safe_trips(before, after, edit tx)

    // `invariants` would refuse a change that broke this, and no mutation even tries to.
    if not tx.skips_proof {
      proved require if before.are_trip_checks_sound() { after.are_trip_checks_sound() }
    }
  }

  fn invariants(before: State, after: State, edit invariants: saved_state.Checks) {
    State { fields, rains, reports, trips, zone, .. } = after
    is_zone_real = zone == before.zone or tzdata.load(zone) is not none
    invariants.guard_rule("the farm's time zone exists", is_zone_real)

    fields_stay = fields.all_changes(before.fields, (_, _, field) => field is not none)
      or (reports.size() == 0 and trips.size() == 0)
    have_fields = reports.all_new_values(before.reports, it => it.field_id, id => fields.has(id))
      and trips.all_new_values(before.trips, it => it.field_id, id => fields.has(id))
    invariants.guard_rule("a report's or a trip's field exists", fields_stay and have_fields)

    // Otherwise it could miss a field that's added later.
    were_there = rains.all_changes(before.rains, (_, _, new_rain) => {
      rain = new_rain else return true
      rain.missed.all(id => fields.has(id))
    })

    invariants.guard_rule("a rain only misses fields that exist", were_there)

    one_each = reports.all_changes(before.reports, (_, _, report) => {
      id = report?.trip_id else return true
      reports.count_by(it => it.trip, id) == 1
    })

    invariants.guard_rule("a trip gives one check at most", one_each)

    have_finished = reports.all_changes(before.reports, (_, _, report) => {
      id = report?.trip_id else return true
      is_finished(trips.get(id))
    })

    stay_finished = trips.all_changes(before.trips, (id, _, trip) => {
      is_finished(trip) or reports.count_by(it => it.trip, id) == 0
    })

    invariants.guard_rule("only a finished trip has a check", have_finished and stay_finished)
  }
}

// ## Who may change what

fn enforce_roles(before: State, after: State, edit tx: saved_state.Tx) {
  State { names, reports, errands, .. } = after
  is_manager = tx.role >= Role.manager.rank()
  only_managers_change_farm =
    tx.keeps_rule("only a manager changes the farm", is_manager or is_same_farm(before, after))
  proved require only_managers_change_farm

  reports_as_self =
    reports.all_new_values(before.reports, it => it.scout_id, id => id == tx.user_id)
  no_forged_report = tx.keeps_rule("nobody reports in someone else's name", reports_as_self)
  proved require no_forged_report

  edits_own_reports = reports.all_old_rows(before.reports, it => it.scout_id == tx.user_id)
  only_scout_or_manager_withdraws =
    tx.keeps_rule("only its scout or a manager withdraws a report", edits_own_reports or is_manager)
  proved require only_scout_or_manager_withdraws

  offers_as_self = errands.all_new_values(before.errands, it => it.scout_id, id => id == tx.user_id)
  no_forged_errand = tx.keeps_rule("nobody offers to go in someone else's name", offers_as_self)
  proved require no_forged_errand

  sets_own_name = names.all_changes(before.names, (user_id, _, _) => user_id == tx.user_id)
  tx.guard_rule("only a manager sets someone else's name", sets_own_name or is_manager)
}

fn is_same_farm(before: State, after: State) -> Bool {
  after.fields.all_changes(before.fields, (_, _, _) => false)
    and after.rains.all_changes(before.rains, (_, _, _) => false)
    and after.crews.all_changes(before.crews, (_, _, _) => false)
    and after.trips.all_changes(before.trips, (_, _, _) => false)
    and after.zone == before.zone
    and after.is_sample == before.is_sample
    and after.erased_field_count == before.erased_field_count
}

// ## The history can be trusted

fn enforce_true_history(before: State, after: State, edit tx: saved_state.Tx) {
  State { rains, reports, is_sample, .. } = after
  rains_are_past = rains.all_new_values(before.rains, it => it.ended_at, at => at <= tx.now)
  no_future_rain = tx.keeps_rule("no rain is dated in the future", rains_are_past)
  proved require no_future_rain

  checks_are_past = reports.all_new_values(before.reports, it => it.checked_at, at => at <= tx.now)
  no_future_check = tx.keeps_rule("no check is dated in the future", checks_are_past)
  proved require no_future_check

  reports_stay = clears_sample(before, after) or are_reports_kept(before, after, tx.user_id)
  no_report_altered = tx.keeps_rule("a real report is never reworded or erased", reports_stay)
  proved require no_report_altered

  becomes_sample = is_sample and not before.is_sample
  no_real_farm_as_sample =
    tx.keeps_rule("a real farm never becomes a sample", not becomes_sample or before.is_blank())
  proved require no_real_farm_as_sample

  tx.guard_rule("a field's number is never used twice", are_numbers_fresh(before, after))
}

fn clears_sample(before: State, after: State) -> Bool { before.is_sample and not after.is_sample }

// All that can happen to a saved report is that it's withdrawn, once, in the user's own name.
fn are_reports_kept(before: State, after: State, user_id: Str) -> Bool {
  after.reports.all_changes(before.reports, (_, old_report, new_report) => {
    saved = old_report else return new_report?.withdrawn_by is none
    saved.withdrawn_by is none and new_report == Report { ..saved, withdrawn_by: Text(user_id) }
  })
}

fn are_numbers_fresh(before: State, after: State) -> Bool {
  (first_free, next_free) = (before.next_field_id(), after.next_field_id())
  first_free <= next_free and after.fields.all_changes(before.fields, (id, old_field, _) => {
    old_field is not none or first_free <= id < next_free
  })
}

// ## Names can be told apart

// Only new names are tested, since a farm may already have a pair that match.
fn enforce_distinct_names(before: State, after: State, edit tx: saved_state.Tx) {
  State { fields, crews, .. } = after
  are_fields_distinct = fields.all_new_values(
    before.fields,
    it => it.name,
    name => { fields.count_by(it => it.name, name_key(name)) == 1 },
  )

  tx.guard_rule("no field is given a name that matches another's", are_fields_distinct)

  are_crews_distinct = crews.all_new_values(
    before.crews,
    name => name_key(name),
    key => {
      crews.all().values().count(other => name_key(other) == key) == 1
    },
  )

  tx.guard_rule("no crew is given a name that matches another's", are_crews_distinct)
}

// ## Crews stay out of the mud, and are where the board says

fn enforce_safe_trips(before: State, after: State, edit tx: saved_state.Tx) {
  // The field has to be open after the change too, since that might also record a rain.
  go_to_open_fields = after.trips.all_changes(before.trips, (_, old_trip, new_trip) => {
    field = sent_to(old_trip, new_trip) else return true
    is_open(before, tx.now, field)
      and (is_same_evidence(before, after) or is_open(after, tx.now, field))
  })

  no_crew_to_closed_field =
    tx.keeps_rule("a crew is only sent to a field that's fit or probably fit", go_to_open_fields)
  proved require no_crew_to_closed_field

  are_in_one_field = after.trips.all_changes(before.trips, (_, _, new_trip) => {
    trip = new_trip else return true
    after.trips.count_by(it => it.crew_out, trip.crew_id) <= 1 or trip.ending is not none
  })

  no_crew_in_two_fields = tx.keeps_rule("a crew is never in two fields at once", are_in_one_field)
  proved require no_crew_in_two_fields

  stay_shown = clears_sample(before, after) or are_crews_tracked(before, after)
  no_crew_lost = tx.keeps_rule("a crew that's out is shown until its trip ends", stay_shown)
  proved require no_crew_lost
}

// The board finds a trip that's under way by its crew, so neither may go missing.
fn are_crews_tracked(before: State, after: State) -> Bool {
  trips_stay = after.trips.all_changes(before.trips, (_, old_trip, new_trip) => {
    trip = new_trip else return old_trip?.ending is not none
    sent_to(old_trip, trip) is none or after.crews.has(trip.crew_id)
  })

  crews_stay = after.crews.all_changes(before.crews, (id, _, crew) => {
    crew is not none or after.trips.count_by(it => it.crew_out, id) == 0
  })

  trips_stay and crews_stay
}

// Returns the field that this edit sends a crew to, if it does. Besides a new trip, that's one that
// starts again after it has ended, or is given another field or another crew.
fn sent_to(old_trip: Trip?, new_trip: Trip?) -> FieldId? {
  // A trip that's under way afterward is tested, unless it already had that crew in that field.
  claim if new_trip is some(out) and out.ending is none and result != out.field_id {
    old_trip is some(was)
      and was.ending is none
      and (was.crew_id, was.field_id) == (out.crew_id, out.field_id)
  }

  trip = try new_trip
  saved = old_trip else return trip.field_id
  is_restarted = saved.ending is not none and trip.ending is none
  is_redirected = trip.field_id != saved.field_id or trip.crew_id != saved.crew_id
  if is_restarted or is_redirected { trip.field_id } else { none }
}

// The route asks the same code, so only a claim would notice a slip in it.
fn is_open(db: State, now: Moment, field: FieldId) -> Bool {
  claim result == board_spec.may_send_crew(db, now, field)

  survey.readiness(db, now).status(field) is :fit | :probably_fit
}

// Whether a change left alone all that the board goes by, which saves working it out twice. That
// includes each saved trip's `sent_at`, which decides whether a rain or a wet report spoils its
// check.
fn is_same_evidence(before: State, after: State) -> Bool {
  after.reports.all_changes(before.reports, (_, _, _) => false)
    and after.rains.all_changes(before.rains, (_, _, _) => false)
    and after.fields.all_changes(before.fields, (_, _, _) => false)
    and after.trips.all_changes(before.trips, (_, old_trip, new_trip) => {
      old_trip is none or new_trip?.sent_at == old_trip?.sent_at
    })
    and after.zone == before.zone
}

// ## A trip's check

fn is_finished(trip: Trip?) -> Bool { trip?.ending?.outcome is some(:finished) }

// A trip has one check at most, even counting withdrawn ones, and none unless it has finished.
spec fn State.are_trip_checks_sound(self) -> Bool {
  every id, report in @reports.contents() {
    if report.trip_id is some(trip_id) {
      (@trips.row(trip_id) is some(trip)
          and trip.ending is some(ending)
          and ending.outcome is :finished)
        and (every other_id, other in @reports.contents() {
          other.trip_id != trip_id or other_id == id
        })
    }
  }
}

// That's true to begin with, of a new farm and of one that was saved before trips gave checks.
pub proof fn trip_checks_start_sound(db: State) {
  require every _, report in db.reports.contents() { report.trip_id is none }
  claim db.are_trip_checks_sound()
}
