// The rules that run after every change, whichever mutation made it. If one is broken, nothing is
// saved. `stet prove` shows that no mutation breaks one that has a `proved require`, and
// state.tests shows that each refuses a bad change.
part of state

pub State is saved_state.Stored {
  keeps_members = true
  keeps_jobs = true
  staff_role = Role.manager.rank()  // The lowest rank for an export that takes `Staff`.

  fn rules(before: State, after: State, edit tx: saved_state.Tx) {
    // A new table won't compile until it's listed here, as a reminder to give it a rule.
    State {
      names,
      fields,
      rains,
      reports,
      errands,
      crews,
      trips,
      zone: _,
      is_sample,
      erased_field_count: _,
    } = after

    is_manager = tx.role >= Role.manager.rank()

    // Who may change what.
    kept_managers =
      tx.keeps_rule("only a manager changes the farm", is_manager or is_same_farm(before, after))
    proved require kept_managers

    are_own = reports.all_new_values(before.reports, it => it.scout_id, id => id == tx.user_id)
    kept_are_own = tx.keeps_rule("nobody reports in someone else's name", are_own)
    proved require kept_are_own

    were_own = reports.all_old_rows(before.reports, report => report.scout_id == tx.user_id)
    kept_were_own =
      tx.keeps_rule("only its scout or a manager withdraws a report", were_own or is_manager)
    proved require kept_were_own

    own_offers = errands.all_new_values(before.errands, it => it.scout_id, id => id == tx.user_id)
    kept_own_offers = tx.keeps_rule("nobody offers to go in someone else's name", own_offers)
    proved require kept_own_offers

    only_own_name = names.all_changes(before.names, (user_id, _, _) => user_id == tx.user_id)
    tx.guard_rule("only a manager sets someone else's name", only_own_name or is_manager)

    // The history can be trusted.
    has_rained = rains.all_new_values(before.rains, rain => rain.ended_at, at => at <= tx.now)
    kept_has_rained = tx.keeps_rule("no rain is dated in the future", has_rained)
    proved require kept_has_rained

    are_made = reports.all_new_values(before.reports, it => it.checked_at, at => at <= tx.now)
    kept_are_made = tx.keeps_rule("no check is dated in the future", are_made)
    proved require kept_are_made

    clears_sample = before.is_sample and not is_sample
    reports_stay = clears_sample or are_reports_kept(before, after, tx.user_id)
    kept_reports = tx.keeps_rule("a real report is never reworded or erased", reports_stay)
    proved require kept_reports

    is_fair_sample = before.is_sample or not is_sample or before.is_blank()
    kept_real_farm = tx.keeps_rule("a real farm never becomes a sample", is_fair_sample)
    proved require kept_real_farm

    (first_free, next_free) = (before.next_field_id(), after.next_field_id())
    are_fresh = fields.all_changes(before.fields, (id, old_field, _) => {
      old_field is not none or first_free <= id < next_free
    })

    tx.guard_rule("a field's number is never used twice", first_free <= next_free and are_fresh)

    // Only new names are tested, since a farm may already have a pair that match.
    are_fields_distinct = fields.all_new_values(
      before.fields,
      it => it.name,
      name => { fields.count_by(it => it.name, name_key(name)) == 1 },
    )

    tx.guard_rule("no field is given a name that matches another's", are_fields_distinct)

    are_crews_distinct = crews.all_new_values(
      before.crews,
      name => name_key(name),
      key => {
        crews.all().values().count(other => name_key(other) == key) == 1
      },
    )

    tx.guard_rule("no crew is given a name that matches another's", are_crews_distinct)

    // Machinery stays out of the mud. The field has to be open after the change too, since that
    // might also record a rain.
    are_workable = trips.all_changes(before.trips, (_, old_trip, new_trip) => {
      field = sent_to(old_trip, new_trip) else return true
      is_open(before, tx.now, field)
        and (is_same_evidence(before, after) or is_open(after, tx.now, field))
    })

    kept_workable =
      tx.keeps_rule("a crew is only sent to a field that's fit or probably fit", are_workable)
    proved require kept_workable

    // The crews are where the board says.
    in_one_field = trips.all_changes(before.trips, (_, _, new_trip) => {
      trip = new_trip else return true
      trips.count_by(it => it.crew_out, trip.crew_id) <= 1 or trip.ending is not none
    })

    kept_one_field = tx.keeps_rule("a crew is never in two fields at once", in_one_field)
    proved require kept_one_field

    stay_out = clears_sample or are_crews_tracked(before, after)
    kept_stay_out = tx.keeps_rule("a crew that's out is shown until its trip ends", stay_out)
    proved require kept_stay_out

    // `invariants` would refuse a change that broke this, and no mutation even tries to.
    if not tx.skips_proof {
      proved require if before.are_trip_checks_sound() { after.are_trip_checks_sound() }
    }
  }

  fn invariants(before: State, after: State, edit invariants: saved_state.Checks) {
    State { fields, rains, reports, trips, zone, .. } = after
    is_zone_real = zone == before.zone or tzdata.load(zone) is not none
    invariants.guard_rule("the farm's time zone exists", is_zone_real)

    fields_stay = fields.all_changes(before.fields, (_, _, field) => field is not none)
      or (reports.size() == 0 and trips.size() == 0)
    have_fields = reports.all_new_values(before.reports, it => it.field_id, id => fields.has(id))
      and trips.all_new_values(before.trips, it => it.field_id, id => fields.has(id))
    invariants.guard_rule("a report's or a trip's field exists", fields_stay and have_fields)

    // Otherwise it could miss a field that's added later.
    were_there = rains.all_changes(before.rains, (_, _, new_rain) => {
      rain = new_rain else return true
      rain.missed.all(id => fields.has(id))
    })

    invariants.guard_rule("a rain only misses fields that exist", were_there)

    one_each = reports.all_changes(before.reports, (_, _, report) => {
      id = report?.trip_id else return true
      reports.count_by(it => it.trip, id) == 1
    })

    invariants.guard_rule("a trip gives one check at most", one_each)

    have_finished = reports.all_changes(before.reports, (_, _, report) => {
      id = report?.trip_id else return true
      is_finished(trips.get(id))
    })

    stay_finished = trips.all_changes(before.trips, (id, _, trip) => {
      is_finished(trip) or reports.count_by(it => it.trip, id) == 0
    })

    invariants.guard_rule("only a finished trip has a check", have_finished and stay_finished)
  }
}

fn is_finished(trip: Trip?) -> Bool { trip?.ending?.outcome is some(:finished) }

// A trip has one check at most, even counting withdrawn ones, and none unless it has finished.
spec fn State.are_trip_checks_sound(self) -> Bool {
  every id, report in @reports.contents() {
    if report.trip_id is some(trip_id) {
      (@trips.row(trip_id) is some(trip)
          and trip.ending is some(ending)
          and ending.outcome is :finished)
        and (every other_id, other in @reports.contents() {
          other.trip_id != trip_id or other_id == id
        })
    }
  }
}

// That's true to begin with, of a new farm and of one that was saved before trips gave checks.
pub proof fn trip_checks_start_sound(db: State) {
  require every _, report in db.reports.contents() { report.trip_id is none }
  claim db.are_trip_checks_sound()
}

fn is_same_farm(before: State, after: State) -> Bool {
  after.fields.all_changes(before.fields, (_, _, _) => false)
    and after.rains.all_changes(before.rains, (_, _, _) => false)
    and after.crews.all_changes(before.crews, (_, _, _) => false)
    and after.trips.all_changes(before.trips, (_, _, _) => false)
    and after.zone == before.zone
    and after.is_sample == before.is_sample
    and after.erased_field_count == before.erased_field_count
}

// All that can happen to a saved report is that it's withdrawn, once, in the user's own name.
fn are_reports_kept(before: State, after: State, user_id: Str) -> Bool {
  after.reports.all_changes(before.reports, (_, old_report, new_report) => {
    saved = old_report else return new_report?.withdrawn_by is none
    saved.withdrawn_by is none and new_report == Report { ..saved, withdrawn_by: Text(user_id) }
  })
}

// The board finds a trip that's under way by its crew, so neither may go missing.
fn are_crews_tracked(before: State, after: State) -> Bool {
  trips_stay = after.trips.all_changes(before.trips, (_, old_trip, new_trip) => {
    trip = new_trip else return old_trip?.ending is not none
    sent_to(old_trip, trip) is none or after.crews.has(trip.crew_id)
  })

  crews_stay = after.crews.all_changes(before.crews, (id, _, crew) => {
    crew is not none or after.trips.count_by(it => it.crew_out, id) == 0
  })

  trips_stay and crews_stay
}

// Returns the field that this edit sends a crew to, if it does. Besides a new trip, that's one that
// starts again after it has ended, or is given another field or another crew.
fn sent_to(old_trip: Trip?, new_trip: Trip?) -> FieldId? {
  // A trip that's under way afterward is tested, unless it already had that crew in that field.
  claim if new_trip is some(out) and out.ending is none and result != out.field_id {
    old_trip is some(was)
      and was.ending is none
      and (was.crew_id, was.field_id) == (out.crew_id, out.field_id)
  }

  trip = try new_trip
  saved = old_trip else return trip.field_id
  is_restarted = saved.ending is not none and trip.ending is none
  is_redirected = trip.field_id != saved.field_id or trip.crew_id != saved.crew_id
  if is_restarted or is_redirected { trip.field_id } else { none }
}

// The route asks the same code, so only a claim would notice a slip in it.
fn is_open(db: State, now: Moment, field: FieldId) -> Bool {
  claim result == board_spec.may_send_crew(db, now, field)

  survey.readiness(db, now).status(field) is :fit | :probably_fit
}

// Whether a change left alone all that the board goes by, which saves working it out twice. That
// includes each saved trip's `sent_at`, which decides whether a rain or a wet report spoils its
// check.
fn is_same_evidence(before: State, after: State) -> Bool {
  after.reports.all_changes(before.reports, (_, _, _) => false)
    and after.rains.all_changes(before.rains, (_, _, _) => false)
    and after.fields.all_changes(before.fields, (_, _, _) => false)
    and after.trips.all_changes(before.trips, (_, old_trip, new_trip) => {
      old_trip is none or new_trip?.sent_at == old_trip?.sent_at
    })
    and after.zone == before.zone
}
