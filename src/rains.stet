// The rains, which managers record. A report belongs to a rain only by its time, so recording,
// correcting or deleting one moves the reports around it too. Any of those can open fields to
// crews, so each takes `agreed`, the fields that the manager was told it would open.
import calls { Edit, Seen }
import fields
import zone { LocalTime }
import server/backend { Now, Staff, Tx, User }
import ../share/rainfall { none_ticked_message, opens_fields_code }
import ./board_spec
import ./farm_clock { FarmClock, When }
import ./farm_fields
import ./rain_history { LatestOnFarm }
import ./readiness { Status }
import ./state { FieldId, Hours, Inches, Rain, State }
import ./survey

// `missed` has retired fields too, which a form carries along without showing.
pub data RainDetails { at: LocalTime, hours: Hours?, inches: Inches?, missed: List<FieldId> = [] }

// The counts are of the fields that are farmed today.
pub data ShownRain {
  key id: Text,
  ended_at: Moment,
  when: Text,
  details: RainDetails,
  field_count: Int,
  missed_count: Int,
}

pub ShownRain is fields.Fields

// A field that a change to the rains would open to crews, and the status that it would have.
pub data Opening { field_id: FieldId, name: Text, status: Status }

pub fn ShownRain.new(id: Str, rain: Rain, clock: FarmClock, farmed: [FieldId]) -> ShownRain {
  ShownRain {
    id,
    ended_at: rain.ended_at,
    when: clock.describe(rain.ended_at),
    details: details_of(rain, clock),
    field_count: farmed.size,
    missed_count: farmed.count(field => not rain.fell_on(field)),
  }
}

fn details_of(rain: Rain, clock: FarmClock) -> RainDetails {
  RainDetails {
    at: clock.reading(rain.ended_at),
    hours: rain.hours,
    inches: rain.inches,
    missed: rain.missed.keys().sorted(),
  }
}

pub fn find(db: State, id: Str) -> Rain {
  db.rains.get(id) else fail calls.not_found("That rain has been deleted.")
}

// Gives the latest first.
export query list(_: User, db: State, now: Now) -> List<ShownRain> {
  (clock, farmed) = (db.clock(now), db.farmed_fields().keys())
  newest_first = db.rains.all_by(it => it.ended_at).reversed().to_list()
  newest_first.map(((id, rain)) => ShownRain(id, rain, clock, farmed))
}

export query latest(_: User, db: State, now: Now) -> ShownRain? {
  claim succeeds and board_spec.is_latest_rain(db, result?.ended_at)

  (id, rain) = try db.rains.find(it => it.ended_at, try db.latest_rain_on_farm()?.value)
  ShownRain(id, rain, db.clock(now), db.farmed_fields().keys())
}

// Whether a new rain is the farm's latest, the latest only on some farmed fields, or neither.
pub type Recency = latest | latest_on_some | earlier

// `known_rain` was the latest as the form was opened, which keeps two managers
// from both recording the same one.
export mutation record(
  _: Staff,
  edit db: State,
  edit tx: Tx,
  known_rain: LatestOnFarm?,
  at: When,
  hours: Hours?,
  inches: Inches?,
  missed: List<FieldId> = [],
  agreed: List<FieldId> = [],
) -> Recency {
  claim if succeeds { board_spec.opens_only(old db, db, old tx.now, agreed) }
  claim if succeeds {
    any id, saved in db.rains.contents() {
      (old db).rains.row(id) is none
        and board_spec.is_time_of_rain(old db, old tx.now, at, saved.ended_at)
        and saved.hours == hours
        and misses_just(saved, missed)
        and (result is :latest) == board_spec.is_latest_rain(db, saved.ended_at)
    }
  }

  (before, rain) = (copy db, recorded(db, tx.now, known_rain, at, hours, inches, missed))
  db.rains.insert(tx.new_id(), rain)
  check_is_agreed(before, db, tx.now, agreed)
  recency(db, rain.ended_at)
}

fn recency(db: State, ended_at: Moment) -> Recency {
  claim (result is :latest) == board_spec.is_latest_rain(db, ended_at)

  if db.latest_rain_on_farm()?.value == ended_at { return :latest }
  history = db.rain_history()
  is_any_latest = db.farmed_fields().any((id, _) => history.latest_on(id)?.value == ended_at)
  if is_any_latest { :latest_on_some } else { :earlier }
}

spec fn misses_just(rain: Rain, missed: [FieldId]) -> Bool {
  every field: FieldId { board_spec.fell_on(rain, field) != missed.has(field) }
}

// Gives what to tell the manager before they agree to a new rain.
export query opened_by_recording(
  _: Staff,
  db: State,
  now: Now,
  known_rain: LatestOnFarm?,
  at: When,
  hours: Hours?,
  missed: List<FieldId>,
) -> List<Opening> {
  var after = copy db

  // allow(lost-edit): this only tries the rain out.
  after.rains.insert("new", recorded(db, now, known_rain, at, hours, none, missed))
  openings(db, after, now)
}

fn recorded(
  db: State,
  now: Moment,
  known_rain: LatestOnFarm?,
  at: When,
  hours: Hours?,
  inches: Inches?,
  missed: [FieldId],
) -> Rain {
  claim if succeeds {
    board_spec.is_time_of_rain(db, now, at, result.ended_at)
      and result.ended_at <= now
      and result.hours == hours
      and misses_just(result, missed)
  }

  clock = db.clock(now)
  if rain_history.unseen(db.latest_rain_on_farm(), known_rain) is some(later) {
    when = clock.describe(later.value)
    fail calls.invalid(
      "Someone has just recorded a rain that stopped {when}. If yours is another, cancel and start again."
    )
  }

  ended_at = clock.past_moment(at, :take_later)
  check_time_is_free(db, none, ended_at)
  check_ticks(db, Set.of(missed), Set())
  Rain { ended_at, hours, inches, missed: Set.of(missed) }
}

export mutation correct(
  _: Staff,
  edit db: State,
  edit tx: Tx,
  id: Text,
  change: Edit<RainDetails>,
  agreed: List<FieldId> = [],
) -> RainDetails {
  claim if succeeds { board_spec.opens_only(old db, db, old tx.now, agreed) }
  claim if succeeds {
    (old db).rains.row(id) is some(was)
      and db.rains.row(id) is some(rain)
      and change.over(details_of(was, (old db).clock(old tx.now))) returns typed
      and rain.hours == typed.hours
      and misses_just(rain, typed.missed)
      and (if typed.at == (old db).clock(old tx.now).reading(was.ended_at) {
        rain.ended_at == was.ended_at
      } else {
        board_spec.is_time_of_rain(old db, old tx.now, :earlier(typed.at), rain.ended_at)
      })
  }

  (before, rain) = (copy db, corrected(db, tx.now, id, change))
  db.rains.put(id, rain)
  check_is_agreed(before, db, tx.now, agreed)
  details_of(rain, db.clock(tx.now))
}

// Gives what to tell the manager before they agree to a correction.
export query opened_by(
  _: Staff,
  db: State,
  now: Now,
  id: Text,
  change: Edit<RainDetails>,
) -> List<Opening> {
  var after = copy db

  // allow(lost-edit): this only tries the correction out.
  after.rains.put(id, corrected(db, now, id, change))
  openings(db, after, now)
}

fn corrected(db: State, now: Moment, id: Str, change: Edit<RainDetails>) -> Rain {
  (saved, clock) = (find(db, id), db.clock(now))
  before = details_of(saved, clock)
  details = change.over(before)

  // A form has no seconds, and dropping them could put the rain ahead of a check that came first.
  ended_at = if details.at == before.at {
    saved.ended_at
  } else {
    clock.past_moment(:earlier(details.at), :take_later)
  }

  check_time_is_free(db, id, ended_at)
  missed = Set.of(details.missed)
  check_ticks(db, missed, saved.missed)
  Rain { ended_at, hours: details.hours, inches: details.inches, missed }
}

export mutation delete(
  _: Staff,
  edit db: State,
  edit tx: Tx,
  id: Text,
  seen: Seen<RainDetails>,
  agreed: List<FieldId> = [],
) {
  claim if succeeds { board_spec.opens_only(old db, db, old tx.now, agreed) }

  saved = db.rains.get(id) else return
  seen.check_unchanged(details_of(saved, db.clock(tx.now)))
  before = copy db
  db.rains.remove(id)
  check_is_agreed(before, db, tx.now, agreed)
}

// Gives what to tell the manager before they agree to delete a rain.
export query opened_by_deleting(_: Staff, db: State, now: Now, id: Text) -> List<Opening> {
  var after = copy db

  // allow(lost-edit): this only tries the deletion out.
  after.rains.remove(id)
  openings(db, after, now)
}

fn check_is_agreed(before: State, after: State, now: Moment, agreed: [FieldId]) {
  claim succeeds == board_spec.opens_only(before, after, now, agreed)

  if openings(before, after, now).any(it => not agreed.has(it.field_id)) {
    fail calls.invalid("Nothing was saved, since that would open fields to crews.")
      .with_code(opens_fields_code)
  }
}

fn openings(before: State, after: State, now: Moment) -> List<Opening> {
  claim every field: FieldId {
    board_spec.opens(before, after, now, field) == (any it in result { it.field_id == field })
  }

  claim every it in result {
    after.fields.row(it.field_id)?.name == it.name
      and it.status == board_spec.status(after, now, it.field_id)
  }

  // One board at a time, so that a farm whose board fits in a request's memory can record a rain.
  was_open = open_among(before, now, after.farmed_fields().keys())
  would_be = survey.readiness(after, now)
  prove every field: FieldId {
    if board_spec.may_send_crew(after, now, field) { board_spec.is_farmed(after, field) }
  } by {
    if board_spec.may_send_crew(after, now, field) {
      board_spec.no_crew_in_the_mud(after, now, field)
    }
  }

  after.farmed_fields()
    .keys()
    .filter(id => would_be.status(id).is_workable() and not was_open.has(id))
    .map(id => Opening { field_id: id, name: after.field_name(id), status: would_be.status(id) })
}

fn open_among(db: State, now: Moment, ids: [FieldId]) -> Set<FieldId> {
  claim every id: FieldId {
    result.has(id) == (ids.has(id) and board_spec.may_send_crew(db, now, id))
  }

  board = survey.readiness(db, now)
  Set.of(ids.filter(id => board.status(id).is_workable()))
}

fn check_time_is_free(db: State, id: Str?, ended_at: Moment) {
  if db.rains.find(it => it.ended_at, ended_at) is some((other_id, _)) and other_id != id {
    fail calls.invalid("A rain is already recorded at that time.")
  }
}

// Ticks that haven't changed always pass, since every field that a rain fell on may be retired.
fn check_ticks(db: State, missed: Set<FieldId>, missed_before: Set<FieldId>) {
  if missed.is_empty() or missed == missed_before { return }
  for id in missed { _ = farm_fields.find(db, id) }
  if db.farmed_fields().all((id, _) => missed.has(id)) { fail calls.invalid(none_ticked_message) }
}
