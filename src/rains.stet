// The rains, which managers record. A report belongs to a rain only by its time, so recording,
// correcting or deleting one moves the reports around it too.
import calls { Edit, Seen }
import fields
import server/backend { Now, Staff, Tx, User }
import ./board_spec
import ./farm_clock { FarmClock, When }
import ./openings { Opening }
import ./rain_entry { NewRain, RainDetails }
import ./rain_history { LatestOnFarm }
import ./state { FieldId, Hours, Inches, Rain, State }

// ## Listing them

// The counts are of the fields that are farmed today.
pub data ShownRain {
  key id: Text,
  ended_at: Moment,
  when: Text,
  details: RainDetails,
  field_count: Int,
  missed_count: Int,
}

pub ShownRain is fields.Fields

pub fn ShownRain.new(id: Str, rain: Rain, clock: FarmClock, farmed: [FieldId]) -> ShownRain {
  ShownRain {
    id,
    ended_at: rain.ended_at,
    when: clock.describe(rain.ended_at),
    details: RainDetails(rain, clock),
    field_count: farmed.size,
    missed_count: farmed.count(field => not rain.fell_on(field)),
  }
}

pub fn find(db: State, id: Str) -> Rain {
  db.rains.get(id) else fail calls.not_found("That rain has been deleted.")
}

// Gives the latest first.
export query list(_: User, db: State, now: Now) -> List<ShownRain> {
  (clock, farmed) = (db.clock(now), db.farmed_fields().keys())
  newest_first = db.rains.all_by(it => it.ended_at).reversed().to_list()
  newest_first.map(((id, rain)) => ShownRain(id, rain, clock, farmed))
}

export query latest(_: User, db: State, now: Now) -> ShownRain? {
  claim succeeds and board_spec.is_latest_rain(db, result?.ended_at)

  (id, rain) = try db.rains.find(it => it.ended_at, try db.latest_rain_on_farm()?.value)
  ShownRain(id, rain, db.clock(now), db.farmed_fields().keys())
}

// ## Changing them
// Any change can open fields to crews, so each takes `agreed`, the fields that the manager was told
// it would open.

// Whether a new rain is the farm's latest, the latest only on some farmed fields, or neither.
pub type Recency = latest | latest_on_some | earlier

export mutation record(
  _: Staff,
  edit db: State,
  edit tx: Tx,
  known_rain: LatestOnFarm?,
  at: When,
  hours: Hours?,
  inches: Inches?,
  missed: List<FieldId> = [],
  agreed: List<FieldId> = [],
) -> Recency {
  claim if succeeds { board_spec.opens_only(old db, db, old tx.now, agreed) }
  claim if succeeds {
    any id, saved in db.rains.contents() {
      (old db).rains.row(id) is none
        and board_spec.is_time_of_rain(old db, old tx.now, at, saved.ended_at)
        and saved.hours == hours
        and board_spec.misses_just(saved, missed)
        and (result is :latest) == board_spec.is_latest_rain(db, saved.ended_at)
    }
  }

  rain = NewRain { known_rain, at, hours, inches, missed }.validated(db, tx.now)
  before = copy db
  db.rains.insert(tx.new_id(), rain)
  openings.check_are_agreed(before, db, tx.now, agreed)
  recency(db, rain.ended_at)
}

fn recency(db: State, ended_at: Moment) -> Recency {
  claim (result is :latest) == board_spec.is_latest_rain(db, ended_at)

  if db.latest_rain_on_farm()?.value == ended_at { return :latest }
  history = db.rain_history()
  is_any_latest = db.farmed_fields().any((id, _) => history.latest_on(id)?.value == ended_at)
  if is_any_latest { :latest_on_some } else { :earlier }
}

export mutation correct(
  _: Staff,
  edit db: State,
  edit tx: Tx,
  id: Text,
  change: Edit<RainDetails>,
  agreed: List<FieldId> = [],
) -> RainDetails {
  claim if succeeds { board_spec.opens_only(old db, db, old tx.now, agreed) }
  claim if succeeds {
    (old db).rains.row(id) is some(was)
      and db.rains.row(id) is some(rain)
      and change.over(RainDetails(was, (old db).clock(old tx.now))) returns typed
      and rain.hours == typed.hours
      and board_spec.misses_just(rain, typed.missed)
      and (if typed.at == (old db).clock(old tx.now).reading(was.ended_at) {
        rain.ended_at == was.ended_at
      } else {
        board_spec.is_time_of_rain(old db, old tx.now, :earlier(typed.at), rain.ended_at)
      })
  }

  rain = rain_entry.with_correction(db, tx.now, id, find(db, id), change)
  before = copy db
  db.rains.put(id, rain)
  openings.check_are_agreed(before, db, tx.now, agreed)
  RainDetails(rain, db.clock(tx.now))
}

export mutation delete(
  _: Staff,
  edit db: State,
  edit tx: Tx,
  id: Text,
  seen: Seen<RainDetails>,
  agreed: List<FieldId> = [],
) {
  claim if succeeds { board_spec.opens_only(old db, db, old tx.now, agreed) }

  saved = db.rains.get(id) else return
  seen.check_unchanged(RainDetails(saved, db.clock(tx.now)))
  before = copy db
  db.rains.remove(id)
  openings.check_are_agreed(before, db, tx.now, agreed)
}

// ## What to tell a manager before they agree

export query opened_by_recording(
  _: Staff,
  db: State,
  now: Now,
  known_rain: LatestOnFarm?,
  at: When,
  hours: Hours?,
  missed: List<FieldId>,
) -> List<Opening> {
  rain = NewRain { known_rain, at, hours, inches: none, missed }.validated(db, now)
  var after = copy db

  // allow(lost-edit): this only tries the rain out.
  after.rains.insert("new", rain)
  openings.between(db, after, now)
}

export query opened_by(
  _: Staff,
  db: State,
  now: Now,
  id: Text,
  change: Edit<RainDetails>,
) -> List<Opening> {
  rain = rain_entry.with_correction(db, now, id, find(db, id), change)
  var after = copy db

  // allow(lost-edit): this only tries the correction out.
  after.rains.put(id, rain)
  openings.between(db, after, now)
}

export query opened_by_deleting(_: Staff, db: State, now: Now, id: Text) -> List<Opening> {
  var after = copy db

  // allow(lost-edit): this only tries the deletion out.
  after.rains.remove(id)
  openings.between(db, after, now)
}
