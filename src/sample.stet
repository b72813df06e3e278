// A made-up farm. The board has nothing to infer until its third rain, so this lets a manager see
// what it will do.
import calls
import server/backend { Staff, Tx, User }
import ./checks { Condition }
import ./state { Acres, Crop, Field, FieldId, Inches, Name, Note, Rain, Report, State }

// `days` is how long the field takes to dry after a light rain.
table SampleField | title: Name     | area: Name | acres: Acres | crop: Crop | days: Int | note: Note {
  sandhill        | "Sandhill"      | "Hills"    | 120          | :corn      | 1         | "Sandy loam on the ridge"
  gravel_pit      | "Gravel Pit"    | "Town"     | 78           | :soybeans  | 1         | ""
  windmill        | "Windmill"      | "Hills"    | 155          | :corn      | 2         | "Pattern tiled"
  home            | "Home Quarter"  | "Hills"    | 160          | :corn      | 2         | ""
  church          | "Church Corner" | "Hills"    | 80           | :soybeans  | 2         | ""
  elevator        | "Elevator East" | "Hills"    | 240          | :soybeans  | 2         | "Check at the north gate"
  schoolhouse     | "Schoolhouse"   | "Flats"    | 152          | :corn      | 3         | ""
  nelson          | "Nelson North"  | "Flats"    | 310          | :soybeans  | 3         | ""
  railroad        | "Railroad"      | "Town"     | 136          | :corn      | 3         | ""
  long_rows       | "Long Rows"     | "Flats"    | 320          | :corn      | 4         | "Silty clay loam"
  timber          | "Timber Edge"   | "River"    | 64           | :soybeans  | 4         | "Shaded until noon"
  county_line     | "County Line"   | "Flats"    | 228          | :corn      | 4         | ""
  miller          | "Miller Place"  | "Flats"    | 195          | :soybeans  | 4         | ""
  creek           | "Creek Forty"   | "River"    | 40           | :soybeans  | 5         | ""
  pothole         | "Pothole"       | "River"    | 148          | :corn      | 5         | "Old clay tile"
  river           | "River Bottom"  | "River"    | 275          | :corn      | 6         | ""
  slough          | "Slough"        | "River"    | 92           | :soybeans  | 6         | "No tile"
}

// days ago
const earlier_rains: List<(Int, Inches)> = [(47, 1.2), (36, 0.65), (25, 2.1), (13, 0.9)]

export query is_loaded(_: User, db: State) -> Bool { db.is_sample }
export query may_load(_: Staff, db: State) -> Bool { db.is_blank() }

export mutation load(_: Staff, edit db: State, edit tx: Tx) {
  if not db.is_blank() {
    fail calls.invalid("The sample can only be loaded into an empty farm.")
  }

  db.is_sample = true
  for it in SampleField.all {
    db.fields.put(id_of(db, it), Field {
      name: it.title,
      acres: it.acres,
      crop: it.crop,
      note: it.note,
      area: it.area,
    })
  }

  rented = Field { name: "New Lease", acres: 110, crop: :soybeans, note: "First season" }
  db.fields.put(db.next_field_id(), rented)
  for name in ["Planter 1", "Planter 2", "Sprayer"] {
    db.crews.put(tx.new_id(), Name.of(name) else panic("that's short enough"))
  }

  midnight = db.clock(tx.now).start_of_today()
  for number, (days_ago, inches) in earlier_rains {
    rain_day = midnight - 24h * days_ago
    add_rain(edit db, edit tx, rain_day + 17h, inches)
    scout_after_rain(edit db, edit tx, rain_day, number)
  }

  in_town = SampleField.all.filter(it => it.area == "Town").map(it => id_of(db, it))
  add_rain(edit db, edit tx, midnight - 53h, 1.35, missed: in_town)
  add_report(edit db, edit tx, :windmill, :fit, midnight - 8h)
  add_report(edit db, edit tx, :slough, :wet, midnight - 7h)
  add_report(edit db, edit tx, :pothole, :wet, max(midnight, tx.now - 40m))
}

fn id_of(db: State, field: SampleField) -> FieldId { db.erased_field_count + Int(field) + 1 }

// Scouts check the fields that are close to drying, and miss some, as real ones would.
fn scout_after_rain(edit db: State, edit tx: Tx, rain_day: Moment, rain_number: Int) {
  for day in 1..=6 {
    for field in SampleField.all {
      number = Int(field) + 1
      is_missed = (number + day + rain_number * 3) % 7 == 0
      if is_missed or (field.days - day).abs() > 3 or day > field.days + 2 { continue }

      // One field was slow after one rain, so that the sample has a reversal in it.
      days = if field is :home and rain_number == 2 { 4 } else { field.days }
      at = rain_day + 24h * day + 8h + 12m * number
      add_report(edit db, edit tx, field, if day >= days { :fit } else { :wet }, at)
    }
  }
}

// No sample time is in the future, and `min` lets the prover see that.
fn add_rain(edit db: State, edit tx: Tx, at: Moment, inches: Inches, missed: [FieldId] = []) {
  db.rains.put(tx.new_id(), Rain { ended_at: min(at, tx.now), inches, missed: Set.of(missed) })
}

fn add_report(edit db: State, edit tx: Tx, field: SampleField, condition: Condition, at: Moment) {
  checked_at = min(at, tx.now)
  db.reports.insert(tx.new_id(), Report {
    field_id: id_of(db, field),
    condition,
    checked_at,
    entered_at: checked_at,
    scout_id: tx.user_id,
  })
}

export mutation clear(_: Staff, edit db: State) {
  if not db.is_sample { fail calls.invalid("The sample has already been cleared.") }
  db.is_sample = false
  db.erased_field_count += db.fields.size()
  db.fields.clear()
  db.rains.clear()
  db.reports.clear()
  db.errands.clear()
  db.crews.clear()
  db.trips.clear()
}
