// The farm's list of fields.
import calls { Edit }
import fields
import server/backend { Staff, User }
import ./state { Acres, Crop, Field, FieldId, Name, Note, State, name_key }

pub data FieldDetails {
  name: Name,
  acres: Acres,
  crop: Crop = :corn,
  note: Note = "",
  area: Name? = none,
}

pub data ListedField { key id: FieldId, details: FieldDetails, is_retired: Bool }

pub ListedField is fields.Fields

pub fn FieldDetails.new(field: Field) -> FieldDetails {
  FieldDetails {
    name: field.name,
    acres: field.acres,
    crop: field.crop,
    note: field.note,
    area: field.area,
  }
}

pub fn ListedField.new(id: FieldId, field: Field) -> ListedField {
  ListedField { id, details: FieldDetails(field), is_retired: field.is_retired }
}

pub fn find(db: State, id: FieldId) -> Field {
  db.fields.get(id) else fail calls.not_found("There's no such field.")
}

pub fn find_farmed(db: State, id: FieldId) -> Field {
  field = find(db, id)
  if field.is_retired { fail calls.invalid("{field.name} has been retired.") }
  field
}

export query get(_: User, db: State, id: FieldId) -> ListedField { ListedField(id, find(db, id)) }

export query list(_: User, db: State) -> List<ListedField> {
  db.fields.all().to_list().map(((id, field)) => ListedField(id, field))
}

pub data AreaField { key id: FieldId, name: Text }

// The fields that have no area are listed together, with no name.
pub data Area { key name_key: Text, name: Text?, fields: List<AreaField> }

// Gives the farmed fields, for a manager to tick. An area is spelled as its oldest field has it.
export query by_area(_: Staff, db: State) -> List<Area> {
  var areas = Map<Text, Area>()
  for id, field in db.farmed_fields() {
    key = name_key(field.area else "")
    name: Text? = if key.is_empty() { none } else { field.area.map(it => Text(it)) }
    areas.get_or_insert(key, Area { name_key: key, name, fields: [] }).fields
      .push(AreaField { id, name: field.name })
  }

  areas.values()
}

export mutation add(_: Staff, edit db: State, details: FieldDetails) -> FieldId {
  id = db.next_field_id()
  check_name_is_free(db, id, details.name)
  FieldDetails { name, acres, crop, note, area } = details
  db.fields.insert(id, Field { name, acres, crop, note, area })
  id
}

export mutation update(
  _: Staff,
  edit db: State,
  id: FieldId,
  change: Edit<FieldDetails>,
) -> FieldDetails {
  saved = find(db, id)
  details = change.over(FieldDetails(saved))

  // A farm may already have two names that match, and each field can keep its own.
  if details.name != saved.name { check_name_is_free(db, id, details.name) }
  FieldDetails { name, acres, crop, note, area } = details
  db.fields.put(id, Field { ..saved, name, acres, crop, note, area })
  details
}

// A retired field leaves the board, and keeps its history in case it's farmed again.
export mutation set_retired(_: Staff, edit db: State, id: FieldId, is_retired: Bool) {
  saved = find(db, id)
  trips_out = db.trips.all_by(it => it.crew_out).values()
  if is_retired and trips_out.first_where(trip => trip.field_id == id) is some(trip) {
    fail calls.invalid("{trip.crew_name} is at {saved.name}. End that trip first.")
  }

  db.fields.put(id, Field { ..saved, is_retired })
}

fn check_name_is_free(db: State, id: FieldId, name: Str) {
  matching = db.fields.all_with_key(it => it.name, name_key(name)).to_list()
  (_, other) = matching.first_where(((other_id, _)) => other_id != id) else return
  kind = if other.is_retired { "retired field" } else { "field" }
  fail calls.invalid("There's already a {kind} called {other.name}.", field: "name")
}
