// Works out which fields a change to the rains would open to crews.
import calls
import ../share/rainfall { opens_fields_code }
import ./board_spec
import ./readiness { Status }
import ./state { FieldId, State }
import ./survey

// A field that would be opened, and the status that it would have.
pub data Opening { field_id: FieldId, name: Text, status: Status }

pub fn between(before: State, after: State, now: Moment) -> List<Opening> {
  claim every field: FieldId {
    board_spec.opens(before, after, now, field) == (any it in result { it.field_id == field })
  }

  claim every it in result {
    after.fields.row(it.field_id)?.name == it.name
      and it.status == board_spec.status(after, now, it.field_id)
  }

  // One board at a time, so that a farm whose board fits in a request's memory can record a rain.
  was_open = open_among(before, now, after.farmed_fields().keys())
  would_be = survey.readiness(after, now)
  prove every field: FieldId {
    if board_spec.may_send_crew(after, now, field) { board_spec.is_farmed(after, field) }
  } by {
    if board_spec.may_send_crew(after, now, field) {
      board_spec.no_crew_in_the_mud(after, now, field)
    }
  }

  after.farmed_fields()
    .keys()
    .filter(id => would_be.status(id).is_workable() and not was_open.has(id))
    .map(id => Opening { field_id: id, name: after.field_name(id), status: would_be.status(id) })
}

fn open_among(db: State, now: Moment, ids: [FieldId]) -> Set<FieldId> {
  claim every id: FieldId {
    result.has(id) == (ids.has(id) and board_spec.may_send_crew(db, now, id))
  }

  board = survey.readiness(db, now)
  Set.of(ids.filter(id => board.status(id).is_workable()))
}

// Refuses a change that opens any field that isn't in `agreed`.
pub fn check_are_agreed(before: State, after: State, now: Moment, agreed: [FieldId]) {
  claim succeeds == board_spec.opens_only(before, after, now, agreed)

  if between(before, after, now).any(it => not agreed.has(it.field_id)) {
    fail calls.invalid("Nothing was saved, since that would open fields to crews.")
      .with_code(opens_fields_code)
  }
}
