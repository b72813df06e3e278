// What scouts found after one rain, day by day. These are the reports that the board learns from.
import fields
import time
import server/backend { Now, User }
import ./checks { Check, Condition }
import ./drying_days
import ./rains { ShownRain }
import ./state { FieldId, State }
import ./survey

// A field's findings on one day, in order, with repeats left out.
pub data LogCell { found: List<Condition> }

// `cells` has an item for each of the log's days.
pub data LogRow { key id: FieldId, name: Text, cells: List<LogCell> }

pub LogRow is fields.Fields

pub data RainLog { rain: ShownRain, missed: List<Text>, days: List<time.Date>, rows: List<LogRow> }

// The fields are in the order in which they were first found fit.
export query get(_: User, db: State, now: Now, id: Text) -> RainLog {
  (rain, all_rains) = (rains.find(db, id), db.rains.all().values())
  var after = survey.checks(db, now)
    .filter(check => drying_days.rain_before(all_rains, check.field, check.at) == rain.ended_at)
  after.sort_by(check => (check.at, check.condition is :wet))

  days = Set.of(after.map(check => check.day)).keys()
  fit_first = after.sorted_by(check => check.condition is :wet)
  rows = Set.of(fit_first.map(check => check.field)).keys().map(field => {
    own = after.filter(check => check.field == field)
    cells = days.map(day => LogCell(own.filter(check => check.day == day)))
    LogRow { id: field, name: db.field_name(field), cells }
  })

  farmed = db.farmed_fields().keys()
  missed = rain.missed.keys()
    .map(field => Text("{db.field_name(field)}{if farmed.has(field) { "" } else { " (retired)" }}"))
  RainLog { rain: ShownRain(id, rain, db.clock(now), farmed), missed, days, rows }
}

fn LogCell.new(in_order: [Check]) -> LogCell {
  var found = List<Condition>()
  for check in in_order {
    if found.last() != check.condition { found.push(check.condition) }
  }

  LogCell { found }
}
