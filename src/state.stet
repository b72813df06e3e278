// What the server saves. Rows are held in memory, and each change is synced to a log on disk before
// the reply is sent. rules.stet has what every change has to keep.
part rules

import tzdata
import unicode
import server/members
import server/saved_state
import server/store
import ../share/rainfall { assumed_hours }
import ./board_spec
import ./checks { Condition }
import ./farm_clock { FarmClock }
import ./rain_history { LatestOnFarm, LatestOnField, RainHistory }
import ./roles { Role }
import ./survey

// A form shows the message that follows each `where`.
pub type UserName = Text
  where not it.is_blank() and it.char_count() <= 100, "Enter a name of up to 100 characters."

pub type Name = Text
  where not it.is_blank() and it.char_count() <= 40, "Enter a name of up to 40 characters."

// Two fields' names match if they have the same key, as do two crews' or two areas'. Any run of
// white space counts as one space, since that's how a page shows it.
pub fn name_key(name: Str) -> Text { unicode.words(unicode.name_key(name)).join(" ") }

pub type Note = Text where it.char_count() <= 300, "Keep the note to 300 characters."

// ## Fields

// Fields are numbered from 1. A number is never used twice, since an old screen may still send it.
pub type FieldId = Int
pub type Acres = Int where 1 <= it <= 100_000, "Enter whole acres, from 1 to 100,000."
pub type Crop = corn | soybeans | other

// An area is only a quick way to tick several fields. Nothing on the board goes by it.
pub data Field {
  name: Name,
  acres: Acres,
  crop: Crop,
  note: Note,
  is_retired: Bool = false,
  area: Name? = none,
}

pub data FieldIndexes { name: store.Index<Text> }

pub FieldIndexes is store.Indexes<FieldId, Field> {
  // This isn't unique, or a farm that was saved with two matching names wouldn't open.
  fn add_keys(edit self, _id: FieldId, field: Field) { @name.add(name_key(field.name)) }
}

// ## Rains

pub type Hours = Int where 1 <= it <= 240, "Enter whole hours, from 1 to 240."
pub type Inches = Decimal(2) where 0.01 <= it <= 50.0, "Enter inches, from 0.01 to 50."

// `hours` is how long it fell, if anyone knows. It lists the fields that it missed, so that it
// counts as having fallen on any that nobody was asked about.
pub data Rain {
  ended_at: Moment,
  hours: Hours? = none,
  inches: Inches? = none,
  missed: Set<FieldId> = Set(),
}

pub fn Rain.fell_on(self, field: FieldId) -> Bool { not @missed.has(field) }

pub fn Rain.began_at(self) -> Moment { @ended_at - 1h * (@hours else assumed_hours) }

pub data RainIndexes { ended_at: store.Index<Moment> }

pub RainIndexes is store.Indexes<Text, Rain> {
  fn add_keys(edit self, _id: Text, rain: Rain) { @ended_at.add_unique(rain.ended_at) }
}

// ## Reports

// The board goes by `checked_at` alone. `entered_at` is only kept to be shown. A report with a
// `trip_id` stands for a crew's work, and its scout is the manager who pressed Finished.
pub data Report {
  field_id: FieldId,
  condition: Condition,
  checked_at: Moment,
  entered_at: Moment,
  scout_id: Text,
  note: Note = "",
  withdrawn_by: Text? = none,
  trip_id: Text? = none,
}

pub data ReportIndexes {
  field: store.Index<FieldId>,
  trip: store.Index<Text>,
  wet_at: store.Index<Moment>,  // unless it's withdrawn
}

pub ReportIndexes is store.Indexes<Text, Report> {
  fn add_keys(edit self, _id: Text, report: Report) {
    @field.add(report.field_id)
    if report.trip_id is some(id) { @trip.add(id) }
    if report.condition is :wet and report.withdrawn_by is none { @wet_at.add(report.checked_at) }
  }
}

// A scout's offer to go and check a field. `crew_checks` has the report ids of the checks that
// trips have given there since. It's over while any of those isn't spoiled.
pub data Errand { scout_id: Text, began_at: Moment, crew_checks: List<Text> = [] }

// ## Crews' trips

pub type Job = plant | spray | fertilize | till | harvest | other
pub type Outcome = finished | called_back

pub data Ending { at: Moment, outcome: Outcome }

// A trip has its crew's name, so that it still makes sense once the crew has been removed.
pub data Trip {
  crew_id: Text,
  crew_name: Name,
  field_id: FieldId,
  job: Job,
  sent_at: Moment,
  manager_id: Text,
  was_inferred: Bool,
  ending: Ending? = none,
}

pub data TripIndexes { crew_out: store.Index<Text> }

pub TripIndexes is store.Indexes<Text, Trip> {
  // The store refuses a second row with this key, so a crew is never in two fields at once.
  fn add_keys(edit self, _id: Text, trip: Trip) {
    if trip.ending is none { @crew_out.add_unique(trip.crew_id) }
  }
}

// ## The whole farm

// Everyone who is signed in may see all of these rows.
pub type State {
  // By user id. These are shown to others, and email addresses aren't.
  pub names: store.Table<Text, UserName> = store.Table(),
  pub fields: store.Table<FieldId, Field, store.InMemory, FieldIndexes> = store.Table(),
  pub rains: store.Table<Text, Rain, store.InMemory, RainIndexes> = store.Table(),
  pub reports: store.Table<Text, Report, store.InMemory, ReportIndexes> = store.Table(),
  pub errands: store.Table<FieldId, Errand> = store.Table(),
  pub crews: store.Table<Text, Name> = store.Table(),
  pub trips: store.Table<Text, Trip, store.InMemory, TripIndexes> = store.Table(),
  pub zone: Text = "America/Chicago",
  pub is_sample: Bool = false,
  pub erased_field_count: Int = 0,  // by clearing the sample
}

pub State is store.Tables

pub fn State.clock(self, now: Moment) -> FarmClock { FarmClock(@zone, now) }

// The sample's route and its rule both ask this, and a farm that became the sample could be erased.
pub fn State.is_blank(self) -> Bool {
  claim result
    == (@fields.entries().is_empty()
      and @rains.entries().is_empty()
      and @reports.entries().is_empty()
      and @crews.entries().is_empty())

  @fields.size() == 0 and @rains.size() == 0 and @reports.size() == 0 and @crews.size() == 0
}

pub fn State.next_field_id(self) -> FieldId { @erased_field_count + @fields.size() + 1 }

pub fn State.farmed_fields(self) -> Map<FieldId, Field> {
  claim every id: FieldId { result.has(id) == board_spec.is_farmed(self, id) }

  @fields.all().to_map().filter((_, field) => not field.is_retired)
}

pub fn State.field_name(self, id: FieldId) -> Text {
  @fields.get(id)?.name else panic("an invariant keeps the fields that rows refer to")
}

pub fn State.rain_history(self) -> RainHistory {
  claim survey.is_history_of(self, result)

  RainHistory(@rains.all().values())
}

// This is the last to end, wherever it fell and whichever was entered last.
pub fn State.latest_rain_on_farm(self) -> LatestOnFarm? {
  claim board_spec.is_latest_rain(self, result?.value)

  LatestOnFarm(try @rains.all().values().map(rain => rain.ended_at).max())
}

pub fn State.latest_rain_on(self, field: FieldId) -> LatestOnField? {
  claim if result?.value is some(ended_at) {
    any _, rain in @rains.contents() {
      rain.ended_at == ended_at and board_spec.fell_on(rain, field)
    }
  }

  claim every _, rain in @rains.contents() {
    if board_spec.fell_on(rain, field) {
      result?.value is some(ended_at) and rain.ended_at <= ended_at
    }
  }

  @rain_history().latest_on(field)
}

pub const database = saved_state.Database<State>.new()

// Users sign in with an email address that they've shown is theirs. Their session is in a cookie.
pub const store_options: saved_state.Options = saved_state.Options {
  members: members.Options {
    token_transport: :cookie,
    names: :confirmed_emails,
    // This lets an admin who leaves be removed by another.
    top_role: Role.admin.rank(),
  },
}
