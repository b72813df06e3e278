// Runs generated actions on the server and on plain lists, and compares their boards after each.
// This covers what the proofs stop at: the calls' JSON, real time zones and a restart.
import calls { CallError, Edit, Seen }
import random
import tasks
import zone { LocalTime }
import server/scenarios { TestClient, kill, start, wait }
import ./board
import ./checks { Condition }
import ./crews { Destination }
import ./farm_clock { When }
import ./farm_fields
import ./farm_zone
import ./openings { Opening }
import ./order
import ./rain_entry { RainDetails }
import ./rain_history { LatestOnFarm }
import ./rains { Recency }
import ./readiness { Status }
import ./reports
import ./state { Field, Hours, Outcome }
import ./testing/actions { add_field, end_trip, knows_every_rain, report }
import ./testing/plain_checks { FewHours }
import ./testing/scenes { play }
import ./testing/times { utc }
import ./testing/users { invited }

with scenarios

type FewFields = Int where 1 <= it <= 4

// Quarter days from Feb 24. A scene starts between slots 21 and 22.
type Slot = Int where 0 <= it <= 22

// Which of the model's rains or reports, counting back from the one that was entered last.
type Nth = Int where 0 <= it <= 7

const four_fields = [1, 2, 3, 4]

fn moment_of(slot: Slot) -> Moment { utc("2027-02-24T00:00") + 6h * slot }

// ## The model

data ModelRain { id: Text, at: Moment, hours: Hours?, missed: List<FieldId> }

// A finished trip's report has when its crew was sent.
data ModelReport {
  id: Text,
  field: FieldId,
  condition: Condition,
  at: Moment,
  sent_at: Moment? = none,
}

data ModelTrip { id: Text, field: FieldId, sent_at: Moment, is_out: Bool = true }

// Neither zone changes its clocks before March 14, which no scene reaches.
table ModelZone | id: Str           | offset: Int {
  chicago       | "America/Chicago" | -6
  tokyo         | "Asia/Tokyo"      | 9
}

data Model {
  rains: List<ModelRain> = [],
  reports: List<ModelReport> = [],
  retired: List<FieldId> = [],
  zone: ModelZone = :chicago,
  trip: ModelTrip? = none,  // the one crew's latest
}

fn Model.reading(self, moment: Moment) -> LocalTime {
  shifted = moment + 1h * @zone.offset
  LocalTime { date: time.date(shifted), time: time.time_of_day(shifted) }
}

fn Model.day(self, moment: Moment) -> time.Date { @reading(moment).date }

fn Model.reports_of(self, field: FieldId) -> List<ModelReport> {
  own = @reports.filter(it => it.field == field and not @retired.has(field))
  wet_times =
    @rains_on(field).map(rain => rain.at) + own.filter(it => it.condition is :wet).map(it => it.at)
  own.filter(
    it => not (it.sent_at is some(sent_at) and wet_times.any(at => sent_at <= at <= it.at))
  )
}

fn Model.rains_on(self, field: FieldId) -> List<ModelRain> {
  @rains.filter(rain => not rain.missed.has(field))
}

fn last_of(reports: [ModelReport]) -> ModelReport? {
  reports.max_by(it => (it.at, it.condition is :wet))
}

fn Model.last_report(self, field: FieldId) -> ModelReport? {
  last_of(@reports_of(field).filter(it => @rains_on(field).all(rain => rain.at < it.at)))
}

// A field's reports from the end of this rain until the next began to fall on it.
fn Model.spell_of(self, field: FieldId, rain: Moment) -> List<ModelReport> {
  own = @rains_on(field)
  if not own.any(it => it.at == rain) { return [] }
  until = own.filter(it => it.at > rain).map(it => it.at - 1h * (it.hours else 12)).min()
  @reports_of(field).filter(it => rain < it.at < (until else it.at + 1s))
}

fn Model.has_led(self, first: FieldId, second: FieldId, rain: Moment) -> Bool {
  spell = @spell_of(first, rain) + @spell_of(second, rain)
  spell.any(one => {
    day = spell.filter(it => @day(it.at) == @day(one.at))
    (firsts, seconds) = (day.filter(it => it.field == first), day.filter(it => it.field == second))
    fit_from = firsts
        .filter(it => firsts.all(other => other.condition is :fit or other.at < it.at))
        .map(it => it.at)
        .min()
      else return false
    wet_until = seconds.filter(it => it.condition is :wet).map(it => it.at).max() else return false
    last_of(seconds)?.condition is some(:wet) or fit_from <= wet_until
  })
}

fn Model.dries_before(self, first: FieldId, second: FieldId) -> Bool {
  earlier_rains =
    @rains.filter(rain => (@rains_on(first) + @rains_on(second)).any(it => it.at > rain.at))
  earlier_rains.count(rain => @has_led(first, second, rain.at)) >= 2
    and not @rains.any(rain => @has_led(second, first, rain.at))
}

fn Model.passes_signs(self, faster: FieldId, slower: FieldId) -> Bool {
  latest = @rains_on(faster).max_by(rain => rain.at) else return false
  @rains_on(slower).has(latest) and @dries_before(faster, slower)
}

fn Model.status(self, field: FieldId, now: Moment) -> Status {
  if @last_report(field) is some(own) {
    return if own.condition is :fit { :fit } else { :wet }
  }

  others = four_fields.filter_map(other => @last_report(other))
  seems_fit = others.any(it => it.condition is :fit and @passes_signs(field, it.field))
  seems_wet = others.any(it => {
    it.condition is :wet and @day(it.at) == @day(now) and @passes_signs(it.field, field)
  })

  if seems_fit == seems_wet { :unknown } else if seems_fit { :probably_fit } else { :probably_wet }
}

fn Model.farmed(self) -> List<FieldId> { four_fields.filter(field => not @retired.has(field)) }

fn Model.is_workable(self, field: FieldId) -> Bool {
  not @retired.has(field) and @status(field, Clock.now()) is :fit | :probably_fit
}

fn Model.open_fields(self, now: Moment) -> List<FieldId> {
  @farmed().filter(field => match @last_report(field) {
    some(last) => last.condition is :wet and @day(last.at) != @day(now)
    none => @status(field, now) is :unknown
  })
}

// How many fields a visit settles, whatever it finds.
fn Model.sure_count(self, field: FieldId, now: Moment) -> Int {
  counts = [Condition.fit, :wet].map(condition => {
    visit = ModelReport { id: "", field, condition, at: now }
    still_open = Model { ..self, reports: @reports + [visit] }.open_fields(now)
    @open_fields(now).count(other => not still_open.has(other))
  })

  min(counts[0], counts[1])
}

// ## The actions
// With no slot, it happened just now.

type Action =
  | report(FewFields, Condition, Slot?)
  | withdraw(Nth)
  | rain(Slot?, FewHours?)
  | shower(Slot?, FewHours?, Missed)
  | set_missed(Nth, Missed)
  | move_rain(Nth, Slot)
  | set_hours(Nth, FewHours?)
  | delete_rain(Nth)
  | retire_or_bring_back(FewFields)
  | set_zone(ModelZone)
  | send_crew(FewFields)
  | end_trip(Outcome)
  | half_a_day
  | restart

type Missed = List<FewFields> where it.size <= 4
type Actions = List<Action> where it.size <= 16

fn Model.when(self, slot: Slot?) -> When {
  if slot is some(it) { :earlier(@reading(moment_of(it))) } else { :just_now(Clock.now()) }
}

fn Model.report(edit self, scout: TestClient, field: FieldId, condition: Condition, slot: Slot?) {
  at = slot.map(moment_of) else Clock.now()
  call = Server.reports.add(field, knows_every_rain(scout), condition, @when(slot))
  if at > Clock.now() or @retired.has(field) {
    expect scout.send(call) fails e and e.kind is :invalid
    return
  }

  expect (scout.send(call) is :since_rain) == @rains_on(field).all(rain => rain.at < at)
  @reports.push(ModelReport { id: newest_report(scout, field), field, condition, at })
}

fn newest_report(person: TestClient, field: FieldId) -> Text {
  person.send(Server.reports.history(field)).map(it => it.id).max() else panic("none saved")
}

fn Model.is_fair_time(self, at: Moment, rain_id: Str = "") -> Bool {
  at <= Clock.now() and not @rains.any(rain => rain.at == at and rain.id != rain_id)
}

fn Model.is_none_ticked(self, missed: [FieldId]) -> Bool {
  not missed.is_empty() and @farmed().all(field => missed.has(field))
}

fn in_order(missed: Missed) -> List<FieldId> {
  four_fields.filter(field => missed.any(it => it == field))
}

fn Model.closed_fields(self) -> List<FieldId> {
  four_fields.filter(field => not @is_workable(field))
}

// The model has made a change, before which these fields were `closed`. The server has to name just
// those that it opens, and to refuse it until they're all agreed to.
fn Model.expect_asks_first(
  self,
  closed: [FieldId],
  named: [Opening],
  save: fn(List<FieldId>) fails CallError,
) {
  opened = closed.filter(field => @is_workable(field))
  expect named.map(it => (it.field_id, it.name, it.status))
    == opened.map(field => (field, Text("Field {field}"), @status(field, Clock.now())))
  for unnamed in opened {
    expect save(four_fields.filter(field => field != unnamed)) fails e and e.code == "opens_fields"
  }

  save(opened)
}

fn Model.rain(
  edit self,
  manager: TestClient,
  slot: Slot?,
  hours: Hours? = none,
  missed: [FieldId] = [],
) {
  (at, when) = (slot.map(moment_of) else Clock.now(), @when(slot))
  known_rain = LatestOnFarm(Clock.now())
  if not @is_fair_time(at) or @is_none_ticked(missed) {
    expect manager.send(
      Server.rains.record(known_rain, when, hours, none, missed, four_fields)
    ) fails e and e.kind is :invalid
    return
  }

  restarted =
    @farmed().filter(field => not missed.has(field) and @rains_on(field).all(rain => rain.at < at))
  recency = if @rains.all(rain => rain.at < at) {
    Recency.latest
  } else if restarted.is_empty() {
    :earlier
  } else {
    :latest_on_some
  }

  closed = @closed_fields()
  @rains.push(ModelRain { id: "", at, hours, missed })
  named = manager.send(Server.rains.opened_by_recording(known_rain, when, hours, missed))
  @expect_asks_first(closed, named, agreed => {
    answer = manager.send(Server.rains.record(known_rain, when, hours, none, missed, agreed))
    expect answer == recency
  })

  @rains[@rains.size - 1].id =
    manager.send(Server.rains.list()).map(it => it.id).max() else panic("none saved")
}

fn details_of(manager: TestClient, rain: ModelRain) -> RainDetails {
  listed = manager.send(Server.rains.list())
  copy (listed.first_where(it => it.id == rain.id) else panic("not listed")).details
}

fn Model.correct_rain(
  edit self,
  manager: TestClient,
  nth: Nth,
  correct: fn(ModelRain) -> ModelRain,
) {
  if nth >= @rains.size { return }
  position = @rains.size - 1 - nth
  seen = details_of(manager, @rains[position])
  ModelRain { id, at, hours, missed } = correct(@rains[position])
  typed_at = @reading(at.round_down(1m))
  change = Edit.of(seen, RainDetails { ..seen, at: typed_at, hours, missed })
  if not @is_fair_time(at, id) or (missed != @rains[position].missed and @is_none_ticked(missed)) {
    expect manager.send(Server.rains.correct(id, change, four_fields)) fails e
      and e.kind is :invalid
    return
  }

  closed = @closed_fields()
  @rains[position] = ModelRain { id, at, hours, missed }
  @expect_asks_first(closed, manager.send(Server.rains.opened_by(id, change)), agreed => {
    _ = manager.send(Server.rains.correct(id, change, agreed))
  })
}

fn Model.delete_rain(edit self, manager: TestClient, position: Int) {
  closed = @closed_fields()
  rain = @rains.remove(position)
  @expect_asks_first(closed, manager.send(Server.rains.opened_by_deleting(rain.id)), agreed => {
    manager.send(Server.rains.delete(rain.id, Seen.of(details_of(manager, rain)), agreed))
  })
}

fn Model.end_trip(edit self, manager: TestClient, outcome: Outcome) {
  ModelTrip { id, field, sent_at, is_out } = copy @trip else return
  (call, at) = (Server.crews.end_trip(id, outcome, Clock.now()), Clock.now())
  if not is_out {
    expect manager.send(call) fails e and e.kind is :invalid
    return
  }

  spoiler = manager.send(call)
  @trip = ModelTrip { id, field, sent_at, is_out: false }
  if outcome is :called_back { return }
  check = ModelReport { id: newest_report(manager, field), field, condition: :fit, at, sent_at }
  @reports.push(check)
  expect (spoiler is none) == @reports_of(field).has(check)
}

fn Model.send_crew(edit self, manager: TestClient, field_id: FieldId) {
  @end_trip(manager, :called_back)
  (status, crews) = (@status(field_id, Clock.now()), manager.send(Server.crews.list()))
  call = Server.crews.send(Seen.of(Destination { field_id, status }), crews[0].id, :plant)
  if status is not :fit | :probably_fit {
    expect manager.send(call) fails e and e.kind is :invalid
    return
  }

  manager.send(call)
  id = copy manager.send(Server.crews.recent_trips())[0].id
  @trip = ModelTrip { id, field: field_id, sent_at: Clock.now() }
}

fn Model.act(edit self, manager: TestClient, action: Action) {
  match action {
    :report(field, condition, slot) => @report(manager, field, condition, slot)
    :withdraw(nth) => if nth < @reports.size {
      manager.send(Server.reports.withdraw(@reports.remove(@reports.size - 1 - nth).id))
    }
    :rain(slot, hours) => @rain(manager, slot, hours.map(it => Hours(it)))
    :shower(slot, hours, missed) =>
      @rain(manager, slot, hours.map(it => Hours(it)), in_order(missed))
    :set_missed(nth, missed) =>
      @correct_rain(manager, nth, rain => ModelRain { ..rain, missed: in_order(missed) })
    :move_rain(nth, slot) =>
      @correct_rain(manager, nth, rain => ModelRain { ..rain, at: moment_of(slot) })
    :set_hours(nth, hours) =>
      @correct_rain(manager, nth, rain => ModelRain { ..rain, hours: hours.map(it => Hours(it)) })
    :delete_rain(nth) => if nth < @rains.size { @delete_rain(manager, @rains.size - 1 - nth) }
    :retire_or_bring_back(field) => {
      if @trip?.field == field { @end_trip(manager, :called_back) }
      manager.send(Server.farm_fields.set_retired(field, not @retired.has(field)))
      if @retired.find(field) is some(at) { _ = @retired.remove(at) } else { @retired.push(field) }
    }
    :set_zone(new_zone) => {
      manager.send(Server.farm_zone.set(Seen.of(Text(@zone.id)), new_zone.id))
      @zone = new_zone
    }
    :send_crew(field) => @send_crew(manager, field)
    :end_trip(outcome) => @end_trip(manager, outcome)
    :half_a_day => wait(12h)
    :restart => {
      kill()
      start([])
    }
  }
}

// ## The tests

// The fields dried in the order of their numbers after two rains, and a third has stopped since.
fn taught_model(manager: TestClient) -> Model {
  var model = Model {}
  for field in four_fields { _ = add_field(manager, "Field {field}") }
  manager.send(Server.crews.add("Planter"))
  for rain in [0, 8, 16] { model.rain(manager, rain) }
  for rain in [0, 8] {
    for field in four_fields {
      if field > 1 { model.report(manager, field, :wet, rain + field - 1) }
      if field < 4 { model.report(manager, field, :fit, rain + field) }
    }
  }

  model
}

fn expect_same_boards(actions: [Action]) {
  play(() => {
    (meg, _) = invited("meg", :manager)
    var model = taught_model(meg)
    for action in actions {
      model.act(meg, action)
      wait(1s)
      (board, now) = (meg.send(Server.board.today()), Clock.now())
      expect board.cards.map(card => (card.id, card.status))
        == model.farmed().map(field => (field, model.status(field, now)))

      for it in meg.send(Server.order.standings()) {
        expect it.later_count == model.farmed().count(other => model.dries_before(it.id, other))
      }

      best = model.farmed().map(field => model.sure_count(field, now)).max() else 0
      expect (board.suggestions.first()?.sure_count else 0) == best
      expect board.suggestions.all(it => it.sure_count == model.sure_count(it.field_id, now))
    }
  })
}

// Starting with a check since the rain gives the other actions some inferences to disturb.
test "the board agrees with plain lists of reports and rains" (
  field: FewFields,
  condition: Condition,
  actions: Actions,
) {
  set_time_limit(5m)
  expect_same_boards([Action.report(field, condition, 21)] + actions)
}

test "it agrees at a rain's very moment, and as the latest rain is moved or deleted" {
  expect_same_boards([
    :report(4, :fit, 16), :send_crew(4), :report(3, :fit, 17), :send_crew(1), :move_rain(0, 17),
    :send_crew(1), :report(2, :wet, 21), :set_zone(:tokyo), :half_a_day, :delete_rain(0),
    :rain(none, 12), :report(4, :fit, 22), :restart, :report(4, :fit, none), :withdraw(0),
  ])
}

test "it agrees on the best visit when a field that was fit today has since had a shower" {
  expect_same_boards([
    :report(3, :fit, 21),
    :half_a_day,
    :rain(3, 1),
    :shower(none, none, []),
    :set_missed(0, [2, 1]),
  ])
}

// The first test seldom draws a correction that opens a field. Here a fit check and a reversal are
// just before the latest rain, whose time and hours then change.
test "it agrees on which corrections open fields, and only saves those once they're agreed to" (
  field: FewFields,
  others: FewChecks,
  corrections: FewCorrections,
) {
  set_time_limit(5m)
  expect_same_boards(
    [Action.report(field, :fit, 15), :report(1, :wet, 14)]
      + others.map(((other, condition, slot)) => Action.report(other, condition, slot))
      + corrections.flat_map(((slot, hours)) => [Action.move_rain(0, slot), :set_hours(0, hours)])
  )
}

// Here every run has a crew out in a field that's probably fit, which ends its trip amid the rest.
test "it agrees as a trip is finished or called back, and then ended again" (
  field: FewFields,
  meanwhile: FewActions,
  outcomes: [Outcome; 2],
  afterward: FewActions,
) {
  set_time_limit(5m)
  expect_same_boards(
    [Action.report(4, :fit, 17), :send_crew(field)]
      + meanwhile
      + outcomes.map(outcome => Action.end_trip(outcome))
      + afterward
  )
}

// Here the crew is out from just after slot 21 until well after slot 22. Rains and wet checks on
// either side of its sending are entered before and after it finishes, and some are then undone.
test "it agrees on which trips count, as rains and wet checks come and go around them" (
  field: FewFields,
  before: Setbacks,
  after: Setbacks,
) {
  set_time_limit(5m)
  expect_same_boards(
    [Action.report(4, :fit, 17), :send_crew(field), :half_a_day]
      + before.map(it => action_of(it, field))
      + [Action.end_trip(:finished)]
      + after.map(it => action_of(it, field))
      + [Action.report(1, :wet, none), :withdraw(0), :withdraw(0), :delete_rain(0)]
  )
}

type NearSlot = Slot where it >= 21
type Setback = rain(NearSlot?, Missed) | wet(NearSlot?) | move_rain(NearSlot) | withdraw(FewFields)
type Setbacks = List<Setback> where 1 <= it.size <= 3

fn action_of(setback: Setback, field: FewFields) -> Action {
  match setback {
    :rain(slot, missed) => :shower(slot.map(it => Slot(it)), 1, missed)
    :wet(slot) => :report(field, :wet, slot.map(it => Slot(it)))
    :move_rain(slot) => :move_rain(0, slot)
    :withdraw(nth) => :withdraw(nth - 1)
  }
}

type FewActions = List<Action> where it.size <= 4
type FewChecks = List<(FewFields, Condition, Slot)> where it.size <= 4
type FewCorrections = List<(Slot, FewHours?)> where 1 <= it.size <= 4

// Here every run has a shower among its checks, which is then given other fields and deleted.
test "it agrees as a rain that misses some fields is recorded, corrected and deleted" (
  checks: FewChecks,
  slot: Slot,
  missed: [Missed; 3],
  nth: FewFields,
) {
  set_time_limit(5m)
  expect_same_boards(
    [Action.report(4, :fit, 17), :report(1, :wet, 21)]
      + checks.map(((field, condition, at)) => Action.report(field, condition, at))
      + [
        Action.shower(slot, 1, missed[0]),
        :set_missed(nth - 1, missed[1]),
        :shower(none, 1, missed[2]),
        :report(3, :fit, none),
        :set_missed(0, missed[0]),
        :delete_rain(0),
        :delete_rain(0),
      ]
  )
}

// ## What the board costs

type ManyFields = Int where 40 <= it <= 120
type ManyRains = Int where 10 <= it <= 40
type Percent = Int where 0 <= it <= 100

// Every field is reported on the day after each weekly rain. `patchiness` is how many of every 100
// are fit or wet by chance, and the rest go by their numbers.
fn scouted_farm(field_count: Int, rain_count: Int, patchiness: Percent, seed: u8) -> State {
  var farm = State {}, rng = random.new(seed)
  for id in 1..=field_count {
    farm.fields.insert(id, Field { name: "Field", acres: 80, crop: :corn, note: "" })
  }

  for week in 1..=rain_count {
    (ended_at, fit_count) = (Clock.now() - 168h * week, rng.below(field_count))
    farm.rains.insert("{week}", Rain { ended_at })
    for field_id in 1..=field_count {
      is_fit = if rng.below(100) < patchiness { rng.below(2) == 0 } else { field_id <= fit_count }
      farm.reports.insert("{week} {field_id}", Report {
        field_id,
        condition: if is_fit { :fit } else { :wet },
        checked_at: ended_at + 24h,
        entered_at: ended_at + 24h,
        scout_id: "sam",
      })
    }
  }

  farm
}

// At these rates, a board of 600 fields and 72,000 reports would take a quarter of a request's
// memory.
test "a board's memory is so much for each report and each pair of fields, however many rains" (
  field_count: ManyFields,
  rain_count: ManyRains,
  patchiness: Percent,
  seed: u8,
) {
  set_time_limit(2m)
  (farm, now) = (scouted_farm(field_count, rain_count, patchiness, seed), Clock.now())
  memory = (256 << 10) + 400 * field_count * rain_count + 100 * field_count * field_count
  status = tasks.isolated(limits: tasks.Limits { memory }, () => readiness(farm, now).status(1))
  expect status is :fit | :wet
}
