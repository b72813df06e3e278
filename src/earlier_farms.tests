// Scenes on farms that an earlier release saved.
import calls { Edit }
import test_tabs
import server/rules
import server/saved_state
import server/scenarios
import server/store
import ./board
import ./checks { Condition }
import ./crews
import ./farm_fields { FieldDetails }
import ./main
import ./rains
import ./state { Acres, Crop, Ending, FieldId, Hours, Inches, Name, Note, Trip }
import ./testing/actions { end_trip, report, send_planter, statuses }
import ./testing/farms { all_pairs, home, new_home_entries, pairs, ridge, slough }
import ./testing/scenes { move_to, play_on }
import ./testing/screens { lanes }
import ./testing/times { may, utc }
import ./testing/users { invited }

with scenarios, test_tabs

// ## What that release saved
// Its fields had no area, its rains missed no field, its trips gave no check, and it had no rule
// against matching names.

data EarlierField { name: Name, acres: Acres, crop: Crop, note: Note, is_retired: Bool = false }
data EarlierRain { ended_at: Moment, hours: Hours? = none, inches: Inches? = none }

data EarlierReport {
  field_id: FieldId,
  condition: Condition,
  checked_at: Moment,
  entered_at: Moment,
  scout_id: Text,
  note: Note = "",
  withdrawn_by: Text? = none,
}

type EarlierFarm {
  fields: store.Table<FieldId, EarlierField> = store.Table(),
  rains: store.Table<Text, EarlierRain> = store.Table(),
  reports: store.Table<Text, EarlierReport> = store.Table(),
  crews: store.Table<Text, Name> = store.Table(),
  trips: store.Table<Text, Trip> = store.Table(),
}

EarlierFarm is store.Tables

EarlierFarm is saved_state.Stored {
  fn rules(_before: EarlierFarm, _after: EarlierFarm, edit _tx: saved_state.Tx) {}
}

fn EarlierFarm.add_fields(edit self, names: [Name], acres: Acres) {
  for i, name in names {
    @fields.insert(i + 1, EarlierField { name, acres, crop: :corn, note: "" })
  }
}

fn EarlierFarm.add_report(edit self, field_id: FieldId, day: Int, is_fit: Bool) {
  at = utc(may(day, "14:00"))
  @reports.insert("{day} {field_id}", EarlierReport {
    field_id,
    condition: if is_fit { :fit } else { :wet },
    checked_at: at,
    entered_at: at,
    scout_id: "",
  })
}

// This is `three_field_farm`, with one field found fit on May 24.
fn EarlierFarm.add_three_fields(edit self, fit_field: FieldId) {
  @add_fields(["Ridge", "Home", "Slough"], 80)
  for day in [1, 10, 20] {
    @rains.insert("{day}", EarlierRain { ended_at: utc(may(day, "23:00")) })
  }

  for day in [3, 4, 12, 13] {
    for field_id in [ridge, home, slough] {
      @add_report(field_id, day, field_id == ridge or (field_id == home and day is 4 | 13))
    }
  }

  @add_report(fit_field, 24, true)
}

// This is the farm of `play_with_crew_out`.
fn EarlierFarm.add_crew_at_home(edit self, ending: Ending?) {
  @add_three_fields(slough)
  @crews.insert("planter", "Planter 1")
  @trips.insert("trip", Trip {
    crew_id: "planter",
    crew_name: "Planter 1",
    field_id: home,
    job: :plant,
    sent_at: utc(may(26, "14:00")),
    manager_id: "",
    was_inferred: true,
    ending,
  })
}

fn EarlierFarm.add_matching_names(edit self) {
  names: List<Name> = ["North 40", "North  40"]
  @add_fields(names, 40)
  for i, name in names { @crews.insert("{i}", name) }
}

fn save(fill: fn(edit EarlierFarm)) {
  database = saved_state.Database<EarlierFarm>.new()
  with saved_state.Store = database.open_in("data") {
    database.change(rules.no_caller(), (farm, _) => fill(edit farm))
    database.close()
  }
}

// Plays a scene on today's server, which starts on the farm that `fill` has made.
fn play_on_earlier_farm(fill: concurrent fn(edit EarlierFarm), scene: fn()) {
  play_on(() => {
    save(fill) catch e { panic("{e}") }
    main.main()
  }, scene)
}

// ## The scenes

test "a farm that was saved earlier opens with the statuses and the order that it had" {
  play_on_earlier_farm(
    farm => farm.add_three_fields(home),
    () => {
      (sam, _) = invited("sam")
      expect statuses(sam) == [:probably_fit, :fit, :unknown] and pairs(sam) == all_pairs
      expect sam.send(Server.rains.list()).map(rain => rain.missed_count) == [0, 0, 0]
    },
  )
}

test "a trip that was finished earlier gives no check, even if Finished is pressed again" {
  ending = Ending { at: utc(may(26, "16:00")), outcome: :finished }
  play_on_earlier_farm(
    farm => farm.add_crew_at_home(ending),
    () => {
      move_to("12:00")
      (meg, _) = invited("meg", :manager)
      expect end_trip(meg, :finished) fails e
        and e.message == "Someone has already ended that trip."
      expect statuses(meg) == [:probably_fit, :probably_fit, :fit] and new_home_entries(meg) == []
    },
  )
}

test "a trip that was still under way then gives one when it's finished" {
  play_on_earlier_farm(
    farm => farm.add_crew_at_home(none),
    () => {
      move_to("11:00")
      (meg, _) = invited("meg", :manager)
      expect new_home_entries(meg) == []
      end_trip(meg, :finished)
      expect new_home_entries(meg) == ["fit today at 11:00 AM by meg"]
    },
  )
}

test "a farm that was saved with matching names opens, and each of the pair still works" {
  play_on_earlier_farm(
    farm => farm.add_matching_names(),
    () => {
      (meg, _) = invited("meg", :manager)
      for id in [1, 2] {
        report(meg, id, :fit)
        tab = meg.open_tab("/fields/{id}")
        tab.click("Edit")
        tab.type("Acres", "{40 + id}")
        tab.click("Save")
        for is_retired in [true, false] { meg.send(Server.farm_fields.set_retired(id, is_retired)) }
      }

      expect meg.send(Server.board.today()).cards
          .map(it => (it.details.name, it.details.acres, it.status))
        == [("North 40", 41, :fit), ("North  40", 42, :fit)]
      expect meg.send(Server.crews.list()).map(it => it.name) == ["North 40", "North  40"]
      send_planter(meg, 2, :fit)
      meg.send(Server.crews.add("Sprayer"))

      second = FieldDetails { name: "North  40", acres: 42 }
      twins: List<Name> = ["North 40", "North   40"]
      for name in twins {
        renaming = Edit.of(second, FieldDetails { ..second, name })
        expect meg.send(Server.farm_fields.update(2, renaming)) fails e
          and e.message == "There's already a field called North 40."
      }

      renaming = Edit.of(second, FieldDetails { ..second, name: "North 40 East" })
      _ = meg.send(Server.farm_fields.update(2, renaming))
      expect lanes(meg.open_tab("/"))[0] == "North 40 North 40 East"
    },
  )
}
