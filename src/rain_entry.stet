// Turns what a manager entered in a rain's form into a rain to save, or refuses it.
import calls { Edit }
import zone { LocalTime }
import ../share/rainfall { none_ticked_message }
import ./board_spec
import ./farm_clock { FarmClock, When }
import ./farm_fields
import ./rain_history { LatestOnFarm }
import ./state { FieldId, Hours, Inches, Rain, State }

// ## A new rain

// `known_rain` was the latest as the form was opened, which keeps two managers from both recording
// the same one.
pub data NewRain {
  known_rain: LatestOnFarm?,
  at: When,
  hours: Hours?,
  inches: Inches?,
  missed: List<FieldId>,
}

pub fn NewRain.validated(self, db: State, now: Moment) -> Rain {
  claim if succeeds {
    board_spec.is_time_of_rain(db, now, @at, result.ended_at)
      and result.ended_at <= now
      and result.hours == @hours
      and board_spec.misses_just(result, @missed)
  }

  clock = db.clock(now)
  if rain_history.unseen(db.latest_rain_on_farm(), @known_rain) is some(later) {
    when = clock.describe(later.value)
    fail calls.invalid(
      "Someone has just recorded a rain that stopped {when}. If yours is another, cancel and start again."
    )
  }

  ended_at = clock.past_moment(@at, :take_later)
  check_time_is_free(db, none, ended_at)
  check_ticks(db, Set.of(@missed), Set())
  Rain { ended_at, hours: @hours, inches: @inches, missed: Set.of(@missed) }
}

// ## A correction

// `missed` has retired fields too, which a form carries along without showing.
pub data RainDetails { at: LocalTime, hours: Hours?, inches: Inches?, missed: List<FieldId> = [] }

pub fn RainDetails.new(rain: Rain, clock: FarmClock) -> RainDetails {
  RainDetails {
    at: clock.reading(rain.ended_at),
    hours: rain.hours,
    inches: rain.inches,
    missed: rain.missed.keys().sorted(),
  }
}

pub fn with_correction(
  db: State,
  now: Moment,
  id: Str,
  saved: Rain,
  change: Edit<RainDetails>,
) -> Rain {
  clock = db.clock(now)
  before = RainDetails(saved, clock)
  details = change.over(before)

  // A form has no seconds, and dropping them could put the rain ahead of a check that came first.
  ended_at = if details.at == before.at {
    saved.ended_at
  } else {
    clock.past_moment(:earlier(details.at), :take_later)
  }

  check_time_is_free(db, id, ended_at)
  missed = Set.of(details.missed)
  check_ticks(db, missed, saved.missed)
  Rain { ended_at, hours: details.hours, inches: details.inches, missed }
}

// ## What both have to pass

fn check_time_is_free(db: State, id: Str?, ended_at: Moment) {
  if db.rains.find(it => it.ended_at, ended_at) is some((other_id, _)) and other_id != id {
    fail calls.invalid("A rain is already recorded at that time.")
  }
}

// Ticks that haven't changed always pass, since every field that a rain fell on may be retired.
fn check_ticks(db: State, missed: Set<FieldId>, missed_before: Set<FieldId>) {
  if missed.is_empty() or missed == missed_before { return }
  for id in missed { _ = farm_fields.find(db, id) }
  if db.farmed_fields().all((id, _) => missed.has(id)) { fail calls.invalid(none_ticked_message) }
}
