// The board, which has every field that's farmed.
import server/backend { Now, User }
import ./advice { Visit }
import ./board_spec
import ./cards { Card }
import ./crews { ShownCrew }
import ./rains { ShownRain }
import ./readiness { Readiness }
import ./state { FieldId, State }
import ./survey

// `fit_too` and `wet_too` name the other fields that the visit would settle.
pub data Suggestion {
  key field_id: FieldId,
  name: Text,
  sure_count: Int,
  fit_too: List<Text>,
  wet_too: List<Text>,
}

pub data Board {
  rain: ShownRain?,
  cards: List<Card>,
  suggestions: List<Suggestion>,
  crews: List<ShownCrew>,
}

const suggestion_count = 3

export query today(user: User, db: State, now: Now) -> Board {
  claim succeeds
  claim if succeeds { board_spec.is_latest_rain(db, result.rain?.ended_at) }
  claim if succeeds {
    every card in result.cards { card.is_right(db, now) }
  }

  claim if succeeds { crews.are_right(result.crews, db, now) }
  claim if succeeds {
    every field: FieldId {
      board_spec.is_farmed(db, field) == (any card in result.cards { card.id == field })
    }
  }

  (readiness, clock) = (survey.readiness(db, now), db.clock(now))
  farmed = db.farmed_fields().keys()
  shown = farmed.map(id => Card(db, user, readiness, clock, id))
  prove every i in 0..farmed.size { shown[i].id == farmed[i] }
  prove every field: FieldId {
    farmed.has(field) == (any card in shown { card.id == field })
  }

  Board {
    rain: rains.latest(user, db, now),
    cards: shown,
    suggestions: suggestions(db, readiness),
    crews: crews.shown_crews(db, readiness, clock),
  }
}

fn suggestions(db: State, readiness: Readiness) -> List<Suggestion> {
  farmed = db.farmed_fields()
  largest_first = farmed.keys().sorted_by(id => -Int(farmed[id].acres))
  var visits = advice.ranked_visits(readiness, largest_first)
  visits.truncate(suggestion_count)
  visits.map(visit => Suggestion(db, visit))
}

fn Suggestion.new(db: State, visit: Visit) -> Suggestion {
  Suggestion {
    field_id: visit.field,
    name: db.field_name(visit.field),
    sure_count: visit.settles_at_least(),
    fit_too: visit.if_fit.filter(id => id != visit.field).map(id => db.field_name(id)),
    wet_too: visit.if_wet.filter(id => id != visit.field).map(id => db.field_name(id)),
  }
}
