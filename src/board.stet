// The board, which has every field that's farmed.
import server/backend { Now, User }
import ./cards { Card }
import ./rains { ShownRain }
import ./state { State }
import ./survey

pub data Board { rain: ShownRain?, cards: List<Card> }

export query today(user: User, db: State, now: Now) -> Board {
  (readiness, clock) = (survey.readiness(db, now), db.clock(now))
  Board {
    rain: rains.latest(user, db, now),
    cards: db.farmed_fields().keys().map(id => Card(db, readiness, clock, id)),
  }
}
