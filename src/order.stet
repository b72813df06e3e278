// What has been learned about the order in which fields dry, and the evidence for it.
import fields
import graph { Graph }
import server/backend { Now, User }
import ./board_spec
import ./cards { Card }
import ./drying { DryingOrder }
import ./farm_clock { FarmClock }
import ./readiness { Status }
import ./state { FieldId, State }
import ./survey

// `sooner_count` fields are known to dry before this one, and `later_count` after it.
pub data Standing {
  key id: FieldId,
  name: Text,
  status: Status,
  sooner_count: Int,
  later_count: Int,
}

pub Standing is fields.Fields

// Gives the quickest fields first, and last those that nothing has been learned about.
export query standings(_: User, db: State, now: Now) -> List<Standing> {
  claim succeeds
    and (every standing in result { standing.status == board_spec.status(db, now, standing.id) })
  claim succeeds
    and (every field: FieldId {
      board_spec.is_farmed(db, field) == (any standing in result { standing.id == field })
    })

  (readiness, ids) = (survey.readiness(db, now), db.farmed_fields().keys())
  all = ids.map(id => Standing {
    id,
    name: db.field_name(id),
    status: readiness.status(id),
    sooner_count: ids.count(other => readiness.order.dries_before(other, id)),
    later_count: ids.count(other => readiness.order.dries_before(id, other)),
  })

  by_counts =
    all.sorted_by(it => (it.sooner_count + it.later_count == 0, it.sooner_count - it.later_count))
  place = places(by_counts.map(it => it.id), readiness.order)
  prove every field: FieldId {
    board_spec.is_farmed(db, field) == (any it in by_counts { it.id == field })
  }

  by_counts.sorted_by(it => place[it.id])
}

// Numbers the fields so that each comes after all that dry before it. Each place goes to the first
// in `ids` that can have it, so a list that's already right doesn't change. No list could keep all
// the pairs on a circle, so those are left out.
fn places(ids: [FieldId], order: DryingOrder) -> Map<FieldId, Int> {
  pairs = Graph.of(ids, (edges, first) => {
    for i, second in ids {
      if order.dries_before(first, second) { edges.add(i) }
    }
  })

  circles = pairs.strongly_connected_components().labels
  kept = pairs.filter_edges((first, edge) => circles[first] != circles[edge.target])
  var waiting_for = List.filled(ids.size, 0), left = List.filled_by(ids.size, i => i)
  for later in kept.targets { waiting_for[later] += 1 }

  var placed = Map<FieldId, Int>()
  for place in 0..ids.size {
    next = left.remove(left.find_where(i => waiting_for[i] == 0) else panic("no circle is left"))
    placed[ids[next]] = place
    for later in kept.successors(next) { waiting_for[later] -= 1 }
  }

  placed
}

// How another field dries, compared with the one that's being looked at.
pub type Pace = sooner | later | unsettled

// `sooner_after` has the dates of the rains after which the other field dried first, and
// `later_after` those after which it dried second.
pub data Comparison {
  key id: FieldId,
  name: Text,
  status: Status,
  pace: Pace,
  sooner_after: List<Text>,
  later_after: List<Text>,
}

pub data FieldToday { card: Card, comparisons: List<Comparison> }

export query field_today(user: User, db: State, now: Now, id: FieldId) -> FieldToday {
  claim if succeeds { result.card.id == id and result.card.is_right(db, now) }
  claim if succeeds {
    every other in result.comparisons {
      other.status == board_spec.status(db, now, other.id)
        and (other.pace is :sooner) == board_spec.dries_before(db, other.id, id)
        and (other.pace is :later) == board_spec.dries_before(db, id, other.id)
    }
  }

  (readiness, clock) = (survey.readiness(db, now), db.clock(now))
  comparisons = db.farmed_fields().keys().map(other => Comparison {
    id: other,
    name: db.field_name(other),
    status: readiness.status(other),
    pace: pace_of(readiness.order, other, id),
    sooner_after: dates(clock, readiness.order.rains_led(other, id)),
    later_after: dates(clock, readiness.order.rains_led(id, other)),
  })

  FieldToday {
    card: Card(db, user, readiness, clock, id),
    comparisons: comparisons.filter(it => it.sooner_after.size + it.later_after.size > 0),
  }
}

fn pace_of(order: DryingOrder, other: FieldId, id: FieldId) -> Pace {
  if order.dries_before(other, id) { return :sooner }
  if order.dries_before(id, other) { :later } else { :unsettled }
}

fn dates(clock: FarmClock, rains: [Moment]) -> List<Text> {
  rains.map(rain => clock.date_text(rain))
}
