import ./checks { Condition }
import ./state { Hours, Rain }
import ./testing/plain_checks { FewHours, check, hour, order_after, rain_at }

fn order_from(all: [Check], rain_hours: [Int], hours: Hours? = none) -> DryingOrder {
  order_after(all, rain_hours.map(at => Rain { ended_at: hour(at), hours }))
}

const weekly_rains = [0, 168, 336, 504]

// Field 1 was fit while field 2 was too wet, a day after each of the first two rains.
fn led_twice() -> List<Check> {
  [check(1, :fit, 32), check(2, :wet, 33), check(2, :wet, 200), check(1, :fit, 201)]
}

fn one_dries_before_two(all: [Check]) -> Bool { order_from(all, weekly_rains).dries_before(1, 2) }

test "it takes two earlier rains, however many days of one there are" {
  once = led_twice()[..2]
  expect one_dries_before_two(led_twice())
  expect not order_from(led_twice(), weekly_rains).dries_before(2, 1)
  expect not one_dries_before_two([]) and not one_dries_before_two(once)
  expect not one_dries_before_two(once + [check(1, :fit, 56), check(2, :wet, 57)])
  expect not one_dries_before_two(once + [check(1, :fit, 530), check(2, :wet, 531)])
}

test "one reversal undoes it, even since the latest rain" {
  at = each(56, 360, 530)
  expect not one_dries_before_two(led_twice() + [check(2, :fit, at), check(1, :wet, at + 1)])
}

test "checks aren't compared across midnight, across a rain, or before the first one" {
  (fit_at, wet_at) = each((215, 216), (-3, -2))
  expect not one_dries_before_two(
    led_twice()[..2] + [check(1, :fit, fit_at), check(2, :wet, wet_at)]
  )
  expect not order_from(led_twice(), [0, 168, 200, 504]).dries_before(1, 2)
}

test "a check that's made while rain is falling teaches nothing" {
  all = led_twice() + [check(2, :fit, 224), check(1, :wet, 226)]
  hours = each(none, some(3), some(4))
  rains = [0, 168].map(at => Rain { ended_at: hour(at) }) + [Rain { ended_at: hour(230), hours }]
  expect order_after(all, rains).dries_before(1, 2) == (hours != 3)
}

test "two fields that both dry during a day aren't a reversal, unless one is seen to lag" {
  morning = led_twice() + [check(1, :wet, 368), check(2, :wet, 369), check(2, :fit, 375)]
  expect one_dries_before_two(morning + [check(1, :fit, 377)])
  expect not one_dries_before_two(morning + [check(1, :wet, 376), check(1, :fit, 377)])
}

test "a fit check that's contradicted later that day, or at once, doesn't count" {
  expect not one_dries_before_two(led_twice() + [check(1, :wet, each(201, 205))])
}

test "drying before a field doesn't mean drying before those that it does" {
  two_then_three = [
    check(2, :fit, 56), check(3, :wet, 56), check(2, :fit, 224), check(3, :wet, 224),
  ]
  order = order_from(led_twice() + two_then_three, weekly_rains)
  expect order.dries_before(1, 2) and order.dries_before(2, 3) and not order.dries_before(1, 3)
}

test "checks that follow different rains make neither a lead nor a reversal" {
  rains = weekly_rains.map(at => rain_at(at)) + [rain_at(360, missed: [each(1, 2)])]
  expect order_after(led_twice() + [check(2, :fit, 368), check(1, :wet, 369)], rains)
    .dries_before(1, 2)
  expect not order_after(led_twice()[..2] + [check(1, :fit, 368), check(2, :wet, 369)], rains)
    .dries_before(1, 2)
}

test "a rain that missed both fields doesn't part their checks, or set them aside" {
  rains = weekly_rains.map(at => rain_at(at)) + [rain_at(each(360, 368, 372), missed: [1, 2])]
  expect not order_after(led_twice() + [check(2, :fit, 368), check(1, :wet, 369)], rains)
    .dries_before(1, 2)
}

test "a rain is an earlier one for a pair once another has fallen on either" {
  (one, other) = each((1, 3), (2, 3), (1, 2))
  rains = [rain_at(0), rain_at(168), rain_at(336, missed: [one, other])]
  expect order_after(led_twice(), rains).dries_before(1, 2) == (other == 3)
}

// ## Against a slow model
// Three fields over four days, with a rain on each, so that ties and reversals are common.

type FewFields = Int where 1 <= it <= 3
type QuarterDay = Int where 0 <= it < 16

const daily_rains = [0, 24, 54, 84]

fn times(day: [Check], field: FieldId, condition: Condition) -> List<Moment> {
  day.filter(it => it.field == field and it.condition == condition).map(it => it.at)
}

// Returns when a field that ended the day fit was first found so after its last wet check.
fn fit_from(day: [Check], field: FieldId) -> Moment? {
  times(day, field, :fit).filter(at => times(day, field, :wet).all(wet_at => wet_at < at)).min()
}

fn slowly_led(all: [Check], first: FieldId, second: FieldId, from: Int, to: Int) -> Bool {
  in_spell = all.filter(it => hour(from) < it.at < hour(to))
  in_spell.any(one => {
    day = in_spell.filter(it => it.day == one.day)
    first_fit = fit_from(day, first) else return false
    second_wet = times(day, second, :wet).max() else return false
    fit_from(day, second) is none or first_fit <= second_wet
  })
}

test "it learns what a slow model does" (
  drawn: List<(FewFields, Condition, QuarterDay)>,
  drawn_hours: FewHours,
) {
  // Rains of one hour hide only the checks at their very ends.
  hours: Hours? = each(some(1), none, some(drawn_hours))

  // Starting from one lead makes it likely that the drawn checks decide the answer.
  all = [check(1, :fit, 6), check(2, :wet, 6)]
    + drawn.map(((field, condition, quarter)) => check(field, condition, quarter * 6))
  order = order_from(all, daily_rains.reversed(), hours)
  fell = hours else 12
  spells = [(0, 24 - fell), (24, 54 - fell), (54, 84 - fell), (84, 999)]
  for (first, second) in [(1, 2), (2, 1), (1, 3), (3, 2), (1, 1)] {
    lead_count = spells[..3].count(((from, to)) => slowly_led(all, first, second, from, to))
    is_reversed = spells.any(((from, to)) => slowly_led(all, second, first, from, to))
    expect order.dries_before(first, second) == (lead_count >= 2 and not is_reversed)
  }
}
