// These tests break each rule on purpose. The mutations never do, so nothing else would notice if a
// rule were weakened or removed.

const now = Moment.from_seconds(1_800_000_000)
const sandhill = Field { name: "Sandhill", acres: 80, crop: :corn, note: "" }

fn small_farm() -> State {
  var farm = State {}
  farm.fields.insert(1, sandhill)
  farm.rains.insert("last", Rain { ended_at: now - 48h })
  farm
}

// Returns whether the rules let this person make this edit to the small farm.
fn is_allowed(user_id: Str, role: Role, make_edit: fn(edit State)) -> Bool {
  before = small_farm()
  var after = copy before, tx = saved_state.fake_tx(user_id, now, role.rank())
  make_edit(edit after)
  saved_state.run_rules(before, after, edit tx)
  tx.broken_rule is none
}

fn is_only_for_managers(make_edit: fn(edit State)) -> Bool {
  is_allowed("meg", :manager, make_edit) and not is_allowed("sam", :scout, make_edit)
}

test "only a manager sets someone else's name" {
  expect is_allowed("ann", :scout, farm => farm.names.put("ann", "Ann"))
  expect is_only_for_managers(farm => farm.names.put("ann", "Ann"))
}

test "only a manager changes the farm" {
  expect is_only_for_managers(farm => farm.fields.put(2, Field { ..sandhill, name: "Creek" }))
  expect is_only_for_managers(farm => farm.fields.put(1, Field { ..sandhill, acres: 81 }))
  expect is_only_for_managers(farm => { farm.zone = "America/Denver" })
  expect is_only_for_managers(farm => farm.rains.put("new", Rain { ended_at: now }))
  expect is_only_for_managers(farm => farm.rains.remove("last"))
}

test "no rain is dated in the future" {
  forecast = Rain { ended_at: now + 1s }
  expect not is_allowed("meg", :manager, farm => farm.rains.put(each("new", "last"), forecast))
}

test "the farm's time zone exists" {
  expect not is_allowed("meg", :manager, farm => { farm.zone = "Mars/Olympus" })
}
