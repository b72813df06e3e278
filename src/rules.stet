// The rules that run after every change, whichever mutation made it. If one is broken, nothing is
// saved. `stet prove` shows that no mutation breaks one that has a `proved require`, and
// state.tests shows that each refuses a bad change.
part of state

pub State is saved_state.Stored {
  keeps_members = true
  keeps_jobs = true
  staff_role = Role.manager.rank()  // The lowest rank for an export that takes `Staff`.

  fn rules(before: State, after: State, edit tx: saved_state.Tx) {
    // A new table won't compile until it's listed here.
    State { names, fields, rains, zone } = after
    is_manager = tx.role >= Role.manager.rank()

    only_own_name = names.all_changes(before.names, (user_id, _, _) => user_id == tx.user_id)
    tx.guard_rule("only a manager sets someone else's name", only_own_name or is_manager)

    is_farm_unchanged = fields.all_changes(before.fields, (_, _, _) => false)
      and rains.all_changes(before.rains, (_, _, _) => false)
      and zone == before.zone
    kept_managers =
      tx.keeps_rule("only a manager changes the farm", is_manager or is_farm_unchanged)
    proved require kept_managers

    has_rained = rains.all_new_values(before.rains, rain => rain.ended_at, at => at <= tx.now)
    kept_has_rained = tx.keeps_rule("no rain is dated in the future", has_rained)
    proved require kept_has_rained
  }

  fn invariants(before: State, after: State, edit checks: saved_state.Checks) {
    is_zone_real = after.zone == before.zone or tzdata.load(after.zone) is not none
    checks.guard_rule("the farm's time zone exists", is_zone_real)
  }
}
