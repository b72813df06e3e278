// Works out each field's status from the checks since each field's latest rain, and the order.
part readiness_proofs

import time
import ./checks { Check }
import ./drying { DryingOrder }
import ./rain_history { RainHistory }
import ./state { FieldId }

pub type Status = fit | probably_fit | unknown | probably_wet | wet

pub fn Status.is_workable(self) -> Bool { self is :fit | :probably_fit }

pub type Readiness {
  // Each field's last check since its latest rain.
  reports: Map<FieldId, Check>,
  pub readonly today: time.Date,
  pub readonly todays_checks: List<Check>,  // including those from before a rain
  pub readonly rains: RainHistory,
  pub readonly order: DryingOrder,
}

pub fn Readiness.new(
  all: [Check],
  today: time.Date,
  take rains: RainHistory,
  take order: DryingOrder,
) -> Readiness {
  todays_checks = all.filter(check => check.day == today)
  Readiness { reports: last_checks(all, rains), today, todays_checks, rains, order }
}

fn last_checks(all: [Check], rains: RainHistory) -> Map<FieldId, Check> {
  claim are_last_checks(result, all, rains)

  var last = Map<FieldId, Check>()
  for check in all {
    if not checks.is_since(rains.latest_on(check.field), check.at) { continue }
    if last.get(check.field) is some(other) and other.replaces(check) { continue }
    last[check.field] = check
  }

  last
}

pub fn Readiness.report(self, field: FieldId) -> Check? { @reports.get(field) }

// A wet report outranks any inference until someone goes back, however old it is.
pub fn Readiness.is_due_a_recheck(self, field: FieldId) -> Bool {
  @reports.get(field) is some(report) and report.condition is :wet and report.day != @today
}

// A field with signs both ways is unknown, since one of them has to be wrong.
pub fn Readiness.status(self, field: FieldId) -> Status {
  if @reports.get(field) is some(report) {
    return if report.condition is :fit { :fit } else { :wet }
  }

  seems_fit = @reports.any((_, check) => @suggests_fit(check, field))
  seems_wet = @reports.any((_, check) => @suggests_wet(check, field))
  match (seems_fit, seems_wet) {
    (true, false) => :probably_fit
    (false, true) => :probably_wet
    else => :unknown
  }
}

// Returns the other fields' checks that say something about this one.
pub fn Readiness.signs(self, field: FieldId) -> List<Check> {
  @reports.values().filter(check => @suggests_fit(check, field) or @suggests_wet(check, field))
}

// Ground only gets drier until it rains, so a fit check goes on counting.
fn Readiness.suggests_fit(self, check: Check, field: FieldId) -> Bool {
  check.condition is :fit and @passes_signs(field, check.field)
}

// A field that was wet yesterday may have dried since.
fn Readiness.suggests_wet(self, check: Check, field: FieldId) -> Bool {
  check.condition is :wet and check.day == @today and @passes_signs(check.field, field)
}

// Whether a check of either field can be a sign of the other. Drying first says nothing if only the
// faster one had the rain.
pub fn Readiness.passes_signs(self, faster: FieldId, slower: FieldId) -> Bool {
  @order.dries_before(faster, slower) and @rains.shares_latest(faster, slower)
}
