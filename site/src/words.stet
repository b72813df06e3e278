// How the screens word things.
import locale
import ../../src/checks { Condition }
import ../../src/farm_fields { FieldDetails }
import ../../src/rains { ShownRain }
import ../../src/readiness { Status }
import ../../src/state { Crop, Job, Outcome }
import ../../src/trip_checks { Spoiler }

pub table status_label(status: Status) -> Str {
  :fit          => "Fit"
  :probably_fit => "Probably fit"
  :unknown      => "Unknown"
  :probably_wet => "Probably wet"
  :wet          => "Too wet"
}

pub table condition_label(condition: Condition) -> Str {
  :wet => "Too wet"
  :fit => "Fit"
}

// Says when a report's check was made, and by whom.
pub fn byline(when: Str, scout: Str, crew: Str?) -> Text {
  name = crew else return "{capitalized(when)}, by {scout}"
  "{name} finished here {when}, reported by {scout}"
}

// Says why a crew's check doesn't count.
pub table spoiler_reason(spoiler: Spoiler) -> Str {
  :rain       => "a rain stopped there while the crew was out"
  :wet_report => "the field was found too wet while the crew was out"
}

pub fn size_and_crop(field: FieldDetails) -> Text {
  "{field.acres.with_commas()} ac · {crop_label(field.crop)}"
}

pub fn count_and_acres(fields: [FieldDetails]) -> Text {
  acres = fields.sum(field => Int(field.acres))
  "{fields.size.with_noun("field", "fields")}, {acres.with_commas()} {if acres == 1 { "acre" } else { "acres" }}"
}

// It's none unless the rain missed a farmed field.
pub fn coverage(rain: ShownRain) -> Text? {
  if rain.missed_count == 0 { return none }
  "It fell on {rain.field_count - rain.missed_count} of {rain.field_count.with_noun("field", "fields")}."
}

pub table crop_label(crop: Crop) -> Str {
  :corn     => "Corn"
  :soybeans => "Soybeans"
  :other    => "Other"
}

pub table job_label(job: Job) -> Str {
  :plant     => "Planting"
  :spray     => "Spraying"
  :fertilize => "Fertilizing"
  :till      => "Tillage"
  :harvest   => "Harvest"
  :other     => "Other work"
}

pub fn outcome_label(outcome: Outcome?) -> Text {
  match outcome {
    none => "Still out"
    some(:finished) => "Finished"
    some(:called_back) => "Called back"
  }
}

pub fn zone_label(zone: Str) -> Text { zone.replace("_", " ") }

// For the server's words for a time, such as "today at 9:40 AM", which are ASCII.
pub fn capitalized(text: Str) -> Text {
  first = text.first_bytes(1)
  "{first.upper_ascii()}{text.strip_prefix(first) else ""}"
}

// Gives "Home and Ridge", or "Home, Ridge, Creek, and 9 more" if there are many.
pub fn some_names(names: [Text]) -> Text {
  if names.size <= 4 { return locale.list(names) }
  locale.list(names[..3] + [Text("{names.size - 3} more")])
}
