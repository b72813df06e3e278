// How the screens word things.
import ../../src/checks { Condition }
import ../../src/farm_fields { FieldDetails }
import ../../src/state { Crop }

pub table condition_label(condition: Condition) -> Str {
  :wet => "Too wet"
  :fit => "Fit"
}

pub fn size_and_crop(field: FieldDetails) -> Text {
  "{field.acres.with_commas()} ac · {crop_label(field.crop)}"
}

pub table crop_label(crop: Crop) -> Str {
  :corn     => "Corn"
  :soybeans => "Soybeans"
  :other    => "Other"
}

pub fn zone_label(zone: Str) -> Text { zone.replace("_", " ") }

// For the server's words for a time, such as "today at 9:40 AM", which are ASCII.
pub fn capitalized(text: Str) -> Text {
  first = text.first_bytes(1)
  "{first.upper_ascii()}{text.strip_prefix(first) else ""}"
}
