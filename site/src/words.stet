// How the screens word things.
import ../../src/state { Crop }

pub table crop_label(crop: Crop) -> Str {
  :corn     => "Corn"
  :soybeans => "Soybeans"
  :other    => "Other"
}

pub fn zone_label(zone: Str) -> Text { zone.replace("_", " ") }
