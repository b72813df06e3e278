// How the screens word things.
import ../../src/state { Crop }

pub table crop_label(crop: Crop) -> Str {
  :corn     => "Corn"
  :soybeans => "Soybeans"
  :other    => "Other"
}
