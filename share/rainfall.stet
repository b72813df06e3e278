// What the server and the page both have to know about rains.

// How long a rain counts as having fallen if its hours are left blank.
pub const assumed_hours = 12

// A change to the rains is refused with this code if it would open a field that the manager hasn't
// agreed to.
pub const opens_fields_code = "opens_fields"

pub const none_ticked_message = "Tick at least one field that it fell on."
