// For the tests that fly over the valley.

pub type Height = Int where 1 <= it <= 1500  // In metres above the ground.
pub type FieldNumber = Int where 0 <= it < fields.size

pub fn position_of(name: Str) -> Point { valley.place_named(name) else panic("no such place") }
