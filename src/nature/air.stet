// The air at one spot, which is all that a glider or a stork can feel of the weather.
pub module

import ./geometry { Bearing, Offset }
import ./land { metre }

// The sky moves in ticks, and each stands for this many seconds of flight.
pub const tick_seconds = 5

// Nothing rises above this.
pub const cloud_base = 1600 * metre

pub type Altitude = Int                         // In millimetres above the sea.
pub type Lift = Int where 0 <= it <= 5 * metre  // In millimetres a second.

pub const max_drift = 16

pub type Drift = Int where -max_drift <= it <= max_drift

// How many metres the air moves in a tick. It's the same everywhere.
pub data Wind { east: Drift = 0, north: Drift = 0 }

pub fn Wind.drift(self) -> Offset { Offset { east: @east, north: @north } }

pub data Air {
  lift: Lift = 0,
  stronger: Bearing? = none,  // The side of a turn here that lifts most, if any clearly does.
  wind: Wind = Wind {},
}
