// How a stork looks for lift. All that it knows of the world comes in its Senses.
pub module

import random { Rng }
import ./air { Air, Altitude, tick_seconds }
import ./geometry { Bearing, Offset, Point, offset_toward, world_size }
import ./land { Elevation, metre }

pub const eyesight = 4000

// In millimetres a second.
const useful_lift = 1200
const circling_sink = 900
const gliding_sink = 1600

// In metres a tick.
const stride = 80
const centring_step = 30

// A stork goes on circling for this many ticks without useful lift. That's why a flock can be
// stale.
const full_patience = 20

const wants_lift_below = 1100 * metre
const flaps_below = 100 * metre  // Above the ground.
const shunned_radius = 1500
const edge_margin = 1000

pub data Senses {
  air: Air,
  ground: Elevation,
  circlers: List<Point>,  // Where it sees storks or gliders circling, whether or not they climb.
}

type Plan = searching | joining(Point) | circling(patience: Size)

pub type Stork {
  pub readonly position: Point,
  pub readonly altitude: Altitude,
  heading: Bearing,
  plan: Plan = :searching,
  shunned: Point? = none,  // Where it last gave up, so that stragglers don't draw it back.
  whim: Rng,
}

pub fn Stork.new(position: Point, altitude: Altitude, take whim: Rng) -> Stork {
  Stork { position, altitude, heading: whim.below(360), whim }
}

pub fn Stork.is_circling(self) -> Bool { @plan is :circling(_) }

// Returns the stork as it is a tick later.
pub fn Stork.after(self, senses: Senses) -> Stork {
  // A stork only starts to circle where it feels lift, or where it saw someone else circle.
  claim if result.is_circling() and not @is_circling() {
    senses.air.lift >= useful_lift
      or (@plan is :joining(spot) and @position.is_within(stride, spot))
  }

  // Whatever those limits are set to, a circle begun in dead air is within 100 m of that spot.
  claim if result.is_circling() and not @is_circling() and senses.air.lift == 0 {
    @plan is :joining(spot) and @position.is_within(100, spot)
  }

  claim if result.plan is :joining(spot) { @plan == :joining(spot) or senses.circlers.has(spot) }

  var next = copy self
  next.plan = @next_plan(senses)
  if @is_circling() and not next.is_circling() { next.shunned = @position }
  next.follow_plan(senses)
  next
}

fn Stork.next_plan(self, senses: Senses) -> Plan {
  feels_lift = senses.air.lift >= useful_lift
  match @plan {
    :circling(_) if feels_lift => :circling(full_patience)
    :circling(patience) => if patience > 0 { :circling(patience - 1) } else { :searching }
    :joining(spot) => {
      if feels_lift or @position.is_within(stride, spot) { :circling(full_patience) } else { @plan }
    }
    :searching if @altitude >= wants_lift_below => :searching
    :searching if feels_lift => :circling(full_patience)
    :searching => if @nearest_lure(senses) is some(spot) { :joining(spot) } else { :searching }
  }
}

fn Stork.nearest_lure(self, senses: Senses) -> Point? {
  lures = senses.circlers.filter(
    spot => not (@shunned is some(dud) and dud.is_within(shunned_radius, spot))
  )
  lures.min_by(spot => @position.squared_distance_to(spot))
}

fn Stork.follow_plan(edit self, senses: Senses) {
  step = match @plan {
    :circling(_) => centring(senses.air)
    :joining(spot) => {
      @heading = @position.bearing_to(spot)
      offset_toward(@heading, stride)
    }
    :searching => {
      @wander()
      offset_toward(@heading, stride)
    }
  }

  sink = if @is_circling() { circling_sink } else { gliding_sink }
  @position = @position.moved(step).moved(senses.air.wind.drift())

  // Unlike a glider, a stork can flap.
  @altitude = max(@altitude + (senses.air.lift - sink) * tick_seconds, senses.ground + flaps_below)
}

// It edges toward the side that lifts most. If it feels nothing, it tries upwind.
fn centring(here: Air) -> Offset {
  if here.stronger is some(side) { return offset_toward(side, centring_step) }
  if here.lift > 0 { return Offset { east: 0, north: 0 } }
  Offset { east: -3 * here.wind.east, north: -3 * here.wind.north }
}

fn Stork.wander(edit self) {
  near_corner = min(@position.east, @position.north)
  far_corner = max(@position.east, @position.north)
  @heading = if near_corner < edge_margin or far_corner > world_size - edge_margin {
    middle = Point { east: world_size / 2, north: world_size / 2 }
    (@position.bearing_to(middle) + @whim.between(-60, 60)).floor_mod(360)
  } else {
    (@heading + @whim.between(-10, 10)).floor_mod(360)
  }
}
