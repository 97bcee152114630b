// How a glider flies. Only this module can change a glider's height or speed.
import ./nature/air { Air, Altitude, Lift, Wind, tick_seconds }
import ./nature/geometry { Distance, Line, Point }
import ./nature/land { Land, metre }

// Speed is in metres a second, and sink in millimetres a second.
pub table Pace | speed: Int | sink: Int {
  circling     | 18         | 900
  best_glide   | 24         | 1200
  fast         | 36         | 2700
}

// The height that this speed is worth, which is its square over twice the pull of gravity.
pub fn Pace.speed_height(self) -> Int { @speed * @speed * metre * 100 / 1962 }

// At its best glide in still air, a glider loses this many millimetres for each metre.
pub const glide_slope = Pace.best_glide.sink / Pace.best_glide.speed

// The pilot aims into the wind by enough to stay on the line.
pub data Course { line: Line, flown: Distance = 0, is_landing: Bool } where flown <= line.length

pub type Order = circle | fly_to(Point) | land_at(Point) | speed_up | slow_down

pub type Progress = flying | arrived | landed | hit_ground

pub type Glider {
  pub readonly position: Point,  // When it circles, this is the middle of the circle.
  pub readonly altitude: Altitude,
  pub readonly pace: Pace = :circling,
  pub readonly course: Course? = none,  // With no course, it circles.
  pub readonly is_hurrying: Bool = false,
}
  // A glider with a course is on it, so it can't jump to some other part of the way.
  claim if @course is some(course) { @position == course.line.at(course.flown) }

pub fn Glider.new(position: Point, altitude: Altitude) -> Glider { Glider { position, altitude } }

// Height and speed together, as the height that they're worth.
pub fn Glider.energy(self) -> Int { @altitude + @pace.speed_height() }

// The altitude that it would have once it had settled at its best glide.
pub fn Glider.gliding_altitude(self) -> Altitude {
  // By physics, to within a millimetre: it gains the drop in its speed squared, over 2 * 9.81.
  claim ((result - @altitude) * 1962 - (@pace.speed * @pace.speed - 24 * 24) * 100 * metre).abs()
    < 1962

  @energy() - Pace.best_glide.speed_height()
}

// Whether both are at the same place, height and speed, and so have the same energy.
pub spec fn Glider.is_where(self, other: Glider) -> Bool {
  @position == other.position and @altitude == other.altitude and @pace == other.pace
}

// The rule for a whole tick in the air: it gains what the air rose at most, less the least sink.
pub spec fn Glider.has_paid_since(self, before: Glider, lift: Lift) -> Bool {
  gain = @altitude + @pace.speed_height() - before.altitude - before.pace.speed_height()
  gain <= (lift - Pace.circling.sink) * tick_seconds
}

// Whether it's heading in to land at that point, high enough for all the rest of the way.
pub spec fn Glider.is_on_final_glide(self, land: Land, to: Point) -> Bool {
  course = @course else return false
  start = @altitude + @pace.speed_height() - Pace.best_glide.speed_height()
  course.is_landing
    and course.line.to == to
    and not @is_hurrying
    and every metres in course.flown..=course.line.length {
      start - glide_slope * (metres - course.flown) > land.ground(course.line.at(metres))
    }
}

pub fn Glider.steer(edit self, order: Order) {
  claim @is_where(old self)

  match order {
    :circle => @course = none
    :fly_to(point) => @course = Course { line: Line(@position, point), is_landing: false }
    :land_at(point) => {
      @course = Course { line: Line(@position, point), is_landing: true }
      @is_hurrying = false
    }
    :speed_up => @is_hurrying = true
    :slow_down => @is_hurrying = false
  }
}

// Whether it got here along its course, or else with the wind, above the ground all the way. On a
// course, it climbs or sinks evenly through the tick.
pub spec fn Glider.has_cleared_the_way_since(self, before: Glider, land: Land, here: Air) -> Bool {
  course = before.course else {
    drift = Line(before.position, before.position.moved(here.wind.drift()))
    return @position == drift.to
      and every metres in 0..=drift.length { @altitude > land.ground(drift.at(metres)) }
  }

  start = before.altitude + before.pace.speed_height() - @pace.speed_height()
  stride = ground_covered(@pace, here.wind, course.line)
  last = min(course.flown + stride, course.line.length)
  slope = ((here.lift - @pace.sink) * tick_seconds).floor_div(stride)
  @position == course.line.at(last) and every metres in course.flown..=last {
    start + slope * (metres - course.flown) > land.ground(course.line.at(metres))
  }
}

// Flies for one tick, in the air that's at the glider's position.
pub fn Glider.fly(edit self, land: Land, here: Air) -> Progress {
  // It gains no more than the air rose, and it pays for every tick that it stays up.
  claim @energy() <= old @energy() + here.lift * tick_seconds
  claim if result is :flying | :arrived { @has_paid_since(old self, here.lift) }

  claim (result is :hit_ground) == (@altitude <= land.ground(@position))
  claim every to: Point {
    if here == Air {} and (old self).is_on_final_glide(land, to) {
      (result is :flying and @is_on_final_glide(land, to))
        or (result is :landed and @position == to)
    }
  }

  // However thin a hill is, a glider that hasn't hit the ground has cleared every metre of it.
  claim if result is not :hit_ground { @has_cleared_the_way_since(old self, land, here) }

  course = @course.take() else return @circle(land, here)
  @glide(land, here, course)
}

fn Glider.circle(edit self, land: Land, here: Air) -> Progress {
  @change_pace(:circling)
  @altitude += @climb_per_tick(here)
  drift = Line(@position, @position.moved(here.wind.drift()))
  if @travel(land, drift, 0, drift.length, 0) { :flying } else { :hit_ground }
}

fn Glider.glide(edit self, land: Land, here: Air, course: Course) -> Progress {
  @change_pace(if @is_hurrying { :fast } else { :best_glide })
  stride = ground_covered(@pace, here.wind, course.line)
  flown = min(course.flown + stride, course.line.length)

  // Rounding down keeps the glider from gaining what the air didn't give it.
  slope = @climb_per_tick(here).floor_div(stride)
  if not @travel(land, course.line, course.flown, flown, slope) { return :hit_ground }
  if flown < course.line.length {
    @course = Course { ..course, flown }
    return :flying
  }

  if course.is_landing { return :landed }

  // The rest of the tick is spent over the spot, and isn't free.
  @altitude += slope * (stride - (flown - course.flown))
  if @altitude > land.ground(@position) { :arrived } else { :hit_ground }
}

// Speed is bought with height, and sold for it.
fn Glider.change_pace(edit self, pace: Pace) {
  @altitude = @energy() - pace.speed_height()
  @pace = pace
}

fn Glider.climb_per_tick(self, here: Air) -> Int { (here.lift - @pace.sink) * tick_seconds }

// Returns how many metres of the line a glider covers in a tick.
fn ground_covered(pace: Pace, wind: Wind, line: Line) -> Int {
  claim result > 0
  claim if wind == Wind {} { result == pace.speed * tick_seconds }

  through_air = pace.speed * tick_seconds
  if line.length == 0 { return through_air }
  way = line.from.offset_to(line.to)
  tailwind = (wind.east * way.east + wind.north * way.north) / line.length
  crosswind = (wind.east * way.north - wind.north * way.east) / line.length
  covered = (through_air * through_air - crosswind * crosswind).isqrt() + tailwind
  if covered <= 0 { panic("a glider is much faster than the wind") }
  covered
}

// Moves along part of a line, climbing by `slope` for each metre. It stops and returns false at the
// first metre that isn't above the ground, so no hill is too thin to be hit.
fn Glider.travel(edit self, land: Land, line: Line, first: Int, last: Int, slope: Int) -> Bool {
  require 0 <= first <= last <= line.length, @course is none
  claim result == every metres in first..=last {
    old @altitude + slope * (metres - first) > land.ground(line.at(metres))
  }

  claim result == (@altitude > land.ground(@position))
  claim if result {
    @position == line.at(last) and @altitude == old @altitude + slope * (last - first)
  }

  claim @altitude <= old @altitude + max(slope * (last - first), 0)

  start = @altitude
  for metres in first..last + 1 {
    @position = line.at(metres)
    @altitude = start + slope * (metres - first)
    if @altitude <= land.ground(@position) { return false }
  }

  true
}
