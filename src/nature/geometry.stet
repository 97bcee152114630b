// Places, directions and straight lines on the map, in whole metres.
pub module

pub const world_size = 24_000

pub type Coordinate = Int where 0 <= it <= world_size
pub type Distance = Int where 0 <= it <= 2 * world_size
pub type Bearing = Int where 0 <= it < 360  // Degrees clockwise from north.

// Measured from the south-west corner of the map.
pub data Point { east: Coordinate, north: Coordinate }

pub data Offset { east: Int, north: Int }

// The rows are in clockwise order.
pub table Compass | label: Str | bearing: Bearing {
  north           | "N"        | 0
  north_east      | "NE"       | 45
  east            | "E"        | 90
  south_east      | "SE"       | 135
  south           | "S"        | 180
  south_west      | "SW"       | 225
  west            | "W"        | 270
  north_west      | "NW"       | 315
}

pub fn nearest_compass(bearing: Bearing) -> Compass { Compass.all[(bearing + 22) / 45 % 8] }

pub fn Offset.bearing(self) -> Bearing {
  degrees = F64(@east).atan2(F64(@north)).to_degrees()
  rounded(degrees).floor_mod(360)
}

pub fn offset_toward(bearing: Bearing, distance: Distance) -> Offset {
  angle = F64(bearing).to_radians()
  Offset { east: rounded(angle.sin() * F64(distance)), north: rounded(angle.cos() * F64(distance)) }
}

fn rounded(value: F64) -> Int {
  value.round().to_int() else panic("angles and distances are small")
}

pub fn Point.offset_to(self, other: Point) -> Offset {
  Offset { east: other.east - @east, north: other.north - @north }
}

pub fn Point.bearing_to(self, other: Point) -> Bearing { @offset_to(other).bearing() }

pub fn Point.squared_distance_to(self, other: Point) -> Int {
  Offset { east, north } = @offset_to(other)
  east * east + north * north
}

// Rounded up, so that a glide is never thought shorter than it is.
pub fn Point.distance_to(self, other: Point) -> Distance {
  claim result * result >= @squared_distance_to(other)
  claim result == 0 or (result - 1) * (result - 1) < @squared_distance_to(other)

  squared = @squared_distance_to(other)
  root = squared.isqrt()
  if root * root == squared { root } else { root + 1 }
}

pub fn Point.is_within(self, radius: Distance, other: Point) -> Bool {
  // Other claims say "within" by calling this, so it's tied to the length of the line between.
  claim result == (Line(self, other).length <= radius)
  claim if result {
    (other.east - @east).abs() <= radius and (other.north - @north).abs() <= radius
  }

  @squared_distance_to(other) <= radius * radius
}

// Whether this is in the rectangle that has `a` and `b` as opposite corners.
pub spec fn Point.is_between(self, a: Point, b: Point) -> Bool {
  min(a.east, b.east) <= @east <= max(a.east, b.east)
    and min(a.north, b.north) <= @north <= max(a.north, b.north)
}

// Whatever drifts against the edge of the map slides along it.
pub fn Point.moved(self, offset: Offset) -> Point {
  Point {
    east: (@east + offset.east).clamp(0, world_size),
    north: (@north + offset.north).clamp(0, world_size),
  }
}

// Returns the point at that bearing and distance, or where the way there leaves the map.
pub fn Point.toward(self, bearing: Bearing, distance: Distance) -> Point {
  whole = offset_toward(bearing, distance)
  share = min(share_on_map(@east, whole.east), share_on_map(@north, whole.north))
  @moved(Offset {
    east: rounded(F64(whole.east) * share),
    north: rounded(F64(whole.north) * share),
  })
}

fn share_on_map(start: Coordinate, change: Int) -> F64 {
  room = if change < 0 { start } else { world_size - start }
  if change.abs() <= room { 1.0 } else { F64(room) / F64(change.abs()) }
}

pub type Line { pub readonly from: Point, pub readonly to: Point, pub readonly length: Distance }
  // The length is Pythagoras's, rounded up to a whole metre.
  claim is_rounded_up_hypotenuse(@length, @to.east - @from.east, @to.north - @from.north)

spec fn is_rounded_up_hypotenuse(length: Int, a: Int, b: Int) -> Bool {
  length * length >= a * a + b * b and (length == 0 or (length - 1) * (length - 1) < a * a + b * b)
}

pub fn Line.new(from: Point, to: Point) -> Line { Line { from, to, length: from.distance_to(to) } }

// Returns the point that's this many metres along the line.
pub fn Line.at(self, metres: Int) -> Point {
  require 0 <= metres <= @length
  claim if metres == @length { result == @to } else if metres == 0 { result == @from }
  claim result.is_between(@from, @to)

  // It's straight and evenly paced: each coordinate is less than a metre from the exact one.
  claim if @length > 0 {
    ((result.east - @from.east) * @length - (@to.east - @from.east) * metres).abs() < @length
      and ((result.north - @from.north) * @length - (@to.north - @from.north) * metres).abs()
        < @length
  }

  if metres == @length { return @to }
  Point {
    east: blend(@from.east, @to.east, metres, @length),
    north: blend(@from.north, @to.north, metres, @length),
  }
}

pub fn Line.passes_within(self, radius: Distance, point: Point) -> Bool {
  claim result == any metres in 0..=@length { point.is_within(radius, @at(metres)) }

  if @is_plainly_beyond(radius, point) { return false }
  for metres in 0..@length + 1 {
    if point.is_within(radius, @at(metres)) { return true }
  }

  false
}

// A quick test, by the rectangle that the line is in.
fn Line.is_plainly_beyond(self, radius: Distance, point: Point) -> Bool {
  claim every other: Point {
    if result and other.is_between(@from, @to) { not point.is_within(radius, other) }
  }

  point.east + radius < min(@from.east, @to.east)
    or point.east - radius > max(@from.east, @to.east)
    or point.north + radius < min(@from.north, @to.north)
    or point.north - radius > max(@from.north, @to.north)
}

// A line never doubles back.
pub proof fn line_is_ordered(line: Line, first: Int, middle: Int, last: Int) {
  require 0 <= first <= middle <= last <= line.length
  claim line.at(middle).is_between(line.at(first), line.at(last))

  // Each coordinate moves one way, from first to middle and from middle to last.
  if line.length > 0 {
    blend_is_ordered(line.from.east, line.to.east, first, middle, line.length)
    blend_is_ordered(line.from.east, line.to.east, middle, last, line.length)
    blend_is_ordered(line.from.north, line.to.north, first, middle, line.length)
    blend_is_ordered(line.from.north, line.to.north, middle, last, line.length)
  }
}

proof fn blend_is_ordered(
  start: Coordinate,
  end: Coordinate,
  less: Int,
  more: Int,
  whole: Distance,
) {
  require 0 <= less <= more <= whole, whole > 0
  claim if start <= end {
    blend(start, end, less, whole) <= blend(start, end, more, whole)
  } else {
    blend(start, end, less, whole) >= blend(start, end, more, whole)
  }
}

// Returns the value that's `part` out of `whole` of the way from `start` to `end`.
pub fn blend(start: Int, end: Int, part: Int, whole: Int) -> Int {
  require 0 <= part <= whole, whole > 0
  claim min(start, end) <= result <= max(start, end)
  claim (result * whole - start * (whole - part) - end * part).abs() < whole

  start + (end - start) * part / whole
}
