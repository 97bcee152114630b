// The ground, and the named places on it. Nothing here is hidden from pilots.
pub module

import ./geometry { Line, Point, blend, world_size }

// Heights are in millimetres above the sea, so that a glide loses a whole number for each metre.
pub const metre = 1000

pub type Elevation = Int where 0 <= it <= 3000 * metre

// The ground is surveyed at a square grid of posts, and slopes evenly between them. There's a row
// and a column beyond the map, so that every point has a post on each side.
const post_spacing = 500
const posts_per_side = world_size / post_spacing + 2
const cell_area = post_spacing * post_spacing

pub const field_radius = 300

// How quickly a field warms in the sun, and how strong its rising air is.
pub table Crop | warmth: Int {
  meadow       | 3
  wheat        | 4
  stubble      | 5
}

pub data Field { name: Text, position: Point, crop: Crop }
pub data Landmark { name: Text, position: Point }

pub type Land {
  posts: List<Elevation>,
  pub readonly fields: List<Field>,
  pub readonly landmarks: List<Landmark>,
} where posts.size == posts_per_side * posts_per_side

pub fn survey(
  take fields: List<Field>,
  take landmarks: List<Landmark>,
  elevation: fn(Point) -> Elevation,
) -> Land {
  posts = List.filled_by(posts_per_side * posts_per_side, index => elevation(Point {
    east: min(index % posts_per_side * post_spacing, world_size),
    north: min(index / posts_per_side * post_spacing, world_size),
  }))

  Land { posts, fields, landmarks }
}

fn Land.post(self, column: Int, row: Int) -> Elevation { @posts[row * posts_per_side + column] }

spec fn Land.highest_post_around(self, point: Point) -> Int {
  column = point.east / post_spacing
  row = point.north / post_spacing
  max(
    max(@post(column, row), @post(column + 1, row)),
    max(@post(column, row + 1), @post(column + 1, row + 1)),
  )
}

// The exact height of an even slope between the posts around a point, times `cell_area`.
spec fn Land.even_slope(self, point: Point) -> Int {
  column = point.east / post_spacing
  row = point.north / post_spacing
  across = point.east % post_spacing
  weighted(
    weighted(@post(column, row), @post(column + 1, row), across),
    weighted(@post(column, row + 1), @post(column + 1, row + 1), across),
    point.north % post_spacing,
  )
}

spec fn weighted(near: Int, far: Int, metres: Int) -> Int {
  near * (post_spacing - metres) + far * metres
}

pub fn Land.ground(self, point: Point) -> Elevation {
  claim result <= @highest_post_around(point)

  // It's within two millimetres of an even slope between the posts.
  claim (result * cell_area - @even_slope(point)).abs() < 2 * cell_area

  column = point.east / post_spacing
  row = point.north / post_spacing
  across = point.east % post_spacing
  south = blend(@post(column, row), @post(column + 1, row), across, post_spacing)
  north = blend(@post(column, row + 1), @post(column + 1, row + 1), across, post_spacing)
  up = point.north % post_spacing
  spec exact_south = weighted(@post(column, row), @post(column + 1, row), across)
  spec exact_north = weighted(@post(column, row + 1), @post(column + 1, row + 1), across)
  proof errors_add_up(south, north, exact_south, exact_north, up)
  blend(south, north, up, post_spacing)
}

// Blending two heights that are each less than a millimetre out adds less than one more.
proof fn errors_add_up(
  south: Elevation,
  north: Elevation,
  exact_south: Int,
  exact_north: Int,
  up: Int,
) {
  require 0 <= up < post_spacing
  require (south * post_spacing - exact_south).abs() < post_spacing
  require (north * post_spacing - exact_north).abs() < post_spacing
  claim (
    blend(south, north, up, post_spacing) * cell_area - weighted(exact_south, exact_north, up)
  ).abs() < 2 * cell_area
}

// Returns a height that no ground exceeds, in the rectangle with these opposite corners.
pub fn Land.ground_ceiling(self, a: Point, b: Point) -> Elevation {
  claim every point: Point {
    if point.is_between(a, b) { @ground(point) <= result }
  }

  west = min(a.east, b.east) / post_spacing
  east = max(a.east, b.east) / post_spacing + 1
  south = min(a.north, b.north) / post_spacing
  north = max(a.north, b.north) / post_spacing + 1
  var highest: Elevation = 0
  for row in south..north + 1 {
    for column in west..east + 1 { highest = max(highest, @post(column, row)) }
  }

  prove every point: Point {
    if point.is_between(a, b) { @highest_post_around(point) <= highest }
  } by {
    spec column = point.east / post_spacing
    spec row = point.north / post_spacing
    prove every corner in row..=row + 1 {
      @post(column, corner) <= highest and @post(column + 1, corner) <= highest
    }
  }

  highest
}

pub fn Land.field_at(self, point: Point) -> read Field? {
  @fields.first_where(field => field.position.is_within(field_radius, point))
}

pub fn Land.field_named(self, name: Str) -> read Field? {
  @fields.first_where(field => field.name == name)
}

// Finds a landmark or a field.
pub fn Land.place_named(self, name: Str) -> Point? {
  @landmarks.first_where(landmark => landmark.name == name)?.position
    else @field_named(name)?.position
}

test "the ground slopes evenly between posts, right up to the edge of the map" (point: Point) {
  slope = survey([], [], post => 100 * post.east + 20 * post.north)
  expect slope.ground(point) == 100 * point.east + 20 * point.north
}

test "a peak falls away evenly to the posts around it" {
  summit = Point { east: 1000, north: 2000 }
  peak = survey([], [], post => if post == summit { 800 * metre } else { 0 })
  (east, north, height) =
    each((0, 0, 800), (250, 0, 400), (0, -125, 600), (-250, 250, 200), (500, 0, 0))
  expect peak.ground(Point { east: 1000 + east, north: 2000 + north }) == height * metre
}
