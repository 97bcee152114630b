const centre = Point { east: 12_000, north: 12_000 }

expect centre.distance_to(Point { east: 15_000, north: 8000 }) == 5000
expect centre.distance_to(Point { east: 12_001, north: 12_001 }) == 2
expect centre.toward(90, 500) == Point { east: 12_500, north: 12_000 }
expect centre.toward(180, 500) == Point { east: 12_000, north: 11_500 }

expect [0, 22, 23, 337, 338].map(bearing => nearest_compass(bearing).label)
  == ["N", "N", "NE", "NW", "N"]

test "the way to the edge of the map keeps its bearing" {
  bearing = each(0..360)
  edge = centre.toward(bearing, 2 * world_size)
  expect centre.bearing_to(edge) == bearing
  expect edge.east is 0 | 24_000 or edge.north is 0 | 24_000
}

test "a line has no gaps, and keeps within two metres of straight" (from: Point, to: Point) {
  line = Line(from, to)
  whole = from.offset_to(to)
  for metres in 0..line.length {
    step = line.at(metres).offset_to(line.at(metres + 1))
    expect step.east.abs() <= 1 and step.north.abs() <= 1

    part = from.offset_to(line.at(metres))
    expect (part.east * whole.north - part.north * whole.east).abs() <= 2 * line.length
  }
}
