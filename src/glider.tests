const plain = land.survey([], [], _ => 0)
const start = Point { east: 2000, north: 12_000 }
const far_east = Point { east: 22_000, north: 12_000 }

fn heading_east(altitude: Altitude) -> Glider {
  var glider = Glider { position: start, altitude, pace: :best_glide }
  glider.steer(:fly_to(far_east))
  glider
}

fn Glider.fly_to_the_end(edit self, over: Land, here: Air) -> Progress {
  loop {
    progress = @fly(over, here)
    if progress is not :flying { return progress }
  }
}

test "in still air, the best glide goes twenty metres for each one lost" {
  var glider = heading_east(500 * metre)
  expect glider.fly_to_the_end(plain, Air {}) == :hit_ground
  expect glider.position == Point { east: 12_000, north: 12_000 }
}

test "flying fast costs height at once, and gives a steeper glide" {
  var glider = heading_east(500 * metre)
  glider.steer(:speed_up)
  expect glider.fly(plain, Air {}) == :flying
  expect glider.position.east == 2180
  expect glider.altitude / metre == 500 - 37 - 14
}

test "the wind changes the speed over the ground, and not the track" {
  (wind, covered) =
    each((Wind { east: 16 }, 136), (Wind { east: -16 }, 104), (Wind { north: 16 }, 118))
  var glider = heading_east(500 * metre)
  _ = glider.fly(plain, Air { wind })
  expect glider.position == Point { east: 2000 + covered, north: 12_000 }
}

test "a circling glider climbs with the air, less its own sink, and drifts" {
  var glider = Glider(start, 500 * metre)
  expect glider.fly(plain, Air { lift: 2900, wind: Wind { east: 10, north: -5 } }) == :flying
  expect glider.altitude == 510 * metre
  expect glider.position == Point { east: 2010, north: 11_995 }
}

test "at the end of its course a glider circles, unless it was told to land" {
  target = start.toward(45, each(0, 1, 1000))
  (order, ending) =
    each((Order.fly_to(target), Progress.arrived), (Order.land_at(target), Progress.landed))
  var glider = Glider(start, 500 * metre)
  glider.steer(order)
  expect glider.fly_to_the_end(plain, Air {}) == ending
  expect glider.position == target
  expect glider.course is none
}

test "a glider hits a crest that's between two of its ticks" {
  wall = land.survey([], [], post => if post.east == 2500 { 476 * metre } else { 0 })
  var glider = heading_east(500 * metre)
  expect glider.fly_to_the_end(wall, Air {}) == :hit_ground
  expect glider.position.east == 2500
}

// This works out the energy from physics, and not by `energy`.
test "no steering gains energy in air that isn't rising" (orders: List<Order>, wind: Wind) {
  var glider = Glider(start, 1500 * metre), least = F64.infinity()
  for order in orders {
    glider.steer(order)
    _ = glider.fly(plain, Air { wind })
    joules_per_kg = 9.81 * F64(glider.altitude) / 1000.0 + F64(glider.pace.speed).powi(2) / 2.0
    expect joules_per_kg <= least + 0.01
    least = min(least, joules_per_kg)
  }
}

test "a glider can't hover by being sent on very short courses" {
  var glider = heading_east(500 * metre)
  glider.steer(:fly_to(start.toward(90, each(0, 1, 119))))
  expect glider.fly(plain, Air {}) == :arrived
  expect glider.altitude == 494 * metre
}
