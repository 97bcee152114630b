const perch = Point { east: 12_000, north: 12_000 }
const nothing = Senses { air: Air {}, ground: 0, circlers: [] }
const rising = Senses { ..nothing, air: Air { lift: 2900 } }

fn stork_at(altitude: Altitude) -> Stork { Stork(perch, altitude, random.new(1)) }

fn Stork.after_ticks(self, ticks: Int, senses: Senses) -> Stork {
  var later = copy self
  for _ in 0..ticks { later = later.after(senses) }
  later
}

test "a stork that feels lift circles and climbs, toward the stronger side" {
  bird = stork_at(500 * metre).after(Senses { ..nothing, air: Air { lift: 2900, stronger: 90 } })
  expect bird.is_circling()
  expect bird.altitude == 510 * metre
  expect bird.position == Point { east: 12_030, north: 12_000 }
}

test "a stork that feels and sees nothing never circles, and flaps to stay up" {
  var bird = stork_at(500 * metre)
  for _ in 0..1000 {
    bird = bird.after(nothing)
    expect not bird.is_circling()
  }

  expect bird.altitude == 100 * metre
}

test "a stork joins the nearest circler, even in dead air" {
  lure = perch.toward(90, 800)
  var seen = Senses { ..nothing, circlers: [perch.toward(270, 2000), lure] }
  if each(false, true) { seen.circlers.reverse() }
  bird = stork_at(500 * metre).after_ticks(10, seen)
  expect bird.is_circling()
  expect bird.position.is_within(100, lure)
}

test "a stork circles on after the lift dies, and then leaves the stragglers behind" {
  stragglers = Senses { ..nothing, circlers: [perch] }
  climbing = stork_at(500 * metre).after(rising)
  expect climbing.after_ticks(20, stragglers).is_circling()
  expect climbing.after_ticks(each(21..60), stragglers).plan == :searching
}

test "a stork that's high enough travels on" {
  expect stork_at(1200 * metre).after(Senses { ..rising, circlers: [perch] }).plan == :searching
}
