// Which fields a glider can get to in still air.
import ./glider { Glider, glide_slope }
import ./nature/air { Air, Altitude }
import ./nature/geometry { Distance, Line, Point }
import ./nature/land { Field, Land, metre }

const leg_length = 400
const shortlist_size = 3

// `spare` is the least height that the glide has above the ground, anywhere along the way.
pub data Reachable { field: Field, distance: Distance, spare: Int }

// The height above the ground, at this many metres into a still-air glide.
fn clearance(land: Land, line: Line, start: Altitude, metres: Int) -> Int {
  require 0 <= metres <= line.length

  start - glide_slope * metres - land.ground(line.at(metres))
}

// The rule: a glide of twenty to one is above the ground at every metre of the way.
pub spec fn glide_clears(land: Land, glider: Glider, to: Point) -> Bool {
  line = Line(glider.position, to)
  start = glider.gliding_altitude()
  every metres in 0..=line.length { start - metres * (metre / 20) > land.ground(line.at(metres)) }
}

// Whether that glide comes just this close to the ground, and no closer.
pub spec fn is_least_height(spare: Int, land: Land, glider: Glider, to: Point) -> Bool {
  line = Line(glider.position, to)
  start = glider.gliding_altitude()
  (every metres in 0..=line.length {
    start - metres * (metre / 20) - land.ground(line.at(metres)) >= spare
  })
    and any metres in 0..=line.length {
      start - metres * (metre / 20) - land.ground(line.at(metres)) == spare
    }
}

// How far above the ground that glide ends.
spec fn height_left_at(land: Land, glider: Glider, to: Point) -> Int {
  glider.gliding_altitude() - land.ground(to) - Line(glider.position, to).length * (metre / 20)
}

// Whether these are all the fields that this glider can reach, and no others.
pub spec fn are_fields_in_reach(shown: [Reachable], land: Land, glider: Glider) -> Bool {
  (every listed in shown { glide_clears(land, glider, listed.field.position) })
    and every field in land.fields {
      if glide_clears(land, glider, field.position) { shown.any(listed => listed.field == field) }
    }
}

spec fn times_named(shown: [Reachable], name: Text) -> Int {
  shown.count(listed => listed.field.name == name)
}

// Nearest first.
pub fn reachable_fields(land: Land, glider: Glider) -> List<Reachable> {
  claim are_fields_in_reach(result, land, glider)
  claim every name: Text {
    times_named(result, name) <= land.fields.count(field => field.name == name)
  }

  // What's shown beside each field is true.
  claim every listed in result {
    land.fields.has(listed.field)
      and listed.distance == Line(glider.position, listed.field.position).length
      and is_least_height(listed.spare, land, glider, listed.field.position)
  }

  claim every at in 1..result.size { result[at - 1].distance <= result[at].distance }

  var found = List<Reachable>()
  for field in land.fields {
    if height_to_spare(land, glider, field.position) is some(spare) {
      found.push(Reachable { field, distance: glider.position.distance_to(field.position), spare })
    }
  }

  prove are_fields_in_reach(found, land, glider)
  found.sort_by(listed => listed.distance)
  found
}

// What a briefing says of the fields in reach.
pub data Shortlist {
  named: List<Reachable>,
  arrival_height: Int?,  // It's there just when home is in reach, and home is then named first.
  more: Size,            // How many are in reach and aren't named.
}

// Whether it names three different fields in reach, or all if there are fewer, and is right about
// home.
pub spec fn Shortlist.is_true_of(self, glider: Glider, land: Land, home: Field) -> Bool {
  (every listed in @named { glide_clears(land, glider, listed.field.position) })
    and (every name: Text { times_named(@named, name) <= 1 })
    and (@named.size == 3 or (@named.size < 3 and are_fields_in_reach(@named, land, glider)))
    and if glide_clears(land, glider, home.position) {
      @named.first()?.field == home
        and @arrival_height == height_left_at(land, glider, home.position)
    } else {
      @arrival_height is none
    }
}

// Having the height for the distance doesn't put home in reach, since a hill may be in the way.
pub fn shortlist(land: Land, glider: Glider, home: Field) -> Shortlist {
  claim if land.fields.has(home)
      and every name: Text { land.fields.count(field => field.name == name) <= 1 } {
    result.is_true_of(glider, land, home)
  }

  claim before pick_for_briefing(offered, _) { are_fields_in_reach(offered, land, glider) }

  reachable = reachable_fields(land, glider)
  named = pick_for_briefing(reachable, home)
  has_home = named.first()?.field == home
  Shortlist {
    more: reachable.size - named.size,
    named,
    arrival_height: if has_home { arrival_height(land, glider, home.position) } else { none },
  }
}

// Home if it's in reach, and then the nearest of the others.
fn pick_for_briefing(reachable: [Reachable], home: Field) -> List<Reachable> {
  claim result.size == min(reachable.size, 3)
  claim if reachable.any(listed => listed.field == home) { result.first()?.field == home }
  claim if reachable.size <= 3 {
    every listed in reachable { result.has(listed) }
  }

  // It adds no field that's out of reach, and repeats none.
  claim every listed in result { reachable.has(listed) }
  claim every name: Text { times_named(result, name) <= times_named(reachable, name) }

  var named = reachable.filter(listed => listed.field == home)
    + reachable.filter(listed => listed.field != home)
  prove every name: Text { times_named(named, name) == times_named(reachable, name) }
  named.truncate(shortlist_size)
  named
}

// Returns none if a still-air glide to that point would meet the ground.
pub fn height_to_spare(land: Land, glider: Glider, to: Point) -> Int? {
  claim (result is not none) == glide_clears(land, glider, to)
  claim if result is some(spare) { is_least_height(spare, land, glider, to) }

  line = Line(glider.position, to)
  start = glider.gliding_altitude()

  // Most fields are plainly too far.
  if clearance(land, line, start, line.length) <= 0 { return none }
  least = least_clearance(land, line, start)
  if least > 0 { least } else { none }
}

// How far above that point a still-air glide would end, if no hill were in the way.
fn arrival_height(land: Land, glider: Glider, to: Point) -> Int {
  claim result == height_left_at(land, glider, to)
  claim if glide_clears(land, glider, to) { result > 0 }

  line = Line(glider.position, to)
  clearance(land, line, glider.gliding_altitude(), line.length)
}

// The list is only a prediction. This flies the glide as a pilot would, to prove it a true one.
// Returns the height that's left on arrival, or none if the glider doesn't get there.
pub fn fly_in_still_air(land: Land, start: Glider, to: Point) -> Int? {
  claim if glide_clears(land, start, to) {
    result is some(height) and height == height_left_at(land, start, to)
  }

  claim terminates

  var glider = copy start
  glider.steer(:land_at(to))
  loop {
    invariant if glide_clears(land, start, to) { glider.is_on_final_glide(land, to) }
    invariant if glide_clears(land, start, to) and glider.course is some(course) {
      glider.gliding_altitude() - glide_slope * (course.line.length - course.flown)
        == land.ground(to) + height_left_at(land, start, to)
    }

    decreases max(glider.energy(), 0)

    progress = glider.fly(land, Air {})
    if progress is :landed and glider.position == to { return glider.altitude - land.ground(to) }
    if progress is not :flying { return none }
  }
}

// Goes a leg at a time, and only looks at each metre where the ground nearby is high enough to
// matter.
fn least_clearance(land: Land, line: Line, start: Altitude) -> Int {
  claim every metres in 0..=line.length { result <= clearance(land, line, start, metres) }
  claim any metres in 0..=line.length { result == clearance(land, line, start, metres) }

  var least = clearance(land, line, start, line.length), first = 0
  while first < line.length {
    invariant 0 <= first <= line.length and least <= clearance(land, line, start, line.length)

    last = min(first + leg_length, line.length)
    if clearance_floor(land, line, start, first, last) < least {
      for metres in first..last {
        invariant every done in 0..metres { least <= clearance(land, line, start, done) }
        invariant any lowest in 0..=line.length { least == clearance(land, line, start, lowest) }

        least = min(least, clearance(land, line, start, metres))
      }
    }

    first = last
  }

  least
}

// A quick bound, from the lowest point of a leg and the highest ground near it.
fn clearance_floor(land: Land, line: Line, start: Altitude, first: Int, last: Int) -> Int {
  require 0 <= first <= last <= line.length
  claim every metres in first..=last { result <= clearance(land, line, start, metres) }

  prove every metres in first..=last {
    line.at(metres).is_between(line.at(first), line.at(last))
  } by {
    geometry.line_is_ordered(line, first, metres, last)
  }

  start - glide_slope * last - land.ground_ceiling(line.at(first), line.at(last))
}
