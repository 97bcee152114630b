// A robot that flies whole tasks, and knows only the lines that a player is sent.
import shared_state { Tx }
import ./club { Club, club_of, type_line }
import ./nature/geometry { Compass, Offset, offset_toward }

pub type Robot {
  name: Text,
  reads_birds: Bool,
  is_climbing: Bool = false,
  is_chasing: Bool = false,
  pub readonly log: Text = "",
}

pub fn Robot.new(name: Str, reads_birds: Bool) -> Robot { Robot { name, reads_birds } }

pub fn Robot.has_landed(self) -> Bool { @log.contains("Landmarks rounded") }

pub fn Robot.play(edit self, edit club: Club) {
  heard = club.take_outbox(@name).text
  @log.add(heard)
  reading = heard.lines().last_where(line => line.contains("above ground")) else return
  words = reading.words().list()
  climb = words[1].to_float() else panic("no climb")
  altitude = words[2..].filter_map(word => word.to_int())[0]

  if climb >= 0.5 and altitude < (if @is_climbing { 1450 } else { 1200 }) {
    side = reading.cut_text("stronger to the ").1
    _ = type_line(edit club, @name, if side is some(point) { "fly {point} 80" } else { "circle" })
    @is_climbing = true
    @is_chasing = false
  } else if not (@is_chasing and reading.contains("gliding")) {
    @is_climbing = false
    @move_on(edit club, altitude)
  }
}

// Heads for the next turnpoint, or if it's low, for a circling flock. The lower it is, the farther
// it will go out of its way.
fn Robot.move_on(edit self, edit club: Club, altitude: Int) {
  turnpoint = type_line(edit club, @name, "tour").lines().get(1)?.trim().cut(',').0
  reply =
    type_line(edit club, @name, if turnpoint is some(name) { "fly {name}" } else { "land home" })
  (course, _) = bearing_and_metres(reply.replace("Gliding", ","))
  @is_chasing = false
  if not @reads_birds or altitude > 1200 or reply.contains("to spare") { return }

  seen = type_line(edit club, @name, "look")
  for line in seen.lines().filter(row => row.contains("storks circling")) {
    (bearing, metres) = bearing_and_metres(line)
    detour = ((bearing - course + 180).floor_mod(360) - 180).abs()
    if metres > 1200 and (detour < 70 or altitude < 750) {
      _ = type_line(edit club, @name, way_to_column(line, seen))
      @is_chasing = true
      return
    }
  }
}

// Follows the introduction's advice, and aims upwind of a flock that it will arrive below.
fn way_to_column(flock: Str, seen: Str) -> Text {
  (bearing, metres) = bearing_and_metres(flock)
  level = flock.cut_last(',').1?.words().first()?.to_int() else 0
  below = (if flock.contains("below you") { -level } else { level }) + metres / 20
  lean = (number_after(seen, "wind is ") / 4.0 * F64(below)).to_int_clamped(0, 2000)
  source =
    Compass.all.first_where(point => seen.contains("from the {point.label}.")) else panic("no wind")
  direct = offset_toward(bearing, metres)
  upwind = offset_toward(source.bearing, lean)
  way = Offset { east: direct.east + upwind.east, north: direct.north + upwind.north }
  "fly {way.bearing()} {(way.east.pow(2) + way.north.pow(2)).isqrt()}"
}

// From a line that has "2.3 km at 047 NE".
fn bearing_and_metres(line: Str) -> (Int, Int) {
  if line.contains("right here") { return (0, 0) }
  scale = if line.contains(" km at ") { 1000.0 } else { 1.0 }
  distance = number_after(line, ", ") * scale
  (number_after(line, " at ").to_int_clamped(0, 359), distance.to_int_clamped(0, 48_000))
}

// Returns the number that follows `before`.
fn number_after(line: Str, before: Str) -> F64 {
  rest = line.cut_text(before).1 else panic("the line has changed")
  rest.words().first()?.to_float() else panic("the line has changed")
}

// Returns all that the robot was sent, and all that a pilot who stayed on the ground was.
fn fly_robot(seed: Int, reads_birds: Bool) -> (Text, Text) {
  var club = club_of(["ann", "bob"], u64(seed)), tx = Tx.for_test()
  var robot = Robot("ann", reads_birds)
  _ = type_line(edit club, "ann", "launch")
  while not robot.has_landed() {
    club.advance(edit tx)
    robot.play(edit club)
  }

  (robot.log, club.take_outbox("bob").text)
}

fn tours_completed(reads_birds: Bool) -> Int {
  logs = List.filled_by(10, seed => fly_robot(seed, reads_birds).0)
  logs.count(log => log.contains("the tour is complete!"))
}

test "reading the birds often completes the tour, and flying straight and hoping doesn't" {
  set_time_limit(120s)
  expect tours_completed(reads_birds: true) >= 3
  expect tours_completed(reads_birds: false) == 0
}

test "the other pilots hear how a tour is going" {
  (own, overheard) = fly_robot(3, reads_birds: true)
  expect own.contains("You round the windmill! Land at home to finish the tour.\n")
  expect not own.contains("Radio:")

  news = overheard.lines().filter_map(line => line.strip_prefix("Radio: ann has "))
  expect news.size == 4
  expect news[..3] == ["rounded the abbey.", "rounded the castle.", "rounded the windmill."]
  time =
    news[3].strip_prefix("completed the tour in ")?.trim_suffix("!") else panic("no completion")
  expect own.ends_with(
    "Landmarks rounded: abbey, castle, windmill.\nResult: tour completed in {time}.\nYou're 1st on the tour board.\n"
  )
}
