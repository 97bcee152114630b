// The first of these fly whole tours with a robot, which knows only the lines that a player is
// sent.
import ./nature/geometry { Compass, Offset, offset_toward }
import ./score { Score }

fn Club.type_line(edit self, name: Str, line: Str) -> Text {
  var tx = Tx.for_test()
  @obey(edit tx, name, command.parse(line) else panic("not a command"))
  @take_outbox(name).text
}

// Returns the number that follows `before`.
fn number_after(line: Str, before: Str) -> F64 {
  rest = line.cut_text(before).1 else panic("the line has changed")
  rest.words().first()?.to_float() else panic("the line has changed")
}

// From a line that has "2.3 km at 047 NE".
fn bearing_and_metres(line: Str) -> (Int, Int) {
  if line.contains("right here") { return (0, 0) }
  scale = if line.contains(" km at ") { 1000.0 } else { 1.0 }
  distance = number_after(line, ", ") * scale
  (number_after(line, " at ").to_int_clamped(0, 359), distance.to_int_clamped(0, 48_000))
}

type Robot {
  name: Text,
  reads_birds: Bool,
  is_climbing: Bool = false,
  is_chasing: Bool = false,
  log: Text = "",
}

fn Robot.has_landed(self) -> Bool { @log.contains("Landmarks rounded") }

fn Robot.play(edit self, edit club: Club) {
  heard = club.take_outbox(@name).text
  @log.add(heard)
  reading = heard.lines().last_where(line => line.contains("above ground")) else return
  words = reading.words().list()
  climb = words[1].to_float() else panic("no climb")
  altitude = words[2..].filter_map(word => word.to_int())[0]

  if climb >= 0.5 and altitude < (if @is_climbing { 1450 } else { 1200 }) {
    side = reading.cut_text("stronger to the ").1
    _ = club.type_line(@name, if side is some(point) { "fly {point} 80" } else { "circle" })
    @is_climbing = true
    @is_chasing = false
  } else if not (@is_chasing and reading.contains("gliding")) {
    @is_climbing = false
    @move_on(edit club, altitude)
  }
}

// Heads for the next turnpoint, or if it's low, for a circling flock. The lower it is, the farther
// it will go out of its way.
fn Robot.move_on(edit self, edit club: Club, altitude: Int) {
  turnpoint = club.type_line(@name, "tour").lines().get(1)?.trim().cut(',').0
  reply = club.type_line(@name, if turnpoint is some(name) { "fly {name}" } else { "land home" })
  (course, _) = bearing_and_metres(reply.replace("Gliding", ","))
  @is_chasing = false
  if not @reads_birds or altitude > 1200 or reply.contains("to spare") { return }

  seen = club.type_line(@name, "look")
  for line in seen.lines().filter(row => row.contains("storks circling")) {
    (bearing, metres) = bearing_and_metres(line)
    detour = ((bearing - course + 180).floor_mod(360) - 180).abs()
    if metres > 1200 and (detour < 70 or altitude < 750) {
      _ = club.type_line(@name, way_to_column(line, seen))
      @is_chasing = true
      return
    }
  }
}

// Follows the introduction's advice, and aims upwind of a flock that it will arrive below.
fn way_to_column(flock: Str, seen: Str) -> Text {
  (bearing, metres) = bearing_and_metres(flock)
  level = flock.cut_last(',').1?.words().first()?.to_int() else 0
  below = (if flock.contains("below you") { -level } else { level }) + metres / 20
  lean = (number_after(seen, "wind is ") / 4.0 * F64(below)).to_int_clamped(0, 2000)
  source =
    Compass.all.first_where(point => seen.contains("from the {point.label}.")) else panic("no wind")
  direct = offset_toward(bearing, metres)
  upwind = offset_toward(source.bearing, lean)
  way = Offset { east: direct.east + upwind.east, north: direct.north + upwind.north }
  "fly {way.bearing()} {(way.east.pow(2) + way.north.pow(2)).isqrt()}"
}

// Returns all that the robot was sent, and all that a pilot who stayed on the ground was.
fn fly_robot(seed: Int, reads_birds: Bool) -> (Text, Text) {
  var club = Club { sky: Sky(valley, u64(seed)) }, tx = Tx.for_test()
  var robot = Robot { name: "ann", reads_birds }
  for name in ["ann", "bob"] { expect club.join(edit tx, name) }
  _ = club.type_line("ann", "launch")
  while not robot.has_landed() {
    club.advance(edit tx)
    robot.play(edit club)
  }

  (robot.log, club.take_outbox("bob").text)
}

fn tours_completed(reads_birds: Bool) -> Int {
  logs = List.filled_by(10, seed => fly_robot(seed, reads_birds).0)
  logs.count(log => log.contains("the tour is complete!"))
}

test "reading the birds often completes the tour, and flying straight and hoping doesn't" {
  set_time_limit(120s)
  expect tours_completed(reads_birds: true) >= 3
  expect tours_completed(reads_birds: false) == 0
}

test "the other pilots hear how a tour is going" {
  (own, overheard) = fly_robot(3, reads_birds: true)
  expect own.contains("You round the windmill! Land at home to finish the tour.\n")
  expect not own.contains("Radio:")

  news = overheard.lines().filter_map(line => line.strip_prefix("Radio: ann has "))
  expect news.size == 4
  expect news[..3] == ["rounded the abbey.", "rounded the castle.", "rounded the windmill."]
  time =
    news[3].strip_prefix("completed the tour in ")?.trim_suffix("!") else panic("no completion")
  expect own.ends_with(
    "Landmarks rounded: abbey, castle, windmill.\nResult: tour completed in {time}.\nYou're 1st on the tour board.\n"
  )
}

test "most circling storks are in rising air, and some aren't" {
  var sky = Sky(valley, u64(each(1..4))), circling = 0, rising = 0
  for _ in 0..600 {
    sky.advance(valley, [])
    for bird in sky.storks.filter(any_bird => any_bird.is_circling()) {
      circling += 1
      if sky.weather.air_at(bird.position, bird.altitude).lift > 0 { rising += 1 }
    }
  }

  expect circling / 600 >= sky.storks.size / 4
  expect 60 <= rising * 100 / circling <= 95
}

test "storks stay above the hills" {
  var sky = Sky(valley, u64(each(1..4)))
  for _ in 0..600 {
    sky.advance(valley, [])
    expect sky.storks.all(bird => bird.altitude > valley.ground(bird.position))
  }
}

fn club_of(names: [Str]) -> Club {
  var club = Club { sky: Sky(valley, 1) }, tx = Tx.for_test()
  for name in names {
    expect club.join(edit tx, name)
    _ = club.take_outbox(name)
  }

  club
}

fn Club.set_off(edit self, name: Str, task: Str, field: Str) {
  _ = @type_line(name, "launch {task}")
  _ = @type_line(name, "land {field}")
}

fn Club.land_everyone(edit self) {
  var tx = Tx.for_test()
  while not @pilots_in_the_air().is_empty() { @advance(edit tx) }
}

test "a glider that circles changes where the storks go" {
  var circled = club_of(["ann"]), empty = club_of(["ann"]), tx = Tx.for_test()
  _ = circled.type_line("ann", "launch")
  for _ in 0..60 {
    circled.advance(edit tx)
    empty.advance(edit tx)
  }

  expect circled.sky.storks.map(bird => bird.position)
    != empty.sky.storks.map(bird => bird.position)
}

type Parting = quit | end_of_input | falling_behind

// The pilot never leaves here, as if the last lines were slow to send.
test "a flight goes no further once its connection is ending" {
  var club = club_of(["ann", "bob"]), tx = Tx.for_test()
  club.set_off("ann", "lesson", "barley")
  match each(Parting.all) {
    :quit => club.obey(edit tx, "ann", :quit)
    :end_of_input => _ = club.take_last_outbox("ann")
    :falling_behind => for _ in 0..200 { club.obey(edit tx, "ann", :help) }
  }

  if each(true, false) { _ = club.take_outbox("ann") }
  club.land_everyone()
  expect club.take_outbox("bob").text == ""
  expect club.boards.rows("lesson").is_empty()
}

// The results all come in one tick.
fn Club.post_lessons(edit self, scores: [(Str, Score)]) {
  var tx = Tx.for_test()
  @post_results(edit tx, scores.map(((name, scored)) => Result {
    pilot: name,
    task: "lesson",
    score: scored,
  }))
}

// The reply on one line, without its padding.
fn Club.ask(edit self, name: Str, line: Str) -> Text {
  _ = @take_outbox(name)
  @type_line(name, line).words().list().join(" ")
}

fn Club.take_standings(edit self, name: Str) -> Text {
  @take_outbox(name).text
    .lines()
    .filter(line => line.contains(" leads ") or line.ends_with(" board."))
    .join(" ")
}

test "a day's results are ranked, announced and kept" {
  var club = club_of(["ann", "bob", "cat", "dan", "eve", "fay"])
  day: List<(Str, Score)> = [
    ("ann", :distance(49)),
    ("cat", :distance(104)),
    ("bob", :distance(104)),
    ("dan", :completed(25m)),
    ("ann", :completed(1295s)),
    ("cat", :distance(104)),
    ("dan", :distance(49)),
  ]
  for landing in day { club.post_lessons([landing]) }
  radio = [
    "Radio: ann leads the lesson with 4.9 km.",
    "Radio: cat leads the lesson with 10.4 km.",
    "Radio: dan leads the lesson with 25:00.",
    "Radio: ann leads the lesson with 21:35.",
  ]
  for name in ["eve", "fay"] { expect club.take_outbox(name).text.lines() == radio }

  first_three = "The lesson board: 1. ann 21:35 2. dan 25:00 3. cat 10.4 km"
  expect club.ask("eve", "board")
    == "{first_three} The ridge board is empty. The tour board is empty."

  club.post_lessons([("fay", :distance(49)), ("eve", :distance(49))])
  expect club.take_standings("eve") == "You're 5th on the lesson board."
  expect club.take_standings("fay") == "You're 6th on the lesson board."
  expect club.ask("eve", "board lesson")
    == "{first_three} 4. bob 10.4 km 5. eve 4.9 km 6. fay 4.9 km"
}

test "nobody is told of a place or a lead that's lost in the same tick" {
  var club = club_of(["ann", "bob"])
  club.post_lessons([("ann", :distance(49)), ("bob", :distance(104))])
  expect club.take_standings("ann")
    == "Radio: bob leads the lesson with 10.4 km. You're 2nd on the lesson board."
  expect club.take_standings("bob") == "You're 1st on the lesson board."

  club.post_lessons([("ann", :distance(110)), ("bob", :distance(120))])
  expect club.take_standings("ann") == "You're 2nd on the lesson board."
  expect club.take_standings("bob") == "You're 1st on the lesson board."
}

test "the 21st name to land the same distance gets its result, and no place" {
  names = List.filled_by(21, index => "{Char(u8('z' - index))}")
  var club = club_of(names.map(name => name[..]))
  for name in names {
    club.set_off(name, "lesson", "barley")
    club.land_everyone()
  }

  expect club.take_outbox("g").text
    .contains("Result: lesson, 4.9 km.\nYou're 20th on the lesson board.\n")
  expect club.take_outbox("f").text.ends_with("Result: lesson, 4.9 km.\n")

  club.post_lessons([("f", :distance(104))])
  expect club.take_standings("f") == "You're 1st on the lesson board."
  expect club.ask("g", "board lesson").ends_with(" 19. i 4.9 km 20. h 4.9 km")
}

test "a pilot who rounds every turnpoint completes the lesson by landing, and not by quitting" {
  var club = club_of(["bob"]), tx = Tx.for_test()
  var robot = Robot { name: "bob", reads_birds: true }
  club.post_lessons([("bob", :distance(104))])
  _ = club.type_line("bob", "launch lesson")
  while not robot.log.contains("You round larch! Land at home to finish the lesson.\n") {
    expect not robot.has_landed()
    club.advance(edit tx)
    robot.play(edit club)
  }

  if each(true, false) {
    expect club.type_line("bob", "quit").ends_with("rounded: barley, gorse, larch.\nGoodbye.\n")
    club.land_everyone()
    club.leave("bob")
    expect club.join(edit tx, "bob")
    expect club.ask("bob", "board lesson") == "The lesson board: 1. bob 10.4 km"
  } else {
    _ = club.type_line("bob", "land home")
    club.land_everyone()
    expect club.take_outbox("bob").text.contains("You land at home, and the lesson is complete!\n")
    expect club.boards.rows("lesson") is [Result { score: :completed(_), .. }]
  }
}
