import ./board { lesson, seven_results }
import ./robot { Robot }

pub fn club_of(names: [Str], seed: u64 = 1) -> Club {
  var club = Club { sky: Sky(valley, seed) }, tx = Tx.for_test()
  for name in names {
    expect club.join(edit tx, name)
    _ = club.take_outbox(name)
  }

  club
}

// Returns all that the pilot has yet to be sent, which ends with the reply.
pub fn type_line(edit club: Club, name: Str, line: Str) -> Text {
  var tx = Tx.for_test()
  club.obey(edit tx, name, command.parse(line) else panic("not a command"))
  club.take_outbox(name).text
}

fn Club.set_off(edit self, name: Str, task: Str, field: Str) {
  _ = type_line(edit self, name, "launch {task}")
  _ = type_line(edit self, name, "land {field}")
}

fn Club.land_everyone(edit self) {
  var tx = Tx.for_test()
  while not @pilots_in_the_air().is_empty() { @advance(edit tx) }
}

// The results all come in one tick.
fn Club.post(edit self, results: [Result]) {
  var tx = Tx.for_test()
  @post_results(edit tx, results)
}

// The reply on one line, without its padding.
fn Club.ask(edit self, name: Str, line: Str) -> Text {
  _ = @take_outbox(name)
  type_line(edit self, name, line).words().list().join(" ")
}

fn Club.take_standings(edit self, name: Str) -> Text {
  @take_outbox(name).text
    .lines()
    .filter(line => line.contains(" leads ") or line.ends_with(" board."))
    .join(" ")
}

test "a glider that circles changes where the storks go" {
  var circled = club_of(["ann"]), empty = club_of(["ann"]), tx = Tx.for_test()
  _ = type_line(edit circled, "ann", "launch")
  for _ in 0..60 {
    circled.advance(edit tx)
    empty.advance(edit tx)
  }

  expect circled.sky.storks.map(bird => bird.position)
    != empty.sky.storks.map(bird => bird.position)
}

type Interruption = quit | end_of_input | falling_behind

// The pilot never leaves here, as if the last lines were slow to send.
test "a flight goes no further once its connection is ending" {
  var club = club_of(["ann", "bob"]), tx = Tx.for_test()
  club.set_off("ann", "lesson", "barley")
  match each(Interruption.all) {
    :quit => club.obey(edit tx, "ann", :quit)
    :end_of_input => _ = club.take_last_outbox("ann")
    :falling_behind => for _ in 0..200 { club.obey(edit tx, "ann", :help) }
  }

  if each(true, false) { _ = club.take_outbox("ann") }
  club.land_everyone()
  expect club.take_outbox("bob").text == ""
  expect club.boards.rows("lesson").is_empty()
}

test "a day's results are ranked, announced and kept" {
  var club = club_of(["ann", "bob", "cat", "dan", "eve", "fay"])
  for flown in seven_results { club.post([flown]) }
  radio = [
    "Radio: ann leads the lesson with 4.9 km.",
    "Radio: cat leads the lesson with 10.4 km.",
    "Radio: dan leads the lesson with 25:00.",
    "Radio: ann leads the lesson with 21:35.",
  ]
  for name in ["eve", "fay"] { expect club.take_outbox(name).text.lines() == radio }

  first_three = "The lesson board: 1. ann 21:35 2. dan 25:00 3. cat 10.4 km"
  expect club.ask("eve", "board")
    == "{first_three} The ridge board is empty. The tour board is empty."

  club.post([lesson("fay", :distance(49)), lesson("eve", :distance(49))])
  expect club.take_standings("eve") == "You're 5th on the lesson board."
  expect club.take_standings("fay") == "You're 6th on the lesson board."
  expect club.ask("eve", "board lesson")
    == "{first_three} 4. bob 10.4 km 5. eve 4.9 km 6. fay 4.9 km"
}

test "nobody is told of a place or a lead that's lost in the same tick" {
  var club = club_of(["ann", "bob"])
  club.post([lesson("ann", :distance(49)), lesson("bob", :distance(104))])
  expect club.take_standings("ann")
    == "Radio: bob leads the lesson with 10.4 km. You're 2nd on the lesson board."
  expect club.take_standings("bob") == "You're 1st on the lesson board."

  club.post([lesson("ann", :distance(110)), lesson("bob", :distance(120))])
  expect club.take_standings("ann") == "You're 2nd on the lesson board."
  expect club.take_standings("bob") == "You're 1st on the lesson board."
}

test "the 21st name to land the same distance gets its result, and no place" {
  names = List.filled_by(21, index => "{Char(u8('z' - index))}")
  var club = club_of(names.map(name => name[..]))
  for name in names {
    club.set_off(name, "lesson", "barley")
    club.land_everyone()
  }

  expect club.take_outbox("g").text
    .contains("Result: lesson, 4.9 km.\nYou're 20th on the lesson board.\n")
  expect club.take_outbox("f").text.ends_with("Result: lesson, 4.9 km.\n")

  club.post([lesson("f", :distance(104))])
  expect club.take_standings("f") == "You're 1st on the lesson board."
  expect club.ask("g", "board lesson").ends_with(" 19. i 4.9 km 20. h 4.9 km")
}

test "a pilot who rounds every turnpoint completes the lesson by landing, and not by quitting" {
  var club = club_of(["bob"]), tx = Tx.for_test()
  var robot = Robot("bob", reads_birds: true)
  club.post([lesson("bob", :distance(104))])
  _ = type_line(edit club, "bob", "launch lesson")
  while not robot.log.contains("You round larch! Land at home to finish the lesson.\n") {
    expect not robot.has_landed()
    club.advance(edit tx)
    robot.play(edit club)
  }

  if each(true, false) {
    expect type_line(edit club, "bob", "quit")
      .ends_with("rounded: barley, gorse, larch.\nGoodbye.\n")
    club.land_everyone()
    club.leave("bob")
    expect club.join(edit tx, "bob")
    expect club.ask("bob", "board lesson") == "The lesson board: 1. bob 10.4 km"
  } else {
    _ = type_line(edit club, "bob", "land home")
    club.land_everyone()
    expect club.take_outbox("bob").text.contains("You land at home, and the lesson is complete!\n")
    expect club.boards.rows("lesson") is [Result { score: :completed(_), .. }]
  }
}
