// Puts a flight's instruments, events and results into words.
import ./board { Boards }
import ./flight { Event, Flight, Landing }
import ./glider { Glider, Order }
import ./nature/air { Air }
import ./nature/geometry { Point, nearest_compass }
import ./nature/land { Land }
import ./reach { Reachable, Shortlist }
import ./score { Result, Score }
import ./task { Task }
import ./units

// The climb is what the air gives less what the glider sinks, so a change of speed doesn't show.
pub fn reading(land: Land, flight: Flight, here: Air) -> Text {
  glider = flight.glider
  above_ground = glider.altitude - land.ground(glider.position)
  [
    units.clock(flight.time()),
    units.climb(here.lift - glider.pace.sink),
    "+".repeat(here.lift.ceil_div(1000)).pad_end(5),
    "{units.height(glider.altitude).pad_start(6)}, {units.height(above_ground)} above ground",
    activity(glider, here),
  ].join("  ")
}

fn activity(glider: Glider, here: Air) -> Text {
  if glider.course is some(course) {
    return "{if course.is_landing { "landing" } else { "gliding" }} {units.way(glider.position, course.line.to)}"
  }

  side = here.stronger else return "circling"
  "circling, stronger to the {nearest_compass(side).label}"
}

const nothing_in_reach = "No field is in reach."

pub fn fields(glider: Glider, reachable: [Reachable]) -> Text {
  if reachable.is_empty() { return nothing_in_reach }
  rows = reachable.map(listed => {
    way = units.way(glider.position, listed.field.position)
    "  {listed.field.name.pad_end(8)} {listed.field.crop.name.pad_end(8)} {way.pad_end(18)} {units.height(listed.spare)} to spare"
  })

  "Fields in reach in still air:\n{rows.join("\n")}"
}

pub fn fields_in_brief(shortlist: Shortlist) -> Text {
  if shortlist.named.is_empty() { return nothing_in_reach }
  var named = shortlist.named.map(listed => "{listed.field.name} {units.distance(listed.distance)}")
  if shortlist.arrival_height is some(height) { named[0] += " (arrive {units.height(height)} up)" }
  more = if shortlist.more > 0 { " and {shortlist.more} more" } else { "" }
  "Fields in reach: {named.join(", ")}{more}."
}

pub fn task_list(tasks: [Task], home: Point) -> Text {
  rows = tasks.map(task => {
    length = units.kilometres(units.to_tenths_of_km(task.length(home)))
    turnpoints = task.turnpoints.map(turnpoint => turnpoint.name).join(", ")
    rule = if task.is_ordered { "in that order" } else { "in any order" }
    "  {task.name.pad_end(6)} {length}: {turnpoints}, {rule}"
  })

  "Tasks, each from home and back:\n{rows.join("\n")}"
}

pub fn launch(flight: Flight) -> Text {
  "The tow lets you go at {units.height(flight.glider.altitude)}, circling over home.\n{turnpoints_left(flight)}"
}

pub fn order(land: Land, glider: Glider, given: Order) -> Text {
  match given {
    :circle => "Circling."
    :fly_to(point) => "Gliding {units.way(glider.position, point)}."
    :land_at(point) => {
      outlook = if reach.height_to_spare(land, glider, point) is some(spare) {
        "In still air you have {units.height(spare)} to spare."
      } else {
        "It's out of reach unless you find lift!"
      }

      "Heading in to land, {units.way(glider.position, point)}. {outlook}"
    }
    :speed_up => "You'll glide fast."
    :slow_down => "You'll glide at the speed that goes farthest."
  }
}

pub fn turnpoints_left(flight: Flight) -> Text {
  position = flight.glider.position
  rows = flight.turnpoints_left()
    .map(turnpoint => "\n  {turnpoint.name}, {units.way(position, turnpoint.position)}")
  if rows.is_empty() {
    "Land at home to finish the {flight.task.name}."
  } else {
    "Still to round:{rows.join("")}"
  }
}

pub fn event(land: Land, flight: Flight, happened: Event) -> Text {
  match happened {
    :rounded(name) => "You round {with_article(land, name)}! {turnpoints_left(flight)}"
    :arrived => "You're there, and start to circle."
    :ended(Landing { score: :completed(_), .. }) =>
      "You land at home, and the {flight.task.name} is complete!"
    :ended(Landing { field: some(name), .. }) => "You land at {name}."
    :ended(_) => "You come down in open country."
  }
}

// It's "the abbey", but just "barley".
fn with_article(land: Land, name: Str) -> Text {
  if land.field_named(name) is none { "the {name}" } else { name }
}

// What the other pilots hear of an event.
pub fn news(land: Land, pilot: Str, flight: Flight, happened: Event) -> Text? {
  match happened {
    :rounded(name) => "Radio: {pilot} has rounded {with_article(land, name)}."
    :ended(Landing { score: :completed(_), .. }) => {
      "Radio: {pilot} has completed the {flight.task.name} in {units.clock(flight.time())}!"
    }
    :arrived | :ended(_) => none
  }
}

pub fn flight_trace(land: Land, flight: Flight) -> Text {
  track = flight.track
  rounded = if flight.rounded.is_empty() { "none" } else { flight.rounded.join(", ") }
  [
    track.from_above(land),
    track.from_the_side(land),
    "You flew {units.distance(track.distance)} in {units.clock(flight.time())}, climbed {units.height(track.climbed)} and reached {units.height(track.highest)}.",
    "Landmarks rounded: {rounded}.",
  ].join("\n")
}

pub fn result_line(task: Str, scored: Score) -> Text {
  match scored {
    :completed(_) => "Result: {task} completed in {scored.figure()}."
    :distance(_) => "Result: {task}, {scored.figure()}."
  }
}

pub fn rank_on_board(task: Str, rank: Int) -> Text {
  "You're {units.ordinal(rank)} on the {task} board."
}

pub fn new_leader(flown: Result) -> Text {
  "Radio: {flown.pilot} leads the {flown.task} with {flown.score.figure()}."
}

const rows_in_summary = 3

pub fn board_summary(tasks: [Task], boards: Boards) -> Text {
  tasks
    .map(task => board_rows(task.name, boards.rows(task.name).first_items(rows_in_summary)))
    .join("\n")
}

pub fn board_rows(task: Str, rows: [Result]) -> Text {
  if rows.is_empty() { return "The {task} board is empty." }
  var text = "The {task} board:"
  for index, row in rows {
    text.add("\n{"{index + 1}".pad_start(4)}. {row.pilot.pad_end(16)} {row.score.figure()}")
  }

  text
}
