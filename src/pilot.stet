// One pilot's seat: what each command does, and what the pilot is told as the flight goes on.
part pilot_proofs

import ./board { Boards }
import ./command { Command, InFlight, ReadingInterval }
import ./flight { Flight }
import ./glider { Order }
import ./nature/air { Air }
import ./nature/weather { Weather, only_a_turn_is_felt }
import ./outbox { Outbox }
import ./reach { are_fields_in_reach, reachable_fields, shortlist }
import ./report
import ./score { Result }
import ./sighting { Sighting }
import ./valley { all_tasks, field_names_differ, home, task_named, valley }
import ./view { View }

const briefing_interval = 15  // In ticks.
const sightings_in_briefing = 4

const no_such_task = "There's no such task. Type tasks for the list."

pub type Pilot {
  pub readonly name: Text,
  pub outbox: Outbox = Outbox(),
  pub readonly flight: Flight? = none,
  reading_interval: ReadingInterval = 2,
}
  claim every method { @name == old @name }

pub fn Pilot.new(name: Str) -> Pilot { Pilot { name } }

pub fn Pilot.obey(
  edit self,
  request: Command,
  weather: Weather,
  traffic: [Sighting],
  boards: Boards,
) {
  // No command moves a glider, gives it energy or changes its task, not even launching again.
  claim if request is :quit {
    @flight is none
  } else if old @flight is some(before) {
    @flight is some(after)
      and after.glider.is_where(before.glider)
      and after.ticks == before.ticks
      and after.rounded == before.rounded
      and after.task == before.task
  }

  // The only way into the air is the tow at home.
  claim if old @flight is none {
    if request is :launch(name) and task_named(name) is some(task) {
      @flight == Flight(valley, home, task)
    } else {
      @flight is none
    }
  }

  reply = match request {
    :launch(task) => @launch(task)
    :in_flight(action) => {
      if edit @flight is some(flight) { carry_out(edit flight, action) } else { "Launch first." }
    }
    :every(interval) => {
      @reading_interval = interval
      "A reading every {interval.with_noun("tick", "ticks")}."
    }
    :look => @view(traffic).describe(weather)
    :map => @view(traffic).map(valley, weather)
    :tasks => report.task_list(all_tasks, home.position)
    :board(none) => report.board_summary(all_tasks, boards)
    :board(some(task)) => {
      if task_named(task) is none {
        no_such_task
      } else {
        report.board_rows(task, boards.rows(task))
      }
    }
    :help => command.help
    :quit => {
      @end_flight()
      return @outbox.close()
    }
  }

  @outbox.add(reply)
}

// A flight that's cut short has its trace too. It ends at once, so that it can't go on to land
// while the trace is being sent.
pub fn Pilot.end_flight(edit self) {
  if @flight.take() is some(flight) { @outbox.add(report.flight_trace(valley, flight)) }
}

fn Pilot.view(self, traffic: [Sighting]) -> View {
  position = @flight?.glider.position else home.position
  View {
    position,
    altitude: @flight?.glider.altitude else valley.ground(position),
    sightings: sighting.seen_by(@name, position, traffic),
  }
}

fn Pilot.launch(edit self, task_name: Str) -> Text {
  if @flight is not none { return "You're already flying." }
  flight = Flight(valley, home, task_named(task_name) else return no_such_task)
  @flight = flight
  report.launch(flight)
}

fn carry_out(edit flight: Flight, action: InFlight) -> Text {
  claim flight.glider.is_where(old flight.glider)
  claim flight.ticks == old flight.ticks and flight.rounded == old flight.rounded
  claim flight.task == old flight.task

  // The list that's shown is this glider's own.
  claim before report.fields(_, shown) { are_fields_in_reach(shown, valley, (old flight).glider) }

  order: Order = match action {
    :fly_toward(bearing, distance) => :fly_to(flight.glider.position.toward(bearing, distance))
    :fly_to(place) =>
      :fly_to(valley.place_named(place) else return "There's no such place. See the map.")
    :fields => return report.fields(flight.glider, reachable_fields(valley, flight.glider))
    :turnpoints => return report.turnpoints_left(flight)
    :circle => :circle
    :fast => :speed_up
    :slow => :slow_down
    :land_at(field) => :land_at(
      valley.field_named(field)?.position else return "There's no such field. See the map."
    )
  }

  flight.steer(order)
  report.order(valley, flight.glider, order)
}

// The rule for a tick that a glider stays up: it clears the ground all the way, and has gained only
// from the air that was at its position.
pub spec fn is_a_tick_of_flight(before: Flight, after: Flight, weather: Weather) -> Bool {
  here = weather.air_at(before.glider.position, before.glider.altitude)
  after.ticks == before.ticks + 1
    and after.task == before.task
    and after.glider.altitude > valley.ground(after.glider.position)
    and after.glider.has_cleared_the_way_since(before.glider, valley, here)
    and after.glider.has_paid_since(before.glider, here.lift)
}

// Whether this is what the pilot's flight scores, by reaching the ground in the coming tick.
pub spec fn Pilot.is_about_to_score(self, flown: Result, weather: Weather) -> Bool {
  flight = @flight else return false
  here = weather.air_at(flight.glider.position, flight.glider.altitude)
  flown.pilot == @name
    and flown.task == flight.task.name
    and flight.score_after_a_tick(valley, here) == flown.score
}

// What a tick has for the club: news for the other pilots, and the result of a landing.
pub data Outcome { news: List<Text> = [], flown: Result? = none }

// Flies for one tick.
pub fn Pilot.advance(edit self, weather: Weather) -> Outcome {
  claim if @flight is some(after) {
    old @flight is some(before) and is_a_tick_of_flight(before, after, weather)
  }

  // A flight has at most one result, and it's the one that was flown.
  claim if result.flown is some(flown) {
    (old self).is_about_to_score(flown, weather) and @flight is none
  }

  // A flight that ends has one, unless it's cut short.
  claim (result.flown is not none)
    == (old @flight is not none and @flight is none and not old @outbox.is_last)

  // A client that has fallen too far behind has already been told goodbye.
  if @outbox.is_last { @flight = none }
  @fly_through(@air_felt(weather) else return Outcome {})
}

// This is all that a pilot ever learns of the rising air. It's none on the ground.
fn Pilot.air_felt(self, weather: Weather) -> Air? {
  glider = try @flight?.glider
  weather.air_at(glider.position, glider.altitude)
}

fn Pilot.fly_through(edit self, here: Air) -> Outcome {
  edit flight = @flight else return Outcome {}
  events = flight.advance(valley, here)
  for event in events { @outbox.add(report.event(valley, flight, event)) }
  news = events.filter_map(event => report.news(valley, @name, flight, event))
  some(:ended(landing)) = events.last() else return Outcome { news }

  flown = Result { pilot: @name, task: flight.task.name, score: landing.score }
  @end_flight()
  @outbox.add(report.result_line(flown.task, flown.score))
  Outcome { news, flown }
}

// Tells a pilot in the air whatever is due at this tick.
pub fn Pilot.brief(edit self, weather: Weather, traffic: [Sighting]) {
  claim identical(@flight, old @flight)

  ticks = @flight?.ticks else return
  if ticks % @reading_interval == 0 { @send_reading(@air_felt(weather) else return) }

  // The first briefing comes just after the launch.
  if ticks % briefing_interval == 1 { @send_briefing(traffic) }
}

fn Pilot.send_reading(edit self, here: Air) {
  if @flight is some(flight) { @outbox.add(report.reading(valley, flight, here)) }
}

fn Pilot.send_briefing(edit self, traffic: [Sighting]) {
  // The fields and the arrival height that are shown are this glider's own.
  claim before report.fields_in_brief(shown) {
    old @flight is some(own) and shown.is_true_of(own.glider, valley, home)
  }

  flight = @flight else return
  @outbox.add(@view(traffic).list_sightings(sightings_in_briefing))
  proof field_names_differ()
  @outbox.add(report.fields_in_brief(shortlist(valley, flight.glider, home)))
}
