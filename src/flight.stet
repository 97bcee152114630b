// One flight, from the end of the tow to the ground, and how much of its task it has made.
import ./glider { Glider, Order }
import ./nature/air { Air, tick_seconds }
import ./nature/geometry { Line }
import ./nature/land { Field, Land, metre }
import ./score { Score }
import ./task { Task, Turnpoint }
import ./track { Fix, Track }
import ./units

const tow_height = 700 * metre
const turnpoint_radius = 500

// `field` is none in open country.
pub data Landing { field: Text?, score: Score }

pub type Event = rounded(turnpoint: Text) | arrived | ended(Landing)

pub type Flight {
  pub readonly glider: Glider,
  home: Field,
  pub readonly task: Task,
  pub readonly track: Track,
  pub readonly ticks: Size = 0,
  pub readonly rounded: List<Text> = [],  // The turnpoints' names, in the order they were reached.
}
  claim every method { @task == old @task and @home == old @home }
  claim every method except [advance] { @rounded == old @rounded }

pub fn Flight.new(land: Land, home: Field, task: Task) -> Flight {
  claim result.glider.position == home.position
  claim result.glider.altitude == land.ground(home.position) + 700 * metre
  claim result.glider.pace is :circling and result.rounded.is_empty()
  claim result.task == task and result.ticks == 0

  altitude = land.ground(home.position) + tow_height
  Flight {
    glider: Glider(home.position, altitude),
    home,
    task,
    track: Track(Fix { position: home.position, altitude }),
  }
}

pub fn Flight.time(self) -> Duration { Duration.from_seconds(@ticks * tick_seconds) }

pub fn Flight.steer(edit self, order: Order) {
  claim @glider.is_where(old @glider) and @ticks == old @ticks and @rounded == old @rounded

  @glider.steer(order)
}

// If order matters, a turnpoint is in turn once all those before it have been rounded.
spec fn Flight.is_in_turn(self, turnpoint: Turnpoint) -> Bool {
  opaque
  any at, listed in @task.turnpoints {
    listed == turnpoint
      and (not @task.is_ordered
        or every earlier in 0..at { @rounded.has(@task.turnpoints[earlier].name) })
  }
}

spec fn Flight.passes_in_turn(self, way: Line, name: Text) -> Bool {
  opaque
  any turnpoint: Turnpoint {
    turnpoint.name == name and @is_in_turn(turnpoint) and way.passes_within(500, turnpoint.position)
  }
}

// Flies for one tick in the air that's at the glider, and returns what happened.
pub fn Flight.advance(edit self, land: Land, here: Air) -> List<Event> {
  claim @glider.energy() <= old @glider.energy() + here.lift * tick_seconds
  claim @ticks == old @ticks + 1

  // Unless the flight has ended, the glider has cleared the ground, and has paid for the tick.
  claim result.last() is some(:ended(_))
    or (@glider.altitude > land.ground(@glider.position)
      and @glider.has_paid_since(old @glider, here.lift)
      and @glider.has_cleared_the_way_since(old @glider, land, here))

  // A turnpoint is rounded just when it's in turn, and some metre of the tick's way is within 500
  // m.
  claim every name: Text {
    way = Line(old @glider.position, @glider.position)
    @rounded.has(name) == ((old @rounded).has(name) or (old self).passes_in_turn(way, name))
  }

  // The landing that's announced completes the task just when the whole of it has been flown.
  claim every event in result {
    if event is :ended(landing) { @is_judged_fairly(landing) }
  }

  start = @glider.position
  energy_before = @glider.energy()
  progress = @glider.fly(land, here)
  @track.record(@glider.position, @glider.altitude, @glider.energy() - energy_before)
  @ticks += 1

  passed = @turnpoints_passed(Line(start, @glider.position))
  @rounded += passed
  var events: List<Event> = passed.map(name => :rounded(name))
  match progress {
    :flying => {}
    :arrived => events.push(:arrived)
    :landed | :hit_ground => events.push(:ended(@landing(land)))
  }

  events
}

// The score that one more tick in this air would end the flight with. Only claims call this.
pub fn Flight.score_after_a_tick(self, land: Land, here: Air) -> Score? {
  var next = copy self
  some(:ended(landing)) = next.advance(land, here).last() else return none
  landing.score
}

pub fn Flight.turnpoints_left(self) -> List<Turnpoint> {
  @task.turnpoints.filter(turnpoint => not @rounded.has(turnpoint.name))
}

// The whole way counts, since a glider can be in and out of a turnpoint's circle within a tick.
fn Flight.turnpoints_passed(self, way: Line) -> List<Text> {
  claim every name: Text {
    result.has(name) == (not @rounded.has(name) and @passes_in_turn(way, name))
  }

  @turnpoints_due()
    .filter(turnpoint => way.passes_within(turnpoint_radius, turnpoint.position))
    .map(turnpoint => turnpoint.name)
}

fn Flight.turnpoints_due(self) -> List<Turnpoint> {
  claim every turnpoint: Turnpoint {
    result.has(turnpoint) == (not @rounded.has(turnpoint.name) and @is_in_turn(turnpoint))
  }

  proof first_left_is_first_unrounded(@task.turnpoints, @rounded)
  @task.may_come_next(@turnpoints_left())
}

proof fn first_left_is_first_unrounded(turnpoints: [Turnpoint], rounded: [Text]) {
  claim if turnpoints.find_where(turnpoint => not rounded.has(turnpoint.name)) is some(at) {
    turnpoints.filter(turnpoint => not rounded.has(turnpoint.name)).first() == turnpoints[at]
  }

  if not turnpoints.is_empty() {
    first_left_is_first_unrounded(turnpoints[..turnpoints.size - 1], rounded)
  }
}

// A task is completed by rounding every turnpoint, and landing where the flight began.
spec fn Flight.is_judged_fairly(self, landing: Landing) -> Bool {
  is_complete = landing.field == @home.name
    and every turnpoint in @task.turnpoints { @rounded.has(turnpoint.name) }
  match landing.score {
    :completed(time) => is_complete and time == Duration.from_seconds(5 * @ticks)
    :distance(_) => not is_complete
  }
}

fn Flight.landing(self, land: Land) -> Landing {
  claim @is_judged_fairly(result)

  field = land.field_at(@glider.position)?.name
  left = @turnpoints_left()
  if field == @home.name and left.is_empty() {
    return Landing { field, score: :completed(@time()) }
  }

  finish = @home.position
  made = max(@task.length(finish) - @task.way_to_go(@glider.position, left, finish), 0.0)
  scored = if field is none { made / 2.0 } else { made }
  Landing { field, score: :distance(units.to_tenths_of_km(scored)) }
}
