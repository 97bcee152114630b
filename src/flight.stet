// One flight, from the end of the tow to the ground, and how much of the tour it has made.
import ./glider { Glider, Order }
import ./nature/air { Air, tick_seconds }
import ./nature/geometry { Line }
import ./nature/land { Field, Land, Landmark, metre }
import ./track { Fix, Track }

const tow_height = 700 * metre
const landmark_radius = 500

// `field` is none in open country.
pub data Landing { field: Text?, completes_tour: Bool = false }

pub type Event = rounded(landmark: Text) | arrived | ended(Landing)

pub type Flight {
  pub readonly glider: Glider,
  airfield: Field,
  pub readonly track: Track,
  pub readonly ticks: Size = 0,
  pub readonly rounded: List<Text> = [],  // The landmarks' names, in the order they were reached.
}

pub fn Flight.new(land: Land, airfield: Field) -> Flight {
  claim result.glider.position == airfield.position
  claim result.glider.altitude == land.ground(airfield.position) + 700 * metre
  claim result.glider.pace is :circling and result.rounded.is_empty()

  altitude = land.ground(airfield.position) + tow_height
  Flight {
    glider: Glider(airfield.position, altitude),
    airfield,
    track: Track(Fix { position: airfield.position, altitude }),
  }
}

pub fn Flight.time(self) -> Duration { Duration.from_seconds(@ticks * tick_seconds) }

pub fn Flight.steer(edit self, order: Order) {
  claim @glider.is_where(old @glider) and @ticks == old @ticks and @rounded == old @rounded

  @glider.steer(order)
}

spec fn passes_landmark(way: Line, land: Land, name: Text) -> Bool {
  opaque
  any landmark in land.landmarks {
    landmark.name == name and way.passes_within(500, landmark.position)
  }
}

// Flies for one tick in the air that's at the glider, and returns what happened.
pub fn Flight.advance(edit self, land: Land, here: Air) -> List<Event> {
  claim @glider.energy() <= old @glider.energy() + here.lift * tick_seconds
  claim @ticks == old @ticks + 1

  // Unless the flight has ended, the glider has cleared the ground, and has paid for the tick.
  claim result.any(event => event is :ended(_))
    or (@glider.altitude > land.ground(@glider.position)
      and @glider.has_paid_since(old @glider, here.lift)
      and @glider.has_cleared_the_way_since(old @glider, land, here))

  // A landmark is rounded just when some metre of the tick's way is within 500 m of it.
  claim every name: Text {
    way = Line(old @glider.position, @glider.position)
    @rounded.has(name) == ((old @rounded).has(name) or passes_landmark(way, land, name))
  }

  // The landing that's announced completes the tour just when the whole of it has been flown.
  claim every event in result {
    if event is :ended(landing) { @is_judged_fairly(land, landing) }
  }

  start = @glider.position
  energy_before = @glider.energy()
  progress = @glider.fly(land, here)
  @track.record(@glider.position, @glider.altitude, @glider.energy() - energy_before)
  @ticks += 1

  passed = @landmarks_passed(land, Line(start, @glider.position))
  @rounded += passed
  var events: List<Event> = passed.map(name => :rounded(name))
  match progress {
    :flying => {}
    :arrived => events.push(:arrived)
    :landed | :hit_ground => events.push(:ended(@landing(land)))
  }

  events
}

pub fn Flight.landmarks_left(self, land: Land) -> List<Landmark> {
  land.landmarks.filter(landmark => not @rounded.has(landmark.name))
}

// The whole way counts, since a glider can be in and out of a landmark's circle within a tick.
fn Flight.landmarks_passed(self, land: Land, way: Line) -> List<Text> {
  claim every name: Text {
    result.has(name) == (not @rounded.has(name) and passes_landmark(way, land, name))
  }

  @landmarks_left(land)
    .filter(landmark => way.passes_within(landmark_radius, landmark.position))
    .map(landmark => landmark.name)
}

// A tour rounds every landmark, in any order, and ends where it began.
spec fn Flight.is_judged_fairly(self, land: Land, landing: Landing) -> Bool {
  landing.completes_tour
    == (landing.field == @airfield.name
      and every landmark in land.landmarks { @rounded.has(landmark.name) })
}

fn Flight.landing(self, land: Land) -> Landing {
  claim @is_judged_fairly(land, result)

  field = land.field_at(@glider.position)?.name
  Landing { field, completes_tour: field == @airfield.name and @landmarks_left(land).is_empty() }
}
