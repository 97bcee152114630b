// One flight, from the end of the tow to the ground, and how much of the tour it has made.
import ./air { tick_seconds }
import ./glider { Glider, Order }
import ./land { Field, Land, Landmark, metre }
import ./track { Fix, Track }
import ./weather { Weather }

const tow_height = 700 * metre
const landmark_radius = 500

// `field` is none in open country.
pub data Landing { field: Text?, completes_tour: Bool = false }

pub type Event = rounded(landmark: Text) | arrived | ended(Landing)

pub type Flight {
  pub readonly glider: Glider,
  airfield: Field,
  pub readonly track: Track,
  pub readonly ticks: Size = 0,
  pub readonly rounded: List<Text> = [],  // The landmarks' names, in the order they were reached.
}

pub fn Flight.new(land: Land, airfield: Field) -> Flight {
  altitude = land.ground(airfield.position) + tow_height
  Flight {
    glider: Glider(airfield.position, altitude),
    airfield,
    track: Track(Fix { position: airfield.position, altitude }),
  }
}

pub fn Flight.time(self) -> Duration { Duration.from_seconds(@ticks * tick_seconds) }

pub fn Flight.steer(edit self, order: Order) {
  claim @glider.energy() == old @glider.energy()

  @glider.steer(order)
}

// Flies for one tick, and returns what happened.
pub fn Flight.advance(edit self, land: Land, weather: Weather) -> List<Event> {
  claim @glider.energy() - old @glider.energy()
    <= weather.air_at(old @glider.position, old @glider.altitude).lift * tick_seconds

  energy_before = @glider.energy()
  progress = @glider.fly(land, weather.air_at(@glider.position, @glider.altitude))
  @track.record(@glider.position, @glider.altitude, @glider.energy() - energy_before)
  @ticks += 1

  var events = List<Event>()
  for landmark in @landmarks_left(land) {
    if landmark.position.is_within(landmark_radius, @glider.position) {
      @rounded.push(landmark.name)
      events.push(:rounded(landmark.name))
    }
  }

  match progress {
    :flying => {}
    :arrived => events.push(:arrived)
    :landed | :hit_ground => events.push(:ended(@landing(land)))
  }

  events
}

pub fn Flight.landmarks_left(self, land: Land) -> List<Landmark> {
  land.landmarks.filter(landmark => not @rounded.has(landmark.name))
}

// A tour rounds every landmark, in any order, and ends where it began.
fn Flight.landing(self, land: Land) -> Landing {
  field = land.field_at(@glider.position)?.name
  Landing { field, completes_tour: field == @airfield.name and @landmarks_left(land).is_empty() }
}
