// One flight, from the end of the tow to the ground, and how much of the tour it has made.
import ./air { tick_seconds }
import ./geometry { Point }
import ./glider { Glider, Order }
import ./land { Land, metre }
import ./track { Fix, Track }
import ./weather { Weather }

const tow_height = 700 * metre
const landmark_radius = 500

// `field` is none in open country.
pub data Landing { field: Text? }

pub type Event = rounded(landmark: Text) | arrived | ended(Landing)

pub type Flight {
  pub readonly glider: Glider,
  pub readonly track: Track,
  pub readonly ticks: Size = 0,
  pub readonly rounded: List<Text> = [],  // The landmarks' names, in the order they were reached.
}

pub fn Flight.new(land: Land, airfield: Point) -> Flight {
  altitude = land.ground(airfield) + tow_height
  Flight { glider: Glider(airfield, altitude), track: Track(Fix { position: airfield, altitude }) }
}

pub fn Flight.time(self) -> Duration { Duration.from_seconds(@ticks * tick_seconds) }

pub fn Flight.steer(edit self, order: Order) {
  claim @glider.energy() == old @glider.energy()

  @glider.steer(order)
}

// Flies for one tick, and returns what happened.
pub fn Flight.advance(edit self, land: Land, weather: Weather) -> List<Event> {
  claim @glider.energy() - old @glider.energy()
    <= weather.air_at(old @glider.position, old @glider.altitude).lift * tick_seconds

  energy_before = @glider.energy()
  progress = @glider.fly(land, weather.air_at(@glider.position, @glider.altitude))
  @track.record(@glider.position, @glider.altitude, @glider.energy() - energy_before)
  @ticks += 1

  var events = List<Event>()
  for landmark in land.landmarks {
    is_near = landmark.position.is_within(landmark_radius, @glider.position)
    if is_near and not @rounded.has(landmark.name) {
      @rounded.push(landmark.name)
      events.push(:rounded(landmark.name))
    }
  }

  match progress {
    :flying => {}
    :arrived => events.push(:arrived)
    :landed | :hit_ground => {
      events.push(:ended(Landing { field: land.field_at(@glider.position)?.name }))
    }
  }

  events
}
