// Puts what a pilot can know into words.
import ./air { Air }
import ./chart { Chart }
import ./flight { Event, Flight }
import ./geometry { nearest_compass }
import ./glider { Glider, Order }
import ./land { Land }
import ./units

// The climb is what the air gives less what the glider sinks, so a change of speed doesn't show.
pub fn reading(land: Land, flight: Flight, here: Air) -> Text {
  glider = flight.glider
  above_ground = glider.altitude - land.ground(glider.position)
  [
    units.clock(flight.time()),
    units.climb(here.lift - glider.pace.sink),
    "+".repeat(here.lift.ceil_div(1000)).pad_end(5),
    "{units.height(glider.altitude).pad_start(6)}, {units.height(above_ground)} above ground",
    activity(glider, here),
  ].join("  ")
}

fn activity(glider: Glider, here: Air) -> Text {
  if glider.course is some(course) {
    return "{if course.is_landing { "landing" } else { "gliding" }} {units.way(glider.position, course.line.to)}"
  }

  side = here.stronger else return "circling"
  "circling, stronger to the {nearest_compass(side).label}"
}

pub fn launch(flight: Flight) -> Text {
  "The tow lets you go at {units.height(flight.glider.altitude)}, circling over home."
}

pub fn order(glider: Glider, given: Order) -> Text {
  match given {
    :circle => "Circling."
    :fly_to(point) => "Gliding {units.way(glider.position, point)}."
    :land_at(point) => "Heading in to land, {units.way(glider.position, point)}."
    :speed_up => "You'll glide fast."
    :slow_down => "You'll glide at the speed that goes farthest."
  }
}

pub fn event(land: Land, flight: Flight, happened: Event) -> Text {
  match happened {
    :rounded(name) => "You round the {name}! That's {flight.rounded.size} of {land.landmarks.size}."
    :arrived => "You're there, and start to circle."
    :ended(landing) => {
      if landing.field is some(name) {
        "You land at {name}."
      } else {
        "You come down in open country."
      }
    }
  }
}

pub fn map(land: Land, flight: Flight?) -> Text {
  var picture = Chart(land)
  picture.mark_places(land)
  if flight?.glider is some(glider) { picture.mark(glider.position, '@') }
  "{picture.render(["@   you"])}\n{place_names(land)}"
}

fn place_names(land: Land) -> Text {
  landmarks = land.landmarks.map(landmark => landmark.name).join(" ")
  names = land.fields.map(field => field.name)
  fields = names.chunks(10).map(row => row.join(" ")).join("\n           ")
  "Landmarks: {landmarks}\nFields:    {fields}"
}
