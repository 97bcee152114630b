// Puts what a pilot can see into words.
import ./chart { Chart }
import ./nature/air { Altitude, Wind, tick_seconds }
import ./nature/geometry { Offset, Point, nearest_compass }
import ./nature/land { Land, metre }
import ./nature/weather { Weather }
import ./sighting { Sighting }
import ./units

// The view from the cockpit, or from the ground at home.
pub data View { position: Point, altitude: Altitude, sightings: List<Sighting> }

pub fn View.describe(self, weather: Weather) -> Text {
  light = if weather.is_shaded(@position) { "in cloud shadow" } else { "in sunshine" }
  "The ground below is {light}. {wind(weather.wind)}\n{@list_sightings(@sightings.size)}"
}

pub fn View.list_sightings(self, limit: Size) -> Text {
  if @sightings.is_empty() { return "Nothing is in sight." }
  rows = @sightings.first_items(limit).map(seen => "\n  {@sighting(seen)}")
  more = @sightings.size - rows.size
  "In sight{if more > 0 { " (and {more} more)" } else { "" }}:{rows.join("")}"
}

fn View.sighting(self, seen: Sighting) -> Text {
  who = match seen.flier {
    :storks(count) => count.with_noun("stork", "storks")
    :glider(pilot) => "{pilot}'s glider"
  }

  doing = if seen.is_circling { "circling" } else { "gliding" }
  "{who} {doing}, {units.way(@position, seen.position)}, {level(seen.altitude - @altitude)}"
}

// An eye can't judge height to better than this.
const height_step = 50 * metre

fn level(difference: Int) -> Text {
  rough = (difference.abs() + height_step / 2) / height_step * height_step
  if rough == 0 { return "level with you" }
  "{units.height(rough)} {if difference > 0 { "above" } else { "below" }} you"
}

fn wind(blowing: Wind) -> Text {
  if blowing == Wind {} { return "There's no wind." }
  source = nearest_compass(Offset { east: -blowing.east, north: -blowing.north }.bearing())
  speed = F64(blowing.east).hypot(F64(blowing.north)) / F64(tick_seconds)
  "The wind is {speed.to_fixed(1)} m/s from the {source.label}."
}

pub fn View.map(self, land: Land, weather: Weather) -> Text {
  var picture = Chart(land)
  picture.shade('~', point => weather.is_shaded(point))
  picture.mark_places(land)
  for seen in @sightings {
    if seen.flier is :glider(_) {
      picture.mark(seen.position, '+')
    } else if seen.is_circling {
      picture.mark(seen.position, '%')
    }
  }

  picture.mark(@position, '@')
  key: List<Text> = ["~   cloud shadow", "%   storks circling", "+   another glider", "@   you"]
  "{picture.render(key)}\n{place_names(land)}"
}

fn place_names(land: Land) -> Text {
  landmarks = land.landmarks.map(landmark => landmark.name).join(" ")
  names = land.fields.map(field => field.name)
  fields = names.chunks(10).map(row => row.join(" ")).join("\n           ")
  "Landmarks: {landmarks}\nFields:    {fields}"
}

expect wind(Wind { east: 12, north: 9 }) == "The wind is 3.0 m/s from the SW."
expect wind(Wind {}) == "There's no wind."

expect [24, 25, -130].map(metres => level(metres * metre))
  == ["level with you", "50 m above you", "150 m below you"]
