// What a pilot can type.
import ./nature/geometry { Bearing, Compass, Distance, world_size }

pub type ReadingInterval = Int where 1 <= it <= 60  // In ticks.

// A command that only makes sense in the air.
pub type InFlight =
  | fly_toward(bearing: Bearing, distance: Distance)
  | fly_to(place: Text)
  | circle
  | fast
  | slow
  | land_at(field: Text)
  | fields
  | turnpoints

pub type Command =
  | launch(task: Text)
  | in_flight(InFlight)
  | every(ReadingInterval)
  | look
  | map
  | tasks
  | board(task: Text?)
  | help
  | quit

pub const help = """
  tasks           the tasks, with their turnpoints and lengths
  launch lesson   take a tow from the home field, to fly that task
  launch          the same, to fly the tour
  fly 270, fly w  glide on a bearing, or toward a point of the compass
  fly w 300       glide that many metres, and then circle
  fly abbey       glide to a landmark or a field, and then circle
  circle (c)      circle here, drifting with the wind
  fast, slow      glide at 130 km/h (13 to 1), or at 86 km/h (20 to 1)
  land ash        glide to a field and land there
  fields (f)      every field that a still-air glide would reach
  tour (t)        the way to each turnpoint that you have yet to round
  look (l)        the sun, the wind, and every stork and glider in sight
  map (m)         the valley, its places and the clouds' shadows
  board           the first three places on each task's board
  board lesson    the whole of that task's board
  every 5         get a climb reading every 5 ticks (1 to 60)
  help, quit
  """

// No course is longer than this, so it stands for "until the edge of the map".
const all_the_way = 2 * world_size

pub fn parse(line: [u8]) -> Command? {
  text = (try line.utf8()).lower_ascii()
  match text.words().list() {
    ["launch"] => :launch("tour")
    ["launch", task] => :launch(task)
    ["every", ticks] => :every(try ReadingInterval.of(try ticks.parse_digits(10)))
    ["look" | "l"] => :look
    ["map" | "m"] => :map
    ["tasks"] => :tasks
    ["board"] => :board(none)
    ["board", task] => :board(task)
    ["help" | "?"] => :help
    ["quit"] => :quit
    words => :in_flight(try parse_in_flight(words))
  }
}

fn parse_in_flight(words: [Str]) -> InFlight? {
  match words {
    ["fly", word] if parse_bearing(word) is some(bearing) => :fly_toward(bearing, all_the_way)
    ["fly", place] if not place.bytes.any(byte => byte.is_digit()) => :fly_to(place)
    ["fly", word, metres] => {
      :fly_toward(try parse_bearing(word), try Distance.of(try metres.parse_digits(10)))
    }
    ["circle" | "c"] => :circle
    ["fast"] => :fast
    ["slow"] => :slow
    ["land", field] => :land_at(field)
    ["fields" | "f"] => :fields
    ["tour" | "t"] => :turnpoints
    else => none
  }
}

fn parse_bearing(word: Str) -> Bearing? {
  if word == "360" { return 0 }
  if word.parse_digits(10) is some(degrees) { return Bearing.of(degrees) }
  Compass.all.first_where(
    point => point.label.equals_no_case_ascii(word) or point.name == word
  )?.bearing
}

expect parse(" MAP ") == :map
expect parse("launch") == :launch("tour")
expect parse("Launch Ridge") == :launch("ridge")
expect parse("fly 047") == :in_flight(:fly_toward(47, 48_000))
expect parse("fly 360") == :in_flight(:fly_toward(0, 48_000))
expect parse("fly NW 300") == :in_flight(:fly_toward(315, 300))
expect parse("fly south 0") == :in_flight(:fly_toward(180, 0))
expect parse("fly abbey") == :in_flight(:fly_to("abbey"))
expect parse("every 60") == :every(60)

test "a command that's out of range or out of shape is refused" {
  line = each("map please", "fly", "fly 361 5", "fly n -5", "fly n 48001", "every 0", "every 61")
  expect parse(line) is none
  expect parse("fly n 99999999999999999999999") is none
  expect parse([0xff]) is none
}

test "a word with a digit in it is flown only if it's a number from 0 to 360" (number: Int) {
  (prefix, suffix) = (each("", "+", "n", "é"), each("", ".5", "°", "ash"))
  request = parse("fly {prefix}{number}{suffix}")
  if prefix + suffix == "" and 0 <= number <= 360 {
    expect request == :in_flight(:fly_toward(number % 360, 48_000))
  } else {
    expect request is none
  }
}
