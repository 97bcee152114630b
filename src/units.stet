// How numbers are written for pilots.
import ./nature/geometry { Bearing, Point, nearest_compass }
import ./nature/land { metre }

pub fn height(millimetres: Int) -> Text { "{millimetres / metre} m" }

pub fn distance(metres: Int) -> Text {
  if metres < 1000 { "{metres} m" } else { kilometres((metres + 50) / 100) }
}

pub fn kilometres(tenths_of_km: Size) -> Text { "{tenths(tenths_of_km)} km" }

// It rounds to the nearest.
pub fn to_tenths_of_km(metres: F64) -> Size {
  (metres / 100.0).round().to_int() else panic("the map is small")
}

pub fn climb(millimetres_a_second: Int) -> Text {
  rate = millimetres_a_second / 100
  "{if rate < 0 { "-" } else { "+" }}{tenths(rate.abs())} m/s"
}

fn tenths(count: Size) -> Text { "{count / 10}.{count % 10}" }

pub fn direction(bearing: Bearing) -> Text {
  "{bearing.zero_pad(3)} {nearest_compass(bearing).label}"
}

pub fn way(from: Point, to: Point) -> Text {
  if from == to { return "right here" }
  "{distance(from.distance_to(to))} at {direction(from.bearing_to(to))}"
}

pub fn clock(time: Duration) -> Text {
  "{(time.seconds() / 60).zero_pad(2)}:{(time.seconds() % 60).zero_pad(2)}"
}

pub fn ordinal(number: Int) -> Text {
  suffix = match number % 10 {
    _ if number % 100 is 11..=13 => "th"
    1 => "st"
    2 => "nd"
    3 => "rd"
    else => "th"
  }

  "{number}{suffix}"
}

expect [1, 2, 3, 4, 11, 12, 13, 20].map(ordinal).join(" ") == "1st 2nd 3rd 4th 11th 12th 13th 20th"
expect [climb(-900), climb(-50), climb(2340)] == ["-0.9 m/s", "+0.0 m/s", "+2.3 m/s"]
expect [distance(999), distance(1000), distance(12_960)] == ["999 m", "1.0 km", "13.0 km"]
expect way(Point { east: 0, north: 0 }, Point { east: 3000, north: 4000 }) == "5.0 km at 037 NE"
expect [clock(65s), clock(2h)] == ["01:05", "120:00"]
