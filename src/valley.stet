// The one piece of country that everybody flies over.
import ./nature/geometry { Point }
import ./nature/land { Crop, Elevation, Field, Land, Landmark, metre }
import ./task { Task, Turnpoint }

// Every flight begins here, and a task ends here.
pub const home = field("home", 9.0, 8.4, :meadow)

// The map shows a field by its first letter, so each has a different one.
const fields: List<Field> = [
  field("ash", 2.2, 2.6, :wheat),
  field("barley", 6.4, 4.2, :stubble),
  field("clover", 11.2, 2.4, :meadow),
  field("dell", 15.6, 3.4, :wheat),
  field("elm", 19.8, 5.6, :stubble),
  field("flax", 2.8, 7.6, :stubble),
  field("gorse", 11.4, 6.4, :stubble),
  home,
  field("ivy", 18.4, 9.4, :wheat),
  field("juniper", 22.4, 10.4, :meadow),
  field("kiln", 6.2, 10.6, :wheat),
  field("larch", 10.2, 11.6, :stubble),
  field("millet", 2.2, 12.6, :meadow),
  field("nettle", 14.8, 12.6, :stubble),
  field("oats", 20.2, 13.6, :stubble),
  field("poppy", 4.8, 15.4, :stubble),
  field("quince", 11.8, 15.4, :wheat),
  field("rye", 17.2, 16.6, :wheat),
  field("sorrel", 22.2, 17.6, :meadow),
  field("thistle", 1.8, 18.6, :wheat),
  field("upland", 8.2, 22.4, :stubble),
  field("vetch", 13.8, 19.6, :stubble),
  field("willow", 18.6, 20.4, :stubble),
  field("yarrow", 4.8, 20.4, :wheat),
  field("zinnia", 12.8, 22.6, :meadow),
]

const landmarks: List<Landmark> = [
  Landmark { name: "abbey", position: at(2.8, 21.6) },
  Landmark { name: "castle", position: at(21.2, 21.4) },
  Landmark { name: "windmill", position: at(21.2, 2.6) },
]

data Hill { summit: Point, height: Elevation, radius: Int }

const valley_floor = 150 * metre

// A ridge stands between home and the windmill, and a massif between the abbey and the castle.
const hills: List<Hill> = [
  Hill { summit: at(14.2, 6.4), height: 520 * metre, radius: 2600 },
  Hill { summit: at(15.2, 9.0), height: 640 * metre, radius: 2800 },
  Hill { summit: at(8.4, 16.2), height: 560 * metre, radius: 3000 },
  Hill { summit: at(9.4, 19.2), height: 820 * metre, radius: 3400 },
  Hill { summit: at(16.2, 23.4), height: 480 * metre, radius: 2800 },
  Hill { summit: at(0.0, 9.8), height: 400 * metre, radius: 2600 },
  Hill { summit: at(24.0, 7.0), height: 450 * metre, radius: 2800 },
]

pub const valley: Land = land.survey(fields, landmarks, point => elevation(point))

pub proof fn field_names_differ() {
  claim every name: Text { valley.fields.count(one => one.name == name) <= 1 }
}

pub const all_tasks: List<Task> = [
  Task { name: "lesson", turnpoints: turnpoints(["barley", "gorse", "larch"]), is_ordered: true },
  Task {
    name: "ridge",
    turnpoints: turnpoints(["nettle", "windmill", "clover"]),
    is_ordered: true,
  },
  Task { name: "tour", turnpoints: turnpoints(["abbey", "castle", "windmill"]), is_ordered: false },
]

pub fn task_named(name: Str) -> read Task? { all_tasks.first_where(task => task.name == name) }

fn turnpoints(names: [Str]) -> List<Turnpoint> {
  names.map(name => Turnpoint {
    name,
    position: valley.place_named(name) else panic("no such place"),
  })
}

fn elevation(point: Point) -> Elevation { valley_floor + hills.sum(hill => hill.height_at(point)) }

// A hill is shaped like a bell.
fn Hill.height_at(self, point: Point) -> Int {
  whole = @radius * @radius
  inside = max(whole - @summit.squared_distance_to(point), 0)
  @height * inside / whole * inside / whole
}

fn field(name: Str, east_km: F64, north_km: F64, crop: Crop) -> Field {
  Field { name, position: at(east_km, north_km), crop }
}

fn at(east_km: F64, north_km: F64) -> Point {
  Point { east: in_metres(east_km), north: in_metres(north_km) }
}

fn in_metres(km: F64) -> Int {
  (km * 1000.0).round().to_int() else panic("the map is small")
}

expect Set.of(fields.map(each_field => each_field.name[0])).size == fields.size
expect valley.ground(home.position) == valley_floor
expect valley.place_named("castle") == Point { east: 21_200, north: 21_400 }
expect valley.place_named("home") == home.position
expect valley.place_named("atlantis") is none
expect valley.field_at(home.position.toward(90, 300))?.name == "home"
expect valley.field_at(home.position.toward(90, 301)) is none
