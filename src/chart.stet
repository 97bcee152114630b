// Draws the land in characters, with north at the top.
import ./nature/geometry { Point, world_size }
import ./nature/land { Elevation, Land, metre }

// A character is about twice as tall as it's wide.
const columns = 48
const rows = 24
const cell_width = world_size / columns
const cell_height = world_size / rows

const land_key: List<Text> = [
  "24 km square, north up",
  ".   ground over 250 m",
  ":   ground over 500 m",
  "^   ground over 750 m",
  "a-z field",
  "A-Z landmark",
]

pub type Symbol = u8 where ' ' <= it <= '~'

pub type Chart { cells: List<Symbol> } where cells.size == columns * rows

// Begins with just the hills. Whatever is drawn later covers what was drawn before.
pub fn Chart.new(land: Land) -> Chart {
  Chart { cells: List.filled_by(columns * rows, cell => relief(land.ground(centre_of(cell)))) }
}

fn relief(ground: Elevation) -> Symbol { " .:^"[min(ground / (250 * metre), 3)] }

fn centre_of(cell: Int) -> Point {
  Point {
    east: cell % columns * cell_width + cell_width / 2,
    north: world_size - cell / columns * cell_height - cell_height / 2,
  }
}

pub fn Chart.mark(edit self, point: Point, symbol: Symbol) {
  column = min(point.east / cell_width, columns - 1)
  row = rows - 1 - min(point.north / cell_height, rows - 1)
  @cells[row * columns + column] = symbol
}

pub fn Chart.shade(edit self, symbol: Symbol, covers: fn(Point) -> Bool) {
  for cell in 0..columns * rows {
    if covers(centre_of(cell)) { @cells[cell] = symbol }
  }
}

pub fn Chart.mark_places(edit self, land: Land) {
  for field in land.fields { @mark(field.position, field.name[0]) }
  for landmark in land.landmarks { @mark(landmark.position, landmark.name[0].upper_ascii()) }
}

// `key` explains the caller's own symbols, and is printed beside the map.
pub fn Chart.render(self, key: [Text]) -> Text {
  captions = land_key + key
  border = "+{"-".repeat(columns)}+"
  var text = "{border}\n"
  for row in 0..rows {
    text.push('|')
    for symbol in @cells[row * columns..(row + 1) * columns] { text.push(symbol) }
    text.add(if captions.get(row) is some(caption) { "| {caption}\n" } else { "|\n" })
  }

  text + border
}

test "each corner of the land is drawn in that corner of the map" {
  var chart = Chart(land.survey([], [], _ => 0))
  chart.mark(Point { east: 0, north: world_size }, '1')
  chart.mark(Point { east: world_size, north: world_size }, '2')
  chart.mark(Point { east: 0, north: 0 }, '3')
  chart.mark(Point { east: world_size, north: 0 }, '4')
  picture = chart.render([])
  expect picture.lines()[1] == "|1{" ".repeat(46)}2| 24 km square, north up"
  expect picture.lines()[24] == "|3{" ".repeat(46)}4|"
}
