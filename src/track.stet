// The record of where a flight went, and its two pictures.
import ./chart { Chart, Symbol }
import ./nature/air { Altitude, cloud_base }
import ./nature/geometry { Line, Point }
import ./nature/land { Land, metre }

// A flight can last for ever, so a long one keeps every second fix, and then every fourth.
const max_fixes = 512

pub data Fix { position: Point, altitude: Altitude, is_climbing: Bool = false }

pub type Track {
  earlier: List<Fix> = [],
  latest: Fix,
  ticks: Size = 0,
  ticks_per_fix: Int = 1,
  pub readonly distance: Size = 0,
  pub readonly highest: Altitude,
  pub readonly climbed: Size = 0,
}
  claim @earlier.size <= max_fixes

pub fn Track.new(start: Fix) -> Track { Track { latest: start, highest: start.altitude } }

// `gain` is the change in the glider's energy, so trading speed for height isn't a climb.
pub fn Track.record(edit self, position: Point, altitude: Altitude, gain: Int) {
  if @earlier.size == max_fixes {
    @earlier = List.filled_by(max_fixes / 2, index => @earlier[2 * index])
    @ticks_per_fix *= 2
  }

  if @ticks % @ticks_per_fix == 0 { @earlier.push(@latest) }
  @ticks += 1
  @distance += @latest.position.distance_to(position)
  @highest = max(@highest, altitude)
  @climbed += max(gain, 0)
  @latest = Fix { position, altitude, is_climbing: gain > 0 }
}

fn Track.fixes(self) -> List<Fix> { @earlier + [@latest] }

pub fn Track.from_above(self, land: Land) -> Text {
  fixes = @fixes()
  var picture = Chart(land)
  for index in 1..fixes.size {
    leg = Line(fixes[index - 1].position, fixes[index].position)
    for metres in 0..=leg.length by 200 { picture.mark(leg.at(metres), '*') }
  }

  for fix in fixes {
    if fix.is_climbing { picture.mark(fix.position, 'O') }
  }

  picture.mark_places(land)
  picture.mark(@latest.position, 'X')
  picture.render(["*   you glided", "O   you climbed", "X   the end"])
}

const profile_columns = 64
const band_height = 100 * metre

// Draws height against time, with the ground that was underneath.
pub fn Track.from_the_side(self, land: Land) -> Text {
  fixes = @fixes()
  samples = List.filled_by(
    profile_columns,
    column => fixes[column * (fixes.size - 1) / (profile_columns - 1)],
  )
  var rows = List<Text>()
  for band in reverse 0..=max(@highest, cloud_base - 1) / band_height {
    label = if band % 5 == 0 { "{band * band_height / metre} m" } else { "" }
    var row = "{label.pad_start(6)} |"
    for fix in samples { row.push(profile_symbol(land, fix, band)) }
    rows.push(row.trim_end())
  }

  rows.join("\n")
}

fn profile_symbol(land: Land, fix: Fix, band: Int) -> Symbol {
  if fix.altitude / band_height == band {
    return if fix.is_climbing { 'O' } else { '*' }
  }

  if land.ground(fix.position) >= band * band_height { '#' } else { ' ' }
}
