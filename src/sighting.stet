// What can be seen of the others in the sky. A sighting says nothing of the air that they're in.
import ./glider { Glider }
import ./nature/air { Altitude }
import ./nature/geometry { Point }
import ./nature/stork { Stork }

pub const visibility = 5000

const flock_radius = 900

pub type Flier = storks(count: Size) | glider(pilot: Text)

pub data Sighting { flier: Flier, is_circling: Bool, position: Point, altitude: Altitude }

pub fn of_glider(pilot: Str, glider: Glider) -> Sighting {
  Sighting {
    flier: :glider(pilot),
    is_circling: glider.pace is :circling,
    position: glider.position,
    altitude: glider.altitude,
  }
}

// Storks that are close together and doing the same thing are seen as one flock.
pub fn flocks(storks: [Stork]) -> List<Sighting> {
  var groups = List<List<Stork>>()
  for bird in storks {
    if groups.find_where(group => flies_with(group[0], bird)) is some(at) {
      groups[at].push(bird)
    } else {
      groups.push([bird])
    }
  }

  groups.map(group => Sighting {
    flier: :storks(group.size),
    is_circling: group[0].is_circling(),
    position: Point {
      east: group.sum(bird => bird.position.east) / group.size,
      north: group.sum(bird => bird.position.north) / group.size,
    },
    altitude: group.sum(bird => bird.altitude) / group.size,
  })
}

fn flies_with(leader: Stork, bird: Stork) -> Bool {
  leader.is_circling() == bird.is_circling()
    and leader.position.is_within(flock_radius, bird.position)
}

// Those who circle come first, since they're the clues, and then the nearest.
pub fn seen_by(pilot: Str, position: Point, traffic: [Sighting]) -> List<Sighting> {
  claim every seen in result {
    traffic.has(seen) and position.is_within(visibility, seen.position)
  }

  var in_sight = traffic.filter(other => {
    position.is_within(visibility, other.position)
      and not (other.flier is :glider(name) and name == pilot)
  })

  in_sight.sort_by(other => (not other.is_circling, position.squared_distance_to(other.position)))
  in_sight
}
