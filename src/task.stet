// A task: the turnpoints that a flight has to round before it lands at home.
import ./nature/geometry { Point }

pub data Turnpoint { name: Text, position: Point }

pub data Task { name: Text, turnpoints: List<Turnpoint>, is_ordered: Bool }

pub fn Task.length(self, home: Point) -> F64 { @way_to_go(home, @turnpoints, home) }

// The shortest route that the task allows through the turnpoints that are left, in metres.
pub fn Task.way_to_go(self, from: Point, left: [Turnpoint], home: Point) -> F64 {
  claim terminates
  decreases left.size

  routes = @may_come_next(left).map(next => {
    rest = left.filter(other => other != next)

    // allow(deep-input): it goes one level down for each turnpoint, and the tasks are constants.
    leg(from, next.position) + @way_to_go(next.position, rest, home)
  })

  routes.min_by(metres => metres) else leg(from, home)
}

// `left` is in the task's own order.
pub fn Task.may_come_next(self, left: [Turnpoint]) -> [Turnpoint] {
  if @is_ordered { left.first_items(1) } else { left }
}

// Point.distance_to would round each leg up, and that could tip a score by 0.1 km.
fn leg(from: Point, to: Point) -> F64 { F64(from.squared_distance_to(to)).sqrt() }
