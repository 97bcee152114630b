// The state that all connections share. A change runs on a draft, so if a command panics, the state
// stays as it was and the other pilots carry on. A panic in a tick ends the server.
import shared_state { SharedState, Table, Tx, Visitor }
import tasks
import ./board { Boards }
import ./command { Command }
import ./flight { Flight }
import ./nature/geometry { Point }
import ./nature/sky { Sky }
import ./nature/weather { Weather }
import ./outbox { Outbox }
import ./pilot { Pilot, is_a_tick_of_flight }
import ./report
import ./score { Result }
import ./sighting { Sighting }
import ./valley { valley }

const output_added = tasks.Notify.new()

const introduction = """
  Round the abbey, the castle and the windmill, and land at home, with no engine.
  Sunlit fields release columns of rising air that you can't see. Look for storks
  or gliders circling, and circle where your climb reading turns positive. The
  columns lean with the wind, so aim upwind of anyone who's above you.
  New here? Type launch lesson for a short task, or tasks to see them all.
  Type launch to begin the tour, or help for the commands.
  """

pub shared port SharedClub = SharedState<Club>

pub type Club { sky: Sky, pilots: Table<Text, Pilot> = Table(), boards: Boards = Boards() }
  // Only a tick moves a glider that's in the air, or changes its height or speed.
  claim every method except [advance, fly_gliders] { @has_gliders_where(old self) }

  // Only a tick changes the boards, and nothing worsens a result on one.
  claim every method except [advance, post_results] { @boards.have_the_rows_of(old @boards) }
  claim every method { @boards.keep_the_results_of(old @boards) }

  // A pilot flies under the name that was signed in.
  claim every name: Text {
    if @pilots.get(name) is some(pilot) { pilot.name == name }
  }

spec fn Club.flight_of(self, name: Str) -> read Flight? { (try @pilots.get(name)).flight }

spec fn Club.has_gliders_where(self, earlier: Club) -> Bool {
  every name: Text {
    if earlier.flight_of(name) is some(before) and @flight_of(name) is some(after) {
      after.glider.is_where(before.glider)
    }
  }
}

spec fn Club.has_same_flights(self, earlier: Club) -> Bool {
  identical(@sky, earlier.sky)
    and every name: Text { identical(@flight_of(name), earlier.flight_of(name)) }
}

// Whether this pilot is on the ground, or else has flown just one tick in the present weather.
spec fn Club.has_flown(self, name: Str, earlier: Club) -> Bool {
  after = @flight_of(name) else return true
  earlier.flight_of(name) is some(before) and is_a_tick_of_flight(before, after, @sky.weather)
}

spec fn Club.is_about_to_score(self, flown: Result, weather: Weather) -> Bool {
  @pilots.get(flown.pilot) is some(pilot) and pilot.is_about_to_score(flown, weather)
}

spec fn Club.has_glider_circling_at(self, spot: Point) -> Bool {
  any name: Text {
    @flight_of(name) is some(flight)
      and flight.glider.pace is :circling
      and flight.glider.position == spot
  }
}

// Whether the sky, and every pilot but this one, are just as they were.
spec fn Club.has_only_changed(self, name: Str, earlier: Club) -> Bool {
  identical(@sky, earlier.sky) and every other: Text {
    other == name or identical(@pilots.get(other), earlier.pilots.get(other))
  }
}

fn Club.visit_tables(edit self, edit visitor: Visitor) {
  @pilots.visit(edit visitor)
  @boards.visit_tables(edit visitor)
}

pub fn new(seed: u64) -> SharedState<Club> {
  shared_state.new(Club { sky: Sky(valley, seed) }, Club.visit_tables)
}

// Returns false if the name is taken.
pub fn Club.join(edit self, edit tx: Tx, name: Str) -> Bool {
  claim result == not (old @pilots).has(name)
  claim if result { @pilots.has(name) and @flight_of(name) is none }
  claim @has_only_changed(name, old self) and (result or identical(self, old self))

  if @pilots.has(name) { return false }
  @pilots.put(name, Pilot(name))
  @tell(edit tx, name, "Welcome, {name}. Pilots here: {@pilots.size()}.\n{introduction}")
  true
}

pub fn Club.leave(edit self, name: Str) {
  claim @has_only_changed(name, old self) and not @pilots.has(name)

  @pilots.remove(name)
}

pub fn Club.obey(edit self, edit tx: Tx, name: Str, request: Command) {
  claim @has_only_changed(name, old self)

  traffic = @traffic()
  @pilots.at_to_edit(name).obey(request, @sky.weather, traffic, @boards)
  tx.wake_all(output_signal(name))
}

// Moves the sky and every glider on by one tick.
pub fn Club.advance(edit self, edit tx: Tx) {
  claim every name: Text { @has_flown(name, old self) }
  claim Sky.advance.calls.size == 1

  // A new row is the result of a flight that has just landed, under that name and on that task.
  claim every task: Text {
    every row in @boards.rows(task) {
      (old @boards).rows(task).has(row)
        or (row.task == task and (old self).is_about_to_score(row, @sky.weather))
    }
  }

  // The storks are shown exactly the gliders that are circling.
  claim before Sky.advance(circling_gliders: spots) {
    every spot: Point { spots.has(spot) == (old self).has_glider_circling_at(spot) }
  }

  flying = @pilots_in_the_air()
  circling = @gliders().filter(seen => seen.is_circling).map(seen => seen.position)
  @sky.advance(valley, circling)
  results = @fly_gliders(edit tx, flying)
  @post_results(edit tx, results)

  // Everyone moves before anyone looks, so that they all see the same moment.
  @brief_pilots(edit tx, flying)
}

fn Club.pilots_in_the_air(self) -> Set<Text> {
  claim every name: Text { result.has(name) == (@flight_of(name) is not none) }

  names = @pilots.keys_where((_, pilot) => pilot.flight is not none)
  prove every name in names {
    @pilots.get(name) is some(pilot) and pilot.flight is not none
  }

  prove every name: Text {
    names.has(name) == (@pilots.get(name) is some(pilot) and pilot.flight is not none)
  }

  Set.of(names)
}

// Returns the results of those that land.
fn Club.fly_gliders(edit self, edit tx: Tx, flying: Set<Text>) -> List<Result> {
  claim identical(@sky, old @sky)
  claim every flown in result { (old self).is_about_to_score(flown, @sky.weather) }
  claim every name: Text {
    if flying.has(name) {
      @has_flown(name, old self)
    } else {
      identical(@flight_of(name), (old self).flight_of(name))
    }
  }

  var results = List<Result>()
  for name in flying {
    invariant identical(@sky, old @sky)
    invariant every flown in results { (old self).is_about_to_score(flown, @sky.weather) }
    invariant every other: Text {
      if flying.has(other) and not _rest.has(other) {
        @has_flown(other, old self)
      } else {
        identical(@flight_of(other), (old self).flight_of(other))
      }
    }

    outcome = @pilots.at_to_edit(name).advance(@sky.weather)
    if outcome.flown is some(flown) { results.push(flown) }
    spec moved = self
    for news in outcome.news {
      invariant @has_same_flights(moved)

      @tell_others(edit tx, name, news)
    }
  }

  results
}

// The best go first, so no later result of this tick can take a place that has been announced.
fn Club.post_results(edit self, edit tx: Tx, take results: List<Result>) {
  claim @has_same_flights(old self)
  claim every task: Text {
    every row in @boards.rows(task) {
      (old @boards).rows(task).has(row) or (row.task == task and (old results).has(row))
    }
  }

  results.sort_with((one, other) => one.ranks_before(other))
  for flown in results {
    placing = @boards.enter(flown) else continue
    @tell(edit tx, flown.pilot, report.rank_on_board(flown.task, placing.place))
    if placing.takes_lead { @tell_others(edit tx, flown.pilot, report.new_leader(flown)) }
  }
}

fn Club.brief_pilots(edit self, edit tx: Tx, flying: Set<Text>) {
  claim @has_same_flights(old self)

  traffic = @traffic()
  for name in flying {
    @pilots.at_to_edit(name).brief(@sky.weather, traffic)
    tx.wake_all(output_signal(name))
  }
}

fn Club.traffic(self) -> List<Sighting> { sighting.flocks(@sky.storks) + @gliders() }

// These are sorted, so that a seed's flights don't depend on the table's order.
fn Club.gliders(self) -> List<Sighting> {
  claim every spot: Point {
    result.any(seen => seen.is_circling and seen.position == spot) == @has_glider_circling_at(spot)
  }

  names = @pilots.keys().sorted()
  prove every name: Text { names.has(name) == @pilots.has(name) }
  names.filter_map(
    name => @pilots.at(name).flight.map(flight => sighting.of_glider(name, flight.glider))
  )
}

fn Club.tell_others(edit self, edit tx: Tx, source: Str, line: Str) {
  claim @has_same_flights(old self)

  for name in @pilots.keys() {
    if name != source { @tell(edit tx, name, line) }
  }
}

fn Club.tell(edit self, edit tx: Tx, name: Str, lines: Str) {
  @pilots.at_to_edit(name).outbox.add(lines)
  tx.wake_all(output_signal(name))
}

// This is woken when the pilot has something to be sent.
pub fn output_signal(name: Str) -> tasks.Notify { output_added.derive_from_text(name) }

pub fn Club.has_output(self, name: Str) -> Bool { not @pilots.at(name).outbox.text.is_empty() }

pub fn Club.take_outbox(edit self, name: Str) -> Outbox {
  claim @has_only_changed(name, old self)

  @pilots.at_to_edit(name).outbox.drain()
}

// Takes all that's left to send to a pilot whose connection is ending, down to the flight's trace.
pub fn Club.take_last_outbox(edit self, name: Str) -> Outbox {
  claim @has_only_changed(name, old self) and @flight_of(name) is none

  @pilots.at_to_edit(name).end_flight()
  @take_outbox(name)
}
