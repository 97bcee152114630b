// The state that all connections share. A change runs on a draft, so if it panics, the state stays
// as it was and the other pilots carry on.
import shared_state { SharedState, Table, Tx, Visitor }
import tasks
import ./command { Command }
import ./outbox { Outbox }
import ./pilot { Pilot }
import ./sighting { Sighting }
import ./sky { Sky }
import ./valley { valley }

const output_added = tasks.Notify.new()

const introduction = """
  Round the abbey, the castle and the windmill, and land at home, with no engine.
  Sunlit fields release columns of rising air that you can't see. Look for storks
  or gliders circling, and circle where your climb reading turns positive. The
  columns lean with the wind, so aim upwind of anyone who's above you.
  Type launch to begin, or help for the commands.
  """

pub shared port SharedClub = SharedState<Club>

pub type Club { sky: Sky, pilots: Table<Text, Pilot> = Table() }

fn Club.visit_tables(edit self, edit visitor: Visitor) { @pilots.visit(edit visitor) }

pub fn new(seed: u64) -> SharedState<Club> {
  shared_state.new(Club { sky: Sky(valley, seed) }, Club.visit_tables)
}

// Returns false if the name is taken.
pub fn Club.join(edit self, edit tx: Tx, name: Str) -> Bool {
  if @pilots.has(name) { return false }
  @pilots.put(name, Pilot(name))
  @tell(edit tx, name, "Welcome, {name}. Pilots here: {@pilots.size()}.\n{introduction}")
  true
}

pub fn Club.leave(edit self, name: Str) { @pilots.remove(name) }

pub fn Club.obey(edit self, edit tx: Tx, name: Str, request: Command) {
  traffic = @traffic()
  @pilots.at_to_edit(name).obey(request, @sky.weather, traffic)
  tx.wake_all(output_signal(name))
}

// Moves the sky and every glider on by one tick.
pub fn Club.advance(edit self, edit tx: Tx) {
  flying = @pilots.keys_where((_, pilot) => pilot.flight is not none)
  circling = @gliders().filter(seen => seen.is_circling).map(seen => seen.position)
  @sky.advance(valley, circling)
  for name in flying {
    for news in @pilots.at_to_edit(name).advance(@sky.weather) { @tell_others(edit tx, name, news) }
  }

  // Everyone moves before anyone looks, so that they all see the same moment.
  traffic = @traffic()
  for name in flying {
    @pilots.at_to_edit(name).brief(@sky.weather, traffic)
    tx.wake_all(output_signal(name))
  }
}

fn Club.traffic(self) -> List<Sighting> { sighting.flocks(@sky.storks) + @gliders() }

// These are sorted, so that a seed's flights don't depend on the table's order.
fn Club.gliders(self) -> List<Sighting> {
  @pilots.keys()
    .sorted()
    .filter_map(
      name => @pilots.at(name).flight.map(flight => sighting.of_glider(name, flight.glider))
    )
}

fn Club.tell_others(edit self, edit tx: Tx, source: Str, line: Str) {
  for name in @pilots.keys() {
    if name != source { @tell(edit tx, name, line) }
  }
}

fn Club.tell(edit self, edit tx: Tx, name: Str, lines: Str) {
  @pilots.at_to_edit(name).outbox.add(lines)
  tx.wake_all(output_signal(name))
}

// This is woken when the pilot has something to be sent.
pub fn output_signal(name: Str) -> tasks.Notify { output_added.derive_from_text(name) }

pub fn Club.has_output(self, name: Str) -> Bool { not @pilots.at(name).outbox.text.is_empty() }

pub fn Club.take_outbox(edit self, name: Str) -> Outbox {
  replace(edit @pilots.at_to_edit(name).outbox, Outbox())
}
