// The state that all connections share. A change runs on a draft, so if it panics, the state stays
// as it was and the other pilots carry on.
import shared_state { SharedState, Table, Tx, Visitor }
import tasks
import ./command { Command }
import ./outbox { Outbox }
import ./report
import ./valley { valley }

const output_added = tasks.Notify.new()

pub shared port SharedClub = SharedState<Club>

type Pilot { outbox: Outbox = Outbox() }

pub type Club { pilots: Table<Text, Pilot> = Table() }

fn Club.visit_tables(edit self, edit visitor: Visitor) { @pilots.visit(edit visitor) }

pub fn new() -> SharedState<Club> { shared_state.new(Club {}, Club.visit_tables) }

// Returns false if the name is taken.
pub fn Club.join(edit self, edit tx: Tx, name: Str) -> Bool {
  if @pilots.has(name) { return false }
  @pilots.put(name, Pilot {})
  @tell(edit tx, name, "Welcome, {name}. Pilots here: {@pilots.size()}.")
  true
}

pub fn Club.leave(edit self, name: Str) { @pilots.remove(name) }

pub fn Club.obey(edit self, edit tx: Tx, name: Str, request: Command) {
  reply = match request {
    :map => report.map(valley)
    :help => command.help
    :quit => return @pilots.at_to_edit(name).outbox.close()
  }

  @tell(edit tx, name, reply)
}

pub fn Club.tell(edit self, edit tx: Tx, name: Str, lines: Str) {
  @pilots.at_to_edit(name).outbox.add(lines)
  tx.wake_all(output_signal(name))
}

// This is woken when the pilot has something to be sent.
pub fn output_signal(name: Str) -> tasks.Notify { output_added.derive_from_text(name) }

pub fn Club.has_output(self, name: Str) -> Bool { not @pilots.at(name).outbox.text.is_empty() }

pub fn Club.take_outbox(edit self, name: Str) -> Outbox {
  replace(edit @pilots.at_to_edit(name).outbox, Outbox())
}
