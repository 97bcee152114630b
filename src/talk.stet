// Handles one connection: it asks for a name, and then passes lines between the pilot and the club.
import net
import shared_state
import tasks
import server/listener
import ./club { SharedClub }
import ./command
import ./line_reader { LineReader, max_line_size }
import ./outbox { max_outbox_size }

const max_pilots = 500
const max_name_size = 16

// This is for all of a client's tries and our replies together, so it can't hold a seat by
// stalling.
const time_to_give_name = 1m

// A pilot may be silent for a whole glide, or while waiting for a friend.
const pilot_idle_timeout = 30m

// A shutdown waits for this, so it's short.
const time_to_send_last_lines = 2s

const not_a_name = "A name is 1 to {max_name_size} letters, from a to z. Goodbye.\n"
const too_late = "You didn't sign in within a minute. Goodbye.\n"
const too_quiet = "You've been silent for too long. Goodbye.\n"

pub const options: listener.Options = listener.Options {
  max_connections: max_pilots,
  files_per_connection: 0,
  memory_per_connection: 2 * max_outbox_size,
  shutdown_timeout: 4s,
  limits: tasks.Limits { cpu: :per_slice(10s), memory: 16 << 20 },

  // In an overload, that queue holds up busy connections for seconds while their gliders fly on.
  queues_new_callers: false,
}

// However a connection ends, its Member is dropped, and that frees the name.
unique type Member { name: Text } cleanup leave(name)

fn leave(name: Str) {
  shared_state.change(SharedClub, (state, _) => state.leave(name))
}

// This and `send_goodbye` decide how a connection ends. After a return, the listener just closes
// it. After a failure, it calls `send_goodbye` first.
pub fn handle_connection(edit connection: listener.Connection) {
  // A connection only commands, and only hears, the pilot that it signed in.
  claim before club.Club.obey(name: pilot) { club.Club.join(name: pilot) returned true }
  claim before club.Club.take_outbox(name: pilot) { club.Club.join(name: pilot) returned true }
  claim before club.Club.take_last_outbox(name: pilot) { club.Club.join(name: pilot) returned true }

  signed_in = tasks.limit_waits(time_to_give_name, () => {
    member = sign_in(edit connection)

    // There's no second try, since the client may speak some other protocol.
    if member is none { connection.send(not_a_name) }
    member
  }) catch reason {
    if reason is :idle { send_last_lines(edit connection, too_late) }

    // After a return, the listener would keep a late client for seconds more if it went on typing.
    fail reason
  }

  member = signed_in else return
  connection.idle_timeout = pilot_idle_timeout
  serve_pilot(edit connection, member.name) catch reason {
    // After these, the client may still be reading.
    if reason is :idle | :draining | :closed {
      outbox = shared_state.change(SharedClub, (state, _) => state.take_last_outbox(member.name))
      send_last_lines(edit connection, outbox.text)
    }

    if reason is :idle { send_last_lines(edit connection, too_quiet) }
    fail reason
  }
}

pub fn send_goodbye(socket: net.Conn, reason: listener.EndReason) {
  match reason {
    :full => _ = Net.write(socket, "The sky is full. Try again later.\n")
    :draining => _ = Net.write(socket, "The airfield is closing. Goodbye.\n")
    :too_long => _ = Net.write(socket, "That line is too long. Goodbye.\n")
    :idle => {}  // It has been said, since only handle_connection knows which time ran out.
    :stopped(_) | :closed | :aborted => {}
  }
}

fn send_last_lines(edit connection: listener.Connection, text: Str) {
  tasks.uncanceled(time_to_send_last_lines, () => {
    connection.send(text)
    connection.flush()
    connection.mark_idle()
  })
}

// Asks until it's given a name that's free. Returns none for a line that isn't a name.
fn sign_in(edit connection: listener.Connection) -> Member? {
  // Asking for a name that's taken doesn't sign its holder out.
  claim if succeeds { club.Club.leave never called }
  claim if succeeds and result is some(member) { club.Club.join(name: member.name) returned true }

  connection.send("Circling With Storks. What's your name, pilot?\n")
  loop {
    connection.mark_idle()
    name = try parse_name(connection.read_line(max_line_size))
    if shared_state.change(SharedClub, (state, tx) => state.join(edit tx, name)) {
      return Member { name }
    }

    connection.send("That name is taken. Try another.\n")
  }
}

// Other pilots are shown the name, so it mustn't be able to pass for anything else.
fn parse_name(line: [u8]) -> Text? {
  name = (try line.utf8()).trim().lower_ascii()
  is_name = 1 <= name.size <= max_name_size and name.bytes.all(byte => byte is 'a'..='z')
  if is_name { name } else { none }
}

// Returns once the outbox has ended with a goodbye of its own, after `quit` or an overflow.
fn serve_pilot(edit connection: listener.Connection, name: Str) {
  var reader = LineReader(name)
  loop {
    outbox = shared_state.change(SharedClub, (state, _) => state.take_outbox(name))
    connection.send(outbox.text)
    if outbox.is_last { return }

    connection.mark_idle()
    match reader.next(edit connection) {
      :line(line) => obey_line(edit connection, name, line)
      :end_of_long_line => connection.send("That line is too long.\n")
      :output_waiting | :part_of_long_line => {}
    }
  }
}

fn obey_line(edit connection: listener.Connection, name: Str, line: [u8]) {
  if line.trim().is_empty() { return }

  // A slip of the fingers mustn't end a flight.
  request =
    command.parse(line) else return connection.send("Say again? Type help for the commands.\n")
  shared_state.change(SharedClub, (state, tx) => state.obey(edit tx, name, request))
}
