// The client's side of a scene. Most scenes call a connection by a name, and it's opened when
// they first use it. Those that need to half close one, or to see just how it ends, use `connect`.
import net
import tasks
import server/scenarios { send_sigterm, wait, write_bytes, write_bytes_until }

pub const greeting = "Circling With Storks. What's your name, pilot?\n"

// Sends text on the named connection, which stays open, and returns what arrives within a second.
pub fn send(connection: Str, text: Str) -> Text {
  write_bytes(connection, text, 1s).bytes().utf8_lossy()
}

pub fn receive(connection: Str) -> Text { send(connection, "") }

// Sends text, and returns all that arrives until `wanted` has.
pub fn send_until(connection: Str, text: Str, wanted: Str) -> Text {
  reply = write_bytes_until(connection, text, 10m, so_far => so_far.bytes().contains(wanted))
  expect reply.bytes().contains(wanted)
  reply.bytes().utf8_lossy()
}

pub fn join(name: Str) { expect send(name, "{name}\n").contains("Welcome, {name}.") }

pub fn connect() -> net.Conn { net.connect("127.0.0.1", scenarios.port) }

// Returns what has arrived on a connection that's still open.
pub fn read_so_far(client: net.Conn) -> Text {
  var received = List<u8>()
  loop {
    bytes = tasks.limit_waits(100ms, () => client.next()) catch failure {
      expect failure.cause == :timed_out
      return received.utf8_lossy()
    }

    received.extend(bytes else panic("the connection was closed"))
  }
}

// Fails if the connection is reset.
pub fn read_to_end(client: net.Conn) -> Text {
  var received = List<u8>()
  while client.next() is some(bytes) { received.extend(bytes) }
  received.utf8_lossy()
}

pub fn reading_times(log: Str) -> List<Text> {
  log.lines().filter(line => line.contains("above ground")).map(line => "{line[..5]}")
}

// The ways for a connection to end while its pilot is still reading.
pub table Parting | goodbye: Str {
  quit            | "Goodbye.\n"
  end_of_input    | ""
  shutdown        | "The airfield is closing. Goodbye.\n"
  silence         | "You've been silent for too long. Goodbye.\n"
}

// A silence passes while the scene reads on, in `read_to_end`.
pub fn Parting.begin(self, clients: [net.Conn]) {
  match self {
    :quit => for client in clients { client.add("\nquit\n".bytes) }
    :end_of_input => for client in clients { Net.shutdown(client) }
    :shutdown => {
      wait(1s)  // This lets the server read what it has been sent.
      send_sigterm()
    }
    :silence => {}
  }
}
