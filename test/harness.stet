// What the scripts here and in slow/ share. Each is run with the built server's path in PROGRAM,
// and a free port in PORT.
import exec
import net
import settings
import tasks

pub const max_pilots = 500

pub type Server { process: exec.Child, port: net.Port }

// Returns once the server is listening.
pub fn start_server(tick: Duration) -> Server {
  program = Env.get("PROGRAM") else panic("PROGRAM isn't set")
  port = settings.port("PORT") else panic("PORT isn't set")
  command =
    exec.any_program(program, ["--listen", "127.0.0.1:{port}", "--tick", "{tick}", "--seed", "1"])
  :started(process) = exec.start(command, exec.Start { output: :pipe, error: :inherit })
    else panic("the server didn't start")
  if Exec.stream(process, :output)?.next() is none { panic("the server didn't start") }
  Server { process, port }
}

pub fn Server.connect(self) -> net.Conn { net.connect("127.0.0.1", @port) }

pub fn Server.stop(self) {
  if exec.stop(@process, :term, 10s) is not :exited(0) { panic("the server didn't stop cleanly") }
}

// A name can't have digits, so these are paa, pab, pac and so on.
pub fn pilot_name(index: Int) -> Text {
  "p{Char(u8('a' + index / 26))}{Char(u8('a' + index % 26))}"
}

// Reads until `wanted` has come, and fails if nothing at all comes for `longest_gap`. It keeps only
// enough to find a text that's split between two reads, since a flood's replies are large. Whatever
// came in the same read as the end of `wanted` is dropped too.
pub fn await_text(pilot: net.Conn, wanted: Str, longest_gap: Duration = forever) {
  var received = List<u8>()
  while not received.contains(wanted) {
    received = copy received.last_items(wanted.size)
    bytes = tasks.limit_waits(longest_gap, () => pilot.next())
    received.extend(bytes else panic("the connection ended too soon"))
  }
}
