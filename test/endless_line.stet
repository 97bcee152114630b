// Sends the built server one line, as fast as it takes it, for the whole of a flight. That's far
// more than the memory that a connection may use, and a scene's input never comes so fast.
import exec
import net
import settings
import tasks

// The glide takes 44 ticks, which should be 4.4 s.
const tick = "100ms"
const time_allowed = 7s

fn main() {
  program = Env.get("PROGRAM") else panic("PROGRAM isn't set")
  port = settings.port("PORT") else panic("PORT isn't set")
  command =
    exec.any_program(program, ["--listen", "127.0.0.1:{port}", "--tick", tick, "--seed", "1"])
  :started(server) = exec.start(command, exec.Start { output: :pipe, error: :inherit })
    else panic("the server didn't start")
  if Exec.stream(server, :output)?.next() is none { panic("the server didn't start") }

  ann = net.connect("127.0.0.1", port)
  ann.add("ann\nlaunch lesson\nland barley\n".bytes)
  tasks.limit_waits(time_allowed, () => {
    tasks.cancel_when(() => await_text(ann, "Result: lesson, 4.9 km."), () => paste(ann))
  })

  if exec.stop(server, :term, 10s) is not :exited(0) { panic("the server didn't stop cleanly") }
}

fn paste(pilot: net.Conn) {
  piece = "x".repeat(1 << 20)
  while Net.write(pilot, piece) is :sent {}
}

fn await_text(pilot: net.Conn, wanted: Str) {
  var received = List<u8>()
  while not received.contains(wanted) {
    received.extend(pilot.next() else panic("the connection ended too soon"))
  }
}
