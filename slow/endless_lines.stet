// Fills the built server with pilots who each send an endless line, and checks that none of them is
// kept waiting for a reading. It's run with the program's path in PROGRAM and a free port in PORT.
import exec
import net
import settings
import tasks

const max_pilots = 500

// Whether an overload holds anyone up depends on how it begins, so it's begun several times.
const rounds = 8

// A reading is due every half second, and each round is 24 ticks.
const tick = "250ms"
const last_reading = "02:00  "
const longest_gap = 2s

fn main() {
  program = Env.get("PROGRAM") else panic("PROGRAM isn't set")
  port = settings.port("PORT") else panic("PORT isn't set")
  command =
    exec.any_program(program, ["--listen", "127.0.0.1:{port}", "--tick", tick, "--seed", "1"])
  for _ in 0..rounds {
    :started(server) = exec.start(command, exec.Start { output: :pipe, error: :inherit })
      else panic("the server didn't start")
    if Exec.stream(server, :output)?.next() is none { panic("the server didn't start") }
    fly_while_pasting(port)
    if exec.stop(server, :term, 10s) is not :exited(0) { panic("the server didn't stop cleanly") }
  }
}

fn fly_while_pasting(port: net.Port) {
  var pilots = List<net.Conn>()
  for index in 0..max_pilots {
    pilot = net.connect("127.0.0.1", port)
    pilot.add("p{Char(u8('a' + index / 26))}{Char(u8('a' + index % 26))}\nlaunch\n".bytes)
    await_text(pilot, "The tow lets you go")
    pilots.push(pilot)
  }

  piece = "x".repeat(64 << 10)
  _ = tasks.map_index(
    max_pilots,
    index => tasks.cancel_when(
      () => await_text(pilots[index], last_reading),
      () => {
        while Net.write(pilots[index], piece) is :sent {}
      },
    ),
  )
}

fn await_text(pilot: net.Conn, wanted: Str) {
  var received = List<u8>()
  while not received.contains(wanted) {
    bytes = tasks.limit_waits(longest_gap, () => pilot.next())
    received.extend(bytes else panic("the connection ended too soon"))
  }
}
