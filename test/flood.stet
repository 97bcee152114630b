// Fills the built server with clients that send commands as fast as it takes them, and read the
// replies. One more pilot times the sky. A scene can't show this, since work takes no time there.
import exec
import net
import settings
import tasks

const flooder_count = 499

// The sky is timed over 48 ticks, which should take 12 s.
const tick = "250ms"
const last_reading = "04:00  "
const time_allowed = 14s

fn main() {
  program = Env.get("PROGRAM") else panic("PROGRAM isn't set")
  port = settings.port("PORT") else panic("PORT isn't set")
  command =
    exec.any_program(program, ["--listen", "127.0.0.1:{port}", "--tick", tick, "--seed", "1"])
  :started(server) = exec.start(command, exec.Start { output: :pipe, error: :inherit })
    else panic("the server didn't start")
  if Exec.stream(server, :output)?.next() is none { panic("the server didn't start") }

  ann = sign_in(port, "ann")
  var flooders = List<net.Conn>()
  for index in 0..flooder_count {
    flooders.push(sign_in(port, "p{Char(u8('a' + index / 26))}{Char(u8('a' + index % 26))}"))
  }

  taken = tasks.cancel_when(
    () => time_a_flight(ann),
    () => {
      _ = tasks.map_index(flooder_count, index => flood(flooders[index], index) catch _ {
        if not tasks.is_canceled() { panic("a flooder was cut off") }
      })
    },
  )

  Console.print("48 ticks took {taken}")
  if taken > time_allowed { panic("the flood held up the sky") }
  if exec.stop(server, :term, 10s) is not :exited(0) { panic("the server didn't stop cleanly") }
}

fn sign_in(port: net.Port, name: Str) -> net.Conn {
  pilot = net.connect("127.0.0.1", port)
  pilot.add("{name}\n".bytes)
  await_text(pilot, "Type launch to begin")
  pilot
}

// The second command shows that the pilot is still heard in the thick of it.
fn time_a_flight(pilot: net.Conn) -> Duration {
  pilot.add("launch\n".bytes)
  await_text(pilot, "The tow lets you go")
  start = Clock.monotonic()
  await_text(pilot, "01:00  ")
  pilot.add("fly n\n".bytes)
  await_text(pilot, "Gliding ")
  await_text(pilot, last_reading)
  Clock.monotonic() - start
}

// Most send the costliest command, and the rest send other things that keep the server busy.
fn flood(pilot: net.Conn, index: Int) {
  line = match index % 20 {
    0 => "map\n"
    1 => "look\n"
    2 => "\n".repeat(10)
    3 => "{"x".repeat(300)}\n"
    else => "fields\n"
  }

  batch = "launch\n{line.repeat(1000)}every 60\n"
  loop {
    pilot.add(batch.bytes)
    await_text(pilot, "A reading every 60")
  }
}

fn await_text(pilot: net.Conn, wanted: Str) {
  var received = List<u8>()
  while not received.contains(wanted) {
    received = copy received.last_items(wanted.size)
    received.extend(pilot.next() else panic("the connection ended too soon"))
  }
}
