// Fills the built server with clients that send commands as fast as it takes them, and read the
// replies. One more pilot times the sky. A scene can't show this, since work takes no time there.
import net
import tasks
import ./harness { Server, await_text, max_pilots, pilot_name, start_server }

const flooder_count = max_pilots - 1

// The sky is timed over 48 ticks, which should take 12 s.
const tick = 250ms
const last_reading = "04:00  "
const time_allowed = 14s

fn main() {
  server = start_server(tick)
  ann = sign_in(server, "ann")
  var flooders = List<net.Conn>()
  for index in 0..flooder_count { flooders.push(sign_in(server, pilot_name(index))) }

  taken = tasks.cancel_when(
    () => time_a_flight(ann),
    () => {
      _ = tasks.map_index(flooder_count, index => flood(flooders[index], index) catch _ {
        if not tasks.is_canceled() { panic("a flooder was cut off") }
      })
    },
  )

  Console.print("48 ticks took {taken}")
  if taken > time_allowed { panic("the flood held up the sky") }
  server.stop()
}

fn sign_in(server: Server, name: Str) -> net.Conn {
  pilot = server.connect()
  pilot.add("{name}\n".bytes)
  await_text(pilot, "Type launch to begin")
  pilot
}

// The second command shows that the pilot is still heard in the thick of it.
fn time_a_flight(pilot: net.Conn) -> Duration {
  pilot.add("launch\n".bytes)
  await_text(pilot, "The tow lets you go")
  start = Clock.monotonic()
  await_text(pilot, "01:00  ")
  pilot.add("fly n\n".bytes)
  await_text(pilot, "Gliding ")
  await_text(pilot, last_reading)
  Clock.monotonic() - start
}

// Most send the costliest command, and the rest send other things that keep the server busy.
fn flood(pilot: net.Conn, index: Int) {
  line = match index % 20 {
    0 => "map\n"
    1 => "look\n"
    2 => "\n".repeat(10)
    3 => "{"x".repeat(300)}\n"
    else => "fields\n"
  }

  batch = "launch\n{line.repeat(1000)}every 60\n"
  loop {
    pilot.add(batch.bytes)
    await_text(pilot, "A reading every 60")
  }
}
