// Fills the built server with pilots who each send an endless line, and checks that none of them is
// kept waiting for a reading. After `stet build`, run it by
//
//     PROGRAM=tmp/main PORT=9000 stet run slow/endless_lines.stet
import net
import tasks
import /test/harness { Server, await_text, max_pilots, pilot_name, start_server }

// Whether an overload holds anyone up depends on how it begins, so it's begun several times.
const rounds = 8

// A reading is due every half second, and each round is 24 ticks.
const tick = 250ms
const last_reading = "02:00  "
const longest_gap = 2s

fn main() {
  for _ in 0..rounds {
    server = start_server(tick)
    fly_while_pasting(server)
    server.stop()
  }
}

fn fly_while_pasting(server: Server) {
  var pilots = List<net.Conn>()
  for index in 0..max_pilots {
    pilot = server.connect()
    pilot.add("{pilot_name(index)}\nlaunch\n".bytes)
    await_text(pilot, "The tow lets you go", longest_gap)
    pilots.push(pilot)
  }

  piece = "x".repeat(64 << 10)
  _ = tasks.map_index(
    max_pilots,
    index => tasks.cancel_when(
      () => await_text(pilots[index], last_reading, longest_gap),
      () => {
        while Net.write(pilots[index], piece) is :sent {}
      },
    ),
  )
}
