// Fills the built server with as many pilots as it takes, and flies them all at once, on real
// sockets.
import net
import ./harness { await_text, max_pilots, pilot_name, start_server }

fn main() {
  server = start_server(tick: 50ms)
  var pilots = List<net.Conn>()
  for index in 0..max_pilots {
    pilot = server.connect()
    pilot.add("{pilot_name(index)}\n".bytes)
    await_text(pilot, "Pilots here: {index + 1}.")
    pilots.push(pilot)
  }

  await_text(server.connect(), "The sky is full.")

  for pilot in pilots {
    pilot.add("every 1\nlaunch\nlook\nmap\nfields\nland kiln\n".bytes)
  }

  for pilot in pilots { await_text(pilot, "You land at kiln.") }

  // Everyone hears of everyone's turnpoint, and the board fills up.
  for pilot in pilots { pilot.add("launch lesson\nland barley\n".bytes) }
  for pilot in pilots { await_text(pilot, "Result: lesson, 4.9 km.") }
  for pilot in pilots { pilot.add("tasks\nboard\nboard lesson\n".bytes) }
  for pilot in pilots { await_text(pilot, "  20. p") }

  // Each of these flights ends with a trace: one when its client stops sending, as nc does at the
  // end of its input, and the rest at the shutdown.
  for pilot in pilots { pilot.add("launch\n".bytes) }
  for pilot in pilots { await_text(pilot, "The tow lets you go") }
  leaver = pilots.pop() else panic("the sky is empty")
  Net.shutdown(leaver)
  await_text(leaver, "Landmarks rounded")

  server.stop()
  for pilot in pilots {
    await_text(pilot, "Landmarks rounded: none.\nThe airfield is closing.")
  }
}
