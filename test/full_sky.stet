// Fills the built server with as many pilots as it takes, and flies them all at once, on real
// sockets. It's run with the program's path in PROGRAM and a free port in PORT.
import exec
import net
import settings

const max_pilots = 500

fn main() {
  program = Env.get("PROGRAM") else panic("PROGRAM isn't set")
  port = settings.port("PORT") else panic("PORT isn't set")
  command =
    exec.any_program(program, ["--listen", "127.0.0.1:{port}", "--tick", "50ms", "--seed", "1"])
  :started(server) = exec.start(command, exec.Start { output: :pipe, error: :inherit })
    else panic("the server didn't start")
  if Exec.stream(server, :output)?.next() is none { panic("the server didn't start") }

  var pilots = List<net.Conn>()
  for index in 0..max_pilots {
    pilot = net.connect("127.0.0.1", port)
    pilot.add(['p', u8('a' + index / 26), u8('a' + index % 26), '\n'])
    await_text(pilot, "Pilots here: {index + 1}.")
    pilots.push(pilot)
  }

  await_text(net.connect("127.0.0.1", port), "The sky is full.")

  for pilot in pilots {
    pilot.add("every 1\nlaunch\nlook\nmap\nfields\nland kiln\n".bytes)
  }

  for pilot in pilots { await_text(pilot, "You land at kiln.") }

  // Everyone hears of everyone's turnpoint, and the board fills up.
  for pilot in pilots { pilot.add("launch lesson\nland barley\n".bytes) }
  for pilot in pilots { await_text(pilot, "Result: lesson, 4.9 km.") }
  for pilot in pilots { pilot.add("tasks\nboard\nboard lesson\n".bytes) }
  for pilot in pilots { await_text(pilot, "  20. p") }

  // Each of these flights ends with a trace: one when its client stops sending, as nc does at the
  // end of its input, and the rest at the shutdown.
  for pilot in pilots { pilot.add("launch\n".bytes) }
  for pilot in pilots { await_text(pilot, "The tow lets you go") }
  leaver = pilots.pop() else panic("the sky is empty")
  Net.shutdown(leaver)
  await_text(leaver, "Landmarks rounded")

  if exec.stop(server, :term, 10s) is not :exited(0) { panic("the server didn't stop cleanly") }
  for pilot in pilots {
    await_text(pilot, "Landmarks rounded: none.\nThe airfield is closing.")
  }
}

fn await_text(pilot: net.Conn, wanted: Str) {
  var received = List<u8>()
  while not received.contains(wanted) {
    received.extend(pilot.next() else panic("the connection ended too soon"))
  }
}
