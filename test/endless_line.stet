// Sends the built server one line, as fast as it takes it, for the whole of a flight. That's far
// more than the memory that a connection may use, and a scene's input never comes so fast.
import net
import tasks
import ./harness { await_text, start_server }

// The glide takes 44 ticks, which should be 4.4 s.
const tick = 100ms
const time_allowed = 7s

fn main() {
  server = start_server(tick)
  ann = server.connect()
  ann.add("ann\nlaunch lesson\nland barley\n".bytes)
  tasks.limit_waits(time_allowed, () => {
    tasks.cancel_when(() => await_text(ann, "Result: lesson, 4.9 km."), () => paste(ann))
  })

  server.stop()
}

fn paste(pilot: net.Conn) {
  piece = "x".repeat(1 << 20)
  while Net.write(pilot, piece) is :sent {}
}
