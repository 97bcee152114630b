// storks --listen HOST:PORT [--tick 1s] [--seed N]
//
// Serves one gliding sky, which pilots reach with any line-by-line client.

import cli
import net
import shared_state
import tasks
import server/listener
import ./club { SharedClub }
import ./metronome { Metronome }
import ./nature/sky
import ./nature/weather { Weather }
import ./pilot { Pilot }
import ./talk

// The air is only ever felt where a glider or a stork is.
claim never uses Weather.air_at except [Pilot.air_felt, sky.sensed_by]

// Only the clock moves the sky on.
claim never uses club.Club.advance except [run_sky]

type TickTime = Duration where it >= 1ms, "has to be at least 1ms"

data Options is cli.Cli {
  listen: net.Address,  // where pilots connect
  tick: TickTime = 1s,  // how long it takes to play five seconds of flight
  seed: u64?,           // which day's weather to fly in, or a new one each time
}

// The exit code is 2 for a bad option, and 1 for any other failure.
fn main() {
  Options { listen: address, tick, seed } = cli.read<Options>("storks")
  with SharedClub = club.new(seed else Random.bytes(8).load_le64(0)) {
    has_listened = listener.serve(
      address.host,
      address.port,
      talk.options,
      port => Console.line("listening on {address.line_with_port(port)}"),
      connection => talk.handle_connection(edit connection),
      talk.send_goodbye,
      background: () => run_sky(tick),
    )
    if not has_listened { tasks.quit(1) }
  }
}

fn run_sky(tick: Duration) {
  var metronome = Metronome(tick, Clock.monotonic())
  while tasks.sleep(metronome.next_tick - Clock.monotonic()) is :woke {
    for _ in 0..metronome.take_due(Clock.monotonic()) {
      shared_state.change(SharedClub, (state, tx) => state.advance(edit tx))
    }
  }
}
