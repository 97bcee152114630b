// A scene is a test that runs the real main on a simulated network and clock. This file starts the
// server for them all, and tests its options. What a player sees is in scenes/, by subject.
import server/scenarios { run_command }
import ./scenes/client { join }

with scenarios

const address = "127.0.0.1:{scenarios.port}"

fn with_options(options: [Str], scene: fn()) {
  scenarios.run(main, settings: ["--listen", address] + options, scene)
}

// The places, heights and times that the scenes expect are those of this seed's day.
pub fn with_server(scene: fn()) { with_options(["--seed", "1"], scene) }

// At this pace, half an hour of silence is just 30 ticks, and a glider is still up.
pub fn with_slow_server(scene: fn()) { with_options(["--seed", "1", "--tick", "1m"], scene) }

test "the server picks a day for itself if it's given no seed" {
  with_options([], () => join("ann"))
}

test "the server doesn't start with a bad option, or on a port that's in use" {
  with_server(() => {
    (arguments, exit_code, complaint) = each(
      ("--listen 127.0.0.1:8091 --tick 0s", 2, "has to be at least 1ms"),
      ("", 2, "--listen"),
      ("--listen {address}"[..], 1, "in use"),
    )
    second = run_command("{arguments} --seed 1")
    expect second.exit_code == exit_code
    expect second.stderr.contains(complaint)
    expect not (second.stdout + second.stderr).contains("listening on")
  })
}
