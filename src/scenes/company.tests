// Several pilots at once. They see one another, and none can steer or hold up another.
import tasks
import server/scenarios { checkpoint, close, wait, write_bytes }
import /src/main { with_server }
import ./client { join, send, send_until }

with scenarios

test "pilots see storks and one another, until one of them leaves" {
  with_server(() => {
    join("ann")
    join("bob")
    _ = send("bob", "launch\n")
    from_the_ground = send("ann", "look\n")
    expect from_the_ground.contains("  bob's glider circling, right here, 700 m above you\n")
    expect from_the_ground.contains(" storks circling, ")

    briefing = send_until("ann", "launch\nfly n\n", "Fields in reach")
    expect briefing.contains("  bob's glider circling, ")
    expect not briefing.contains("ann's")
    expect send_until("bob", "look\n", "The wind is").contains("  ann's glider gliding, ")

    close("bob")
    wait(1s)
    expect not send_until("ann", "look\n", "The wind is").contains("bob's")
  })
}

test "pilots who steer at once each steer only their own glider" {
  with_server(() => {
    names = ["ann", "bob", "cat"]
    fields = ["kiln", "gorse", "home"]
    for name in names { join(name) }
    logs = simulate(only: [], () => tasks.map_index(3, i => {
      send_until(names[i], "launch\nland {fields[i]}\n", "Landmarks rounded")
    }))

    for i, log in logs {
      expect log.lines().filter(line => line.starts_with("You land"))
        == ["You land at {fields[i]}."]
    }
  })
}

test "pilots briefed at once each get their own arrival height, on every task" {
  with_server(() => {
    names = ["ann", "bob", "cat"]
    orders = ["launch lesson\ncircle", "launch ridge\nfly n", "launch tour\nfast\nfly s"]
    for name in names { join(name) }
    logs = tasks.map_index(3, i => send_until(names[i], "every 1\n{orders[i]}\n", " more.\n"))
    for i, (altitude, distance, arrival) in [(853, 13, 689), (838, 119, 682), (794, 179, 672)] {
      expect logs[i].contains("  {altitude} m, ")
      expect logs[i].contains("Fields in reach: home {distance} m (arrive {arrival} m up), gorse ")
    }
  })
}

test "a client that stops reading holds nobody up, and loses its seat" {
  with_server(() => {
    join("ann")
    join("bob")
    _ = write_bytes("bob", "launch\n" + "map\n".repeat(500), 0s)

    since = checkpoint()
    _ = send_until("ann", "launch\nland kiln\n", "You land at kiln.")
    expect checkpoint().at - since.at < 35_000  // The glide takes 33 ticks.
    expect send("another", "bob\n").contains("That name is taken.")

    wait(40s)
    expect send("another", "bob\n").contains("Welcome, bob.")
  })
}

test "a client that floods commands and reads the replies gets them all, and changes nobody's flight" {
  with_server(() => {
    join("ann")
    join("bob")
    since = checkpoint()
    _ = send("ann", "launch\nland kiln\n")
    flood = "launch\n" + "fields\nfast\nfly s\n\nnonsense\n".repeat(100) + "every 60\n"
    replies = send_until("bob", flood, "A reading every 60 ticks.")
    for reply in ["Fields in reach in still air:", "You'll glide fast.", "Gliding ", "Say again?"] {
      expect replies.count(reply) == 100
    }

    log = send_until("ann", "", "Landmarks rounded")
    expect log.contains("You land at kiln.\n") and log.contains("You flew 3.6 km in 02:45")
    expect checkpoint().at - since.at < 35_000
  })
}
