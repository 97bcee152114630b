// How a pilot's connection ends, and what the pilot is sent first.
import server/scenarios { checkpoint, send_sigterm, wait, write_bytes }
import /src/main { with_server, with_slow_server }
import ./client { Parting, connect, join, read_to_end, receive, send_until }

with scenarios

test "however a connection ends, each tow has had one trace, and the goodbye comes last" {
  with_slow_server(() => {
    clients = [connect()]
    clients[0].add("ann\n{each("", "launch\nland home\n")}".bytes)
    wait(2m)
    clients[0].add(each("", "fly ab", "launch\n", "launch\nland ash\n", "launch\nfly ab").bytes)
    parting = each(Parting.all)
    parting.begin(clients)

    log = read_to_end(clients[0])
    expect log.ends_with(parting.goodbye)
    expect log.count("Goodbye.") == parting.goodbye.count("Goodbye.")
    expect log.count("Landmarks rounded: ") == log.count("The tow lets you go")
  })
}

test "a flight is followed by its trace, even if the pilot quits in the air" {
  with_server(() => {
    join("ann")
    log = send_until("ann", "launch\nland kiln\n", "Landmarks rounded: none.\n")
    after_landing = log.cut_text("You land at kiln.\n").1 else panic("no landing")
    expect after_landing.contains("X   the end")
    expect after_landing.contains("You flew 3.6 km in 02:45, climbed 57 m and reached 850 m.\n")

    farewell = send_until("ann", "launch\nquit\n", "Goodbye.\n")
    expect farewell.contains("You flew 0 m in 00:00, climbed 0 m and reached 850 m.\n")
  })
}

test "a pilot is only disconnected after half an hour of silence" {
  with_slow_server(() => {
    join("ann")
    wait(29m)
    expect receive("ann") == ""
    wait(1m)
    expect receive("ann") == "You've been silent for too long. Goodbye.\n"
  })
}

test "a shutdown says goodbye, and doesn't wait for an idle pilot" {
  with_server(() => {
    join("ann")
    since = checkpoint()
    send_sigterm()
    expect since.exit_codes() == [0]
    expect checkpoint().at - since.at < 3000
    expect receive("ann") == "The airfield is closing. Goodbye.\n"
  })
}

test "a pilot who's in the air at a shutdown gets the trace before the goodbye" {
  with_server(() => {
    join("ann")
    _ = send_until("ann", "launch\nfly n 500\n", "You're there")
    send_sigterm()
    farewell = receive("ann")
    expect farewell.contains("You flew 500 m in 00:25, ")
    expect farewell.ends_with("Landmarks rounded: none.\nThe airfield is closing. Goodbye.\n")
  })
}

// With about 37 maps unread, the connection has no room for a trace.
test "a shutdown doesn't wait long to send a trace to a client that isn't reading" {
  with_server(() => {
    join("ann")
    _ = write_bytes("ann", "every 60\nlaunch\n" + "map\n".repeat(each(34..44)), 0s)
    wait(2s)
    since = checkpoint()
    send_sigterm()
    expect since.exit_codes() == [0]
    expect checkpoint().at - since.at <= 4000
  })
}
