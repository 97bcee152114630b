// Signing in: which names are accepted, and the minute that a client has to give one.
import tasks
import server/scenarios { close, wait, write_bytes }
import /src/main { with_server, with_slow_server }
import ./client { connect, greeting, join, read_so_far, read_to_end, receive, send }

with scenarios

const name_taken = "That name is taken. Try another.\n"
const too_late = "You didn't sign in within a minute. Goodbye.\n"

test "a name is held until its pilot leaves" {
  with_server(() => {
    expect receive("first") == greeting
    expect send("first", " Ann\r\n").starts_with("Welcome, ann. Pilots here: 1.")
    expect send("second", "ann\n") == greeting + name_taken

    close("first")
    wait(1s)
    expect send("second", "ann\n").starts_with("Welcome, ann. Pilots here: 1.")
    expect send("second", "quit\n") == "Goodbye.\n"
    join("ann")
  })
}

test "of several clients that ask for a name at once, one gets it" {
  with_server(() => {
    replies = simulate(only: [], () => tasks.map_index(3, i => send("client-{i}", "ann\n")))
    expect replies.count(reply => reply.contains("Welcome, ann.")) == 1
    expect replies.count(reply => reply.contains("That name is taken.")) == 2
  })
}

test "a name may have 16 letters" { with_server(() => join("abcdefghijklmnop")) }

test "a line that isn't a name closes the connection" {
  with_server(() => {
    name = each("", "ann lee", "a\u{1b}[2J", "é", "abcdefghijklmnopq")
    reply = write_bytes("a", "{name}\n", 1s)
    expect reply.bytes() == greeting + "A name is 1 to 16 letters, from a to z. Goodbye.\n"
    expect reply.is_closed()
  })
}

test "a long line in place of a name closes the connection at once" {
  with_server(() => {
    (size, ending, goodbye) = each(
      (256, "\n", "A name is 1 to 16 letters, from a to z. Goodbye.\n"),
      (257, "\n", "That line is too long. Goodbye.\n"),
      (400, "", "That line is too long. Goodbye.\n"),
    )
    reply = write_bytes("a", "x".repeat(size) + ending, 1s)
    expect reply.bytes() == greeting + goodbye
    expect reply.is_closed()
  })
}

test "a pilot who gives a name at the last moment keeps the seat" {
  with_server(() => {
    expect receive("ann") == greeting
    wait(58s)
    join("ann")
    wait(2m)
    expect send("ann", "circle\n") == "Launch first.\n"
  })
}

test "clients that stall together each have their whole minute, and are then told just that" {
  with_server(() => {
    join("ann")
    stalls = [("ann\n", name_taken), ("b", ""), ("", "")]
    clients = stalls.map(_ => connect())
    start = Clock.monotonic()
    for client in clients { expect read_so_far(client) == greeting }

    for round in 1..=each(1, 6) {
      for i, (typed, reply) in stalls {
        clients[i].add(typed.bytes)
        expect read_so_far(clients[i]) == reply
      }

      wait(start + 10s * round - Clock.monotonic())
    }

    for client in clients { expect read_to_end(client) == too_late }
    expect 1m <= Clock.monotonic() - start < 61s
  })
}

// After a pause, the client sends this many more bytes of "ann\nann\nann\n…".
data Attempt { pause_ms: Int, size: Int } where 0 <= pause_ms <= 60_000 and 1 <= size <= 100

type Attempts = List<Attempt> where it.size <= 20

test "whatever a client without a name sends, and whenever, its minute ends with the right goodbye" (
  attempts: Attempts,
) {
  with_slow_server(() => {
    join("ann")
    client = connect()
    deadline = Clock.monotonic() + 1m
    names = "ann\n".repeat(500)
    var sent = 0, sent_in_time = 0
    for attempt in attempts {
      _ = tasks.sleep(min(Duration.from_ms(attempt.pause_ms), deadline - Clock.monotonic()))
      client.add(names[sent..sent + attempt.size].bytes)
      sent += attempt.size
      if Clock.monotonic() < deadline { sent_in_time = sent }
    }

    // A name that comes at the very end of the minute may be answered or not.
    log = read_to_end(client)
    refusals = log.count("That name is taken.")
    expect sent_in_time / 4 <= refusals <= sent / 4
    expect log == greeting + name_taken.repeat(refusals) + too_late
    expect deadline <= Clock.monotonic() < deadline + 1s
  })
}

const seats = 500

// Ann has one seat, and other pilots have all the rest but one, which the next client takes.
fn with_one_seat_left(scene: fn()) {
  with_slow_server(() => {
    join("ann")
    for index in 0..seats - 2 {
      join("p{Char(u8('a' + index / 26))}{Char(u8('a' + index % 26))}")
    }

    scene()
  })
}

// The refusals of 5000 names are more than a connection holds, so unread, they block the server's
// sends.
test "whatever a client without a name sends or reads, its seat is free after a minute" {
  set_time_limit(120s)
  with_one_seat_left(() => {
    expect receive("nameless") == greeting
    start = Clock.monotonic()
    wait(each(10s, 50s, 55s))
    stalling = "ann\n".repeat(each(1, 5000)) + each("", "b")
    time_spent_reading = each(0s, 1s)
    _ = write_bytes("nameless", stalling, time_spent_reading)
    expect send("early", "").contains("The sky is full.")

    wait(start + 62s - Clock.monotonic())
    join("bob")
  })
}

test "a client without a name can't keep its seat or its connection by typing on after its goodbye" {
  with_one_seat_left(() => {
    client = connect()

    // It's still typing a second after its minute is up.
    until = Clock.monotonic() + 61s
    while Clock.monotonic() < until {
      _ = Net.write(client, "ann\n")
      wait(100ms)
    }

    expect Net.write(client, "ann\n") is not :sent
    join("bob")
  })
}

test "a silent client whose seat is taken early isn't told that its minute ran out" {
  with_one_seat_left(() => {
    expect receive("nameless") == greeting
    wait(10s)
    join("bob")
    expect receive("nameless") == "The sky is full. Try again later.\n"
  })
}
