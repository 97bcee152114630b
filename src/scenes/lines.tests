// Lines that are mistyped, too long or unfinished. None of them may harm a flight.
import server/scenarios { wait }
import /src/main { with_server, with_slow_server }
import /src/units
import ./client {
  Parting, connect, join, read_so_far, read_to_end, reading_times, send, send_until,
}

with scenarios

test "a mistyped command is forgiven, and a blank line is ignored" {
  with_server(() => {
    join("ann")
    expect send("ann", "mpa\n \n") == "Say again? Type help for the commands.\n"
    expect send("ann", "help\n").contains("help, quit")
  })
}

test "a mistyped bearing isn't taken for a place, on the ground or in the air" {
  with_server(() => {
    join("ann")
    slip = "fly {each("361", "-5", "12.5", "999999999999999999999999")}\n"
    expect send("ann", slip) == "Say again? Type help for the commands.\n"
    expect send("ann", "launch\n{slip}fly nowhere\nfly 360\n").lines().last_items(3) == [
      "Say again? Type help for the commands.",
      "There's no such place. See the map.",
      "Gliding 15.6 km at 000 N.",
    ]
  })
}

test "an unknown place leaves the course as it was" {
  with_server(() => {
    join("ann")
    log = send_until("ann", "launch\nfly n 500\nfly atlantis\nland abbey\n", "You're there")
    expect log.contains(
      "Gliding 500 m at 000 N.\nThere's no such place. See the map.\nThere's no such field."
    )
  })
}

test "a flight is just the same after any kind of refused line" {
  with_server(() => {
    join("ann")
    long = "circle".pad_end(400)
    refused =
      each("", "fly 361", "fly n -5", "fast 1", "fly moon", "land abbey", "launch ridge", long[..])
    log = send_until("ann", "launch\nland kiln\n{refused}\n", "Result: tour, 3.1 km.\n")
    expect log.contains("You flew 3.6 km in 02:45, climbed 57 m and reached 850 m.\n")
  })
}

test "a line may have 256 bytes and no more, however it ends and wherever it's split" {
  with_server(() => {
    join("ann")
    size = each(256..=259)
    line = "circle".pad_start(size) + each("\n", "\r\n")
    for split in 250..line.size {
      expect send("ann", line[..split]) == ""
      expect send("ann", line[split..] + "every 2\n").lines() == [
        if size == 256 { "Launch first." } else { "That line is too long." },
        "A reading every 2 ticks.",
      ]
    }
  })
}

test "an overlong line doesn't end a flight" {
  with_server(() => {
    join("ann")
    log = send_until("ann", "launch\n{"x".repeat(5000)}\nland kiln\n", "You land at kiln.")
    expect log.count("That line is too long.\n") == 1
  })
}

test "a long line is refused when it's finished, and its end isn't obeyed" {
  with_server(() => {
    _ = send_until("ann", "ann\nlaunch\n", "Fields in reach")
    waiting = send_until("ann", " ".repeat(400), "00:30")
    expect waiting.lines().map(line => line[..5]) == ["00:10", "00:20", "00:30"]
    expect send("ann", "quit\ntour\n")
      .starts_with("That line is too long.\nStill to round:\n  abbey, ")
    _ = send_until("ann", "", "00:40")
  })
}

test "an unfinished long line doesn't hold back the readings, the trace or the result" {
  with_server(() => {
    paste = "x".repeat(each(258, 400, 100_000))
    log = send_until("ann", "ann\nlaunch lesson\nland barley\n{paste}", "You land at barley.\n")
    times = reading_times(log)
    expect times == List.filled_by(21, index => units.clock(10s * (index + 1)))
    expect log.contains("Landmarks rounded: barley.\nResult: lesson, 4.9 km.\n")
    expect not log.contains("too long") and not log.contains("Say again?")
  })
}

test "an unfinished long line doesn't cost a flight its trace or its goodbye" {
  with_slow_server(() => {
    clients = [connect()]
    clients[0].add("ann\nlaunch\n{"x".repeat(400)}".bytes)
    parting = each(Parting.all)
    parting.begin(clients)

    log = read_to_end(clients[0])
    expect log.count("Landmarks rounded: ") == 1
    expect reading_times(log).size == if parting is :silence { 15 } else { 0 }
    expect log.cut_text("Landmarks rounded: none.\n").1 == parting.goodbye
  })
}

table Keys        | text: Str {
  letter          | "x"
  space           | " "
  carriage_return | "\r"
  accent          | "é"
  quit            | "quit"
  steer           | " fly n"
}

type Repeats = Int where 1 <= it <= 600

// Some typing, and then either a newline if the line is too long by now, or else a tick's pause.
data Burst { keys: Keys, repeats: Repeats, ends_long_line: Bool }

type Typing = List<Burst> where it.size <= 12

// To type quit, a pilot would have to finish the line.
type WordlessParting = Parting where it is not :quit

// They fly side by side, and bob just adds a space to his own line whenever ann types.
test "whatever ann leaves unfinished or has refused, she's sent just what bob is, and as soon" (
  typing: Typing,
  parting: WordlessParting,
) {
  with_slow_server(() => {
    clients = [connect(), connect()]
    [ann, bob] = clients
    ann.add("ann\nevery 1\nlaunch\n".bytes)
    bob.add("bob\nevery 1\nlaunch\n".bytes)
    expect read_so_far(ann).contains("The tow") and read_so_far(bob).contains("The tow")

    var line = ""
    for burst in typing {
      text = burst.keys.text.repeat(burst.repeats)
      line += text
      ann.add(text.bytes)
      bob.add(" ".bytes)
      if burst.ends_long_line and line.trim_suffix("\r").size > 256 {
        ann.add("\n".bytes)
        expect read_so_far(ann) == "That line is too long.\n"
        line = ""
      } else {
        wait(1m)
        expected = read_so_far(bob).replace("ann's", "bob's")
        expect reading_times(expected).size == 1
        expect read_so_far(ann) == expected
      }
    }

    parting.begin(clients)
    farewell = read_to_end(bob).replace("ann's", "bob's")
    expect farewell.count("Landmarks rounded: ") == 1
    expect read_to_end(ann) == farewell
  })
}
