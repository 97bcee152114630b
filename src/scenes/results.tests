// The tasks, what a flight scores on them, and their boards.
import tasks
import server/scenarios { close, wait }
import /src/main { with_server }
import ./client { join, receive, send, send_until }

with scenarios

const task_list = """
  Tasks, each from home and back:
    lesson 19.2 km: barley, gorse, larch, in that order
    ridge  35.4 km: nettle, windmill, clover, in that order
    tour   65.3 km: abbey, castle, windmill, in any order
  """

test "the tasks are listed, on the ground and in the air" {
  with_server(() => {
    join("ann")
    expect send("ann", "tasks\n") == "{task_list}\n"
    _ = send_until("ann", "launch\ntasks\n", task_list)
    _ = send_until("ann", "help\n", "tasks  ")
  })
}

test "a flight follows the task that it was launched on, and plain launch is the tour" {
  with_server(() => {
    expect send("ann", "ann\n").contains("New here? Type launch lesson")
    expect send("ann", "launch moon\ncircle\n")
      == "There's no such task. Type tasks for the list.\nLaunch first.\n"

    _ = send_until(
      "ann",
      "launch lesson\nlaunch ridge\ntour\n",
      """
        You're already flying.
        Still to round:
          barley, 4.9 km at 212 SW
          gorse, 3.1 km at 130 SE
          larch, 3.4 km at 021 N
        """,
    )

    _ = send_until("ann", "land home\n", "Landmarks rounded: none.")
    expect send("ann", "launch\n").contains("Still to round:\n  abbey, ")
  })
}

test "the messages, the radio and the trace name the turnpoints of the flight's own task" {
  with_server(() => {
    join("ann")
    join("bob")
    _ = send("bob", "launch ridge\nland barley\n")
    own = send_until("ann", "launch lesson\nland barley\n", "Landmarks rounded: barley.\n")
    expect own.contains("You round barley! Still to round:\n  gorse, ")
    expect not own.contains("Radio:")

    other = send_until("bob", "", "Landmarks rounded: none.\n")
    expect other.contains("Radio: ann has rounded barley.\n")
  })
}

test "a result is on the line after the trace, unless the flight is cut short" {
  with_server(() => {
    join("bob")
    _ = send_until(
      "bob",
      "launch lesson\nland gorse\n",
      "rounded: none.\nResult: lesson, 0.0 km.\n",
    )
    _ = send_until("bob", "launch\nland kiln\n", "rounded: none.\nResult: tour, 3.1 km.\n")
    _ = send_until("bob", "launch lesson\nland barley\n", "You round barley!")
    expect send("bob", "quit\n").ends_with("Landmarks rounded: barley.\nGoodbye.\n")
  })
}

test "the boards start empty, on the ground and in the air" {
  with_server(() => {
    join("ann")
    empty = "The lesson board is empty.\nThe ridge board is empty.\nThe tour board is empty.\n"
    expect send("ann", "board\n") == empty
    expect send("ann", "board moon\n") == "There's no such task. Type tasks for the list.\n"
    expect send("ann", "help\n").contains("board lesson  ")
    _ = send_until("ann", "launch\nboard\n", empty)
  })
}

test "a result goes on its own task's board, and its row outlasts the connection" {
  with_server(() => {
    join("ann")
    join("bob")
    _ = send_until(
      "ann",
      "launch lesson\nland barley\n",
      "rounded: barley.\nResult: lesson, 4.9 km.\nYou're 1st on the lesson board.\n",
    )
    expect receive("bob")
      == "Radio: ann has rounded barley.\nRadio: ann leads the lesson with 4.9 km.\n"

    _ = send_until("bob", "launch lesson\nland gorse\n", "Result: lesson, 0.0 km.\n")
    _ = send_until("bob", "launch\nland kiln\n", "You're 1st on the tour board.\n")
    close("ann")
    wait(1s)
    again = send_until("another", "Ann\nlaunch lesson\nland barley\n", "Result: lesson, 4.9 km.\n")
    expect again.ends_with("Result: lesson, 4.9 km.\n")
    expect send("another", "board\n").lines() == [
      "The lesson board:",
      "   1. ann              4.9 km",
      "The ridge board is empty.",
      "The tour board:",
      "   1. bob              3.1 km",
    ]
  })
}

test "pilots who land the same distance at once are placed alphabetically" {
  with_server(() => {
    names = ["fay", "dan", "eve"]
    for name in names { join(name) }
    wait(500ms)  // They all launch between the same two ticks.
    logs = simulate(only: [], () => tasks.map(names, name => {
      send_until(name, "launch\nland kiln\n", " on the tour board.\n")
    }))

    for i, place in ["3rd", "1st", "2nd"] {
      expect logs[i].contains("You're {place} on the tour board.\n")
      expect logs[i].count(" leads ") == if place == "1st" { 0 } else { 1 }
    }
  })
}
