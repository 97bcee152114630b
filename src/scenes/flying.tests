// One pilot's commands, readings and briefings.
import server/scenarios
import /src/main { with_server }
import ./client { join, reading_times, send, send_until }

with scenarios

const readme: Str = embed "../../README.md"

fn readme_between(start: Str, end: Str) -> Text {
  (readme.cut_text(start).1 else panic("README.md has changed")).cut_text(end).0
}

test "the first flight in README.md goes just as it's shown" {
  with_server(() => {
    typed = readme_between("(printf '", "'").replace(`\n`, "\n")
    expect send_until("ann", typed, " board.\n") == readme_between("```text\n", "```")
  })
}

test "on the ground, a pilot can look and set the readings, but has no fields or turnpoints" {
  with_server(() => {
    join("ann")
    expect send("ann", "look\n")
      .starts_with("The ground below is in sunshine. The wind is 2.6 m/s from the W.\n")
    expect send("ann", "fields\ntour\nevery 1\n")
      == "Launch first.\nLaunch first.\nA reading every 1 tick.\n"
  })
}

test "the map shows the places, shadows, storks, and the pilot at home" {
  with_server(() => {
    join("ann")
    reply = send("ann", "map\n")
    picture = reply.lines()[1..25].map(row => row[1..49]).join("")
    for symbol in "abcdefg@ijklmnopqrstuvwyzACW~%".bytes { expect picture.has(symbol) }
    expect reply.contains("Landmarks: abbey castle windmill\nFields:    ash barley")
  })
}

test "a pilot launches, gets readings, lands at a field and launches again" {
  with_server(() => {
    join("ann")
    expect send("ann", "circle\n") == "Launch first.\n"
    log = send_until("ann", "launch\nlaunch\nland kiln\n", "You land at kiln.\n")
    expect log.starts_with("The tow lets you go at 850 m, circling over home.\n")
    expect log.contains("You're already flying.\nHeading in to land, 3.6 km at 308 NW.")
    expect log.contains(
      "02:30  +2.2 m/s  ++++    723 m, 573 m above ground  landing 292 m at 308 NW\n"
    )
    expect send("ann", "launch\n").starts_with("The tow lets you go at 850 m")
  })
}

test "each order is answered with what the glider will do" {
  with_server(() => {
    join("ann")
    _ = send("ann", "launch\n")
    expect send("ann", "fly home\nslow\nland kiln\n").lines() == [
      "Gliding right here.",
      "You'll glide at the speed that goes farthest.",
      "Heading in to land, 3.6 km at 308 NW. In still air you have 509 m to spare.",
    ]
  })
}

test "land slows the glider, and fast speeds it up again" {
  with_server(() => {
    join("ann")
    (orders, summary) = each(
      ("fast\nland kiln", "You flew 3.6 km in 02:45, climbed 57 m and reached 850 m.\n"),
      ("land kiln\nfast", "You flew 3.6 km in 01:50, climbed 10 m and reached 850 m.\n"),
    )
    expect send_until("ann", "launch\n{orders}\n", "Result: tour, 3.1 km.\n").contains(summary)
  })
}

test "each short form gets just the reply of its command" {
  with_server(() => {
    join("ann")
    _ = send("ann", "launch\n")
    (short, whole) = each(
      ("l", "look"),
      ("m", "map"),
      ("f", "fields"),
      ("t", "tour"),
      ("c", "circle"),
      ("?", "help"),
    )
    reply = send("ann", "{whole}\n")
    expect not reply.is_empty() and not reply.contains("Say again?")
    expect send("ann", "{short}\n") == reply
  })
}

test "a pilot chooses how often readings come" {
  with_server(() => {
    join("ann")
    log = send_until("ann", "every 6\nlaunch\n", "01:30")
    expect reading_times(log) == ["00:30", "01:00", "01:30"]
  })
}

test "a pilot is told which fields are in reach, and fewer as the height runs out" {
  with_server(() => {
    join("ann")
    log = send_until("ann", "launch\nfields\nland ivy\n", "You come down in open country.")
    expect log.contains("  gorse    stubble  3.1 km at 130 SE   530 m to spare\n")
    expect not log.contains("  ivy ")  // It's within range, but behind the ridge.
    expect log.contains(
      "Heading in to land, 9.5 km at 084 E. It's out of reach unless you find lift!"
    )

    briefings = log.lines().filter(line => line.starts_with("Fields in reach: "))
    expect briefings[0]
      == "Fields in reach: home 131 m (arrive 682 m up), gorse 3.0 km, larch 3.4 km and 15 more."
    expect briefings.last()
      == "Fields in reach: home 4.1 km (arrive 395 m up), gorse 2.9 km, larch 4.0 km and 11 more."
  })
}

test "the reply to fields is nearest first, and not by the height to spare" {
  with_server(() => {
    join("ann")
    rows = send("ann", "launch\nfields\n").lines().filter(line => line.ends_with(" to spare"))
    expect rows.filter_map(row => row.words().first()).join(" ")
      == "home gorse larch kiln barley flax clover nettle quince millet poppy dell ash rye vetch oats thistle yarrow"
    expect rows[11..13] == [
      "  dell     wheat    8.3 km at 127 SE   195 m to spare",
      "  ash      wheat    8.9 km at 230 SW   240 m to spare",
    ]
  })
}
