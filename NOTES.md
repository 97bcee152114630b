# Notes

## Open questions
None.

## Rules that must always hold
1. My glider gains energy only from rising air. No command or change of speed gives me any. A flight
   begins where its tow ends, so the tow isn't a gain.
2. A field is listed as reachable only if a still-air glide clears all the ground on the way. If I
   `land` at it in still air, and don't then steer or speed up, I get there.
3. A briefing names no field twice, and three at most. Its arrival height is my own glider's, at that
   moment, and is never more than a still-air glide would leave me.
4. Storks know only what they feel and see, and they're shown exactly the gliders that are circling.
   They can't read the map of the rising air, and nor can I.
5. Rising air comes only from sun-warmed fields. It leans with the wind, and dies under a cloud's
   shadow.
6. Nobody flies through a hill.
7. I complete a task only by rounding all its turnpoints, in an order that it allows, and landing at
   home, all in one flight.
8. A board is always in order, and has no name twice. Every row was really flown under that name on
   that task. Nothing that anyone does worsens my result, and it leaves only when 20 others rank ahead.
9. Nobody else can steer my glider or hold up the sky, however slow or rude their client is.
10. A refused line changes nothing in my flight. While I keep reading, no unfinished line of mine holds
    back my messages or costs me my trace.

## Other rules
These are the ones that neither SPEC.md nor README.md gives.

### The sky
- It's always daytime. Lift ends at 1600 m, air never sinks, and nothing collides in the air.
- A shadow kills a column when it falls on the column's field.
- Nobody can leave the map. A course ends at its edge, and whatever drifts there slides along it.
- Pilots see 5 km, and heights to the nearest 50 m. Hills hide nothing from pilots or storks.
- A glider is seen doing what it did in its last tick, so it's seen to circle one tick after its
  pilot is told that it has begun to.
- Ticks keep to a timetable. Up to five late ones are played at once, and after a longer stall the
  rest are dropped.

### A flight
- A briefing comes every 15 ticks. It has the first four sightings, circlers first.
- `land` slows to the best glide, and ends the flight as soon as the glider is over the field,
  however high. It's allowed for a field that's out of reach, with a warning.
- A glider that meets the ground within 300 m of a field's middle has landed at that field. Anywhere
  else, it comes down in open country. Either way, the pilot can launch again at once.
- The other pilots hear of each turnpoint that's rounded, each completed task and each new leader.
- Places and leaders are announced by the board at the end of the tick, so nobody is told of one that
  another landing in the same tick took.

### Names and lines
- A name is 1 to 16 letters, in either case, and is held only while its pilot is connected. Anything
  else in place of a name closes the connection. After that, a bad line or an unknown task is only refused.
- A line has at most 256 bytes, without its ending. A pilot's longer line is refused once, when its
  newline comes, and until then it counts as a half-typed command. In place of a name, it closes the
  connection at once.
- If the one word after `fly` has a digit from 0 to 9 in it and isn't a bearing, it's a mistyped
  command and not an unknown place, in the air or on the ground.

### Seats and goodbyes
- The sky holds 500 connections. When it's full, a newcomer can take the seat of a client that hasn't
  yet given any name. Once it's three quarters full, one Internet address gets no more than half of the seats.
- A client has a minute to give a name, whatever it sends meanwhile. Then it's closed, and unless it has
  stopped reading, it's told that it didn't sign in. Only a pilot is told of being silent for too long.
- A connection is also closed after 30 minutes without input, after a minute without reading, or once
  it's 128 KB behind.
- A flight is cut short when its connection begins to end, even if it would have landed while the last
  lines were being sent. Its trace is sent first, after `quit`, the end of the client's input, a long
  silence or a shutdown. A client that has stopped reading gets none.
