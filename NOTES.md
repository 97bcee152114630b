# Notes

## Open questions
None.

## Rules that must always hold
1. My glider gains energy only from rising air. No command or change of speed gives me any. A flight
   begins where its tow ends, so the tow isn't a gain.
2. A field is listed as reachable only if a still-air glide clears all the ground on the way. If I
   `land` at it in still air, and don't then steer or speed up, I get there.
3. Storks know only what they feel and see. They can't read the map of the rising air, and nor can I.
4. Rising air comes only from sun-warmed fields. It leans with the wind, and dies under a cloud's
   shadow.
5. Nobody flies through a hill.
6. Nobody else can steer my glider or hold up the sky, however slow or rude their client is.
7. I complete a task only by rounding all its turnpoints, in an order that it allows, and landing at
   home, all in one flight.
8. Every row is a result that was really flown under that name on that task. A board is always in
   order, and has no name twice.
9. Nothing that anyone does worsens my result on a board, and it leaves only when 20 others rank
   ahead of it.
10. The arrival height is my own glider's, at that moment, and is never more than a still-air glide
    would leave me.
11. A briefing names no field twice, and three at most.
12. While I keep reading, no unfinished line of mine holds back my messages or costs me my trace.
13. A refused line changes nothing in my flight.
14. The storks are shown exactly the gliders that are circling.

## Other rules
- The lesson is barley, gorse and larch, and the ridge is nettle, windmill and clover, each in that
  order. The tour is the abbey, the castle and the windmill, in any order. Plain `launch` always flies
  the tour, an unknown task is refused, and a flight keeps its task.
- A turnpoint is rounded by passing within 500 m of its middle at any point of a tick's straight way.
  Out of turn, that counts for nothing. The other pilots hear of each one, and of a completed task.
- Whatever the task, a trace ends with "Landmarks rounded:" and the turnpoints that counted.
- Every flight that reaches the ground gets one result, on the line after its trace. A completed task
  scores its time. Any other scores the task's length less the way to go, never below zero, halved in
  open country, and only then rounded to the nearest 0.1 km.
- The way to go is the shortest route in straight lines through the middles of the unrounded
  turnpoints, in an order that the task allows, to the middle of home. A task's length is the way to
  go at launch.
- A task's board has the best 20 names, each with its best result: completions, fastest first, and
  then distances as shown, longest first. Among equals the earlier landing leads, and within a tick
  the names go alphabetically. Equalling your own result changes nothing, 0.0 km isn't entered, and a
  row pushed past 20th is forgotten.
- A pilot whose result is entered is told the place, and the others hear when a board has a new
  leader. Both go by the board at the end of that tick, so nobody is told of a place or a lead that
  another landing in the same tick took.
- Only the boards outlast a connection, and they last until the server stops. Whoever signs in under
  a name flies for its row.
- The list of fields is for still air and the best glide, whatever the wind or `fast`.
- If the one word after `fly` has a digit from 0 to 9 in it and isn't a bearing, it's a mistyped
  command and not an unknown place, in the air or on the ground.
- Commands aren't rationed.
- A glider that meets the ground within 300 m of a field's middle has landed at that field. Anywhere
  else, it comes down in open country. Either way, the pilot can launch again at once.
- `land` slows to the best glide, and ends the flight as soon as the glider is over the field,
  however high. It's allowed for a field that's out of reach, with a warning.
- A glider is seen doing what it did in its last tick, so it's seen to circle one tick after its
  pilot is told that it has begun to.
- Nobody can leave the map. A course ends at its edge, and whatever drifts there slides along it.
- It's always daytime. Lift ends at 1600 m, air never sinks, and nothing collides in the air.
- A shadow kills a column when it falls on the column's field.
- Pilots see 5 km and storks 4 km, and hills hide nothing. Heights are seen to the nearest 50 m.
- Every 15 ticks, a pilot in the air is sent the first four sightings, circlers first, and up to
  three fields in reach, with a count of the rest. If home is in reach it comes first, with its arrival
  height, on every task and leg. The others are the nearest. Home is neither named nor counted while a
  hill is in the way.
- The arrival height is my altitude once I've settled at the best glide's speed, less home's 150 m,
  less 1 m for each 20 m to the middle of home. That distance is rounded up to a metre, as it's flown,
  and the height is shown rounded down to a metre, so it can be 0 m.
- A name is 1 to 16 letters, in either case, and is held only while its pilot is connected. Anything
  else in place of a name closes the connection. After that, a bad line is only refused.
- A line has at most 256 bytes, without its ending. A pilot's longer line is refused once, when its
  newline comes, and until then it counts as a half-typed command. In place of a name, it closes the
  connection at once.
- A flight ends with its connection. Its trace is sent first, after `quit`, the end of the client's
  input, a long silence or a shutdown. A client that has stopped reading gets none.
- A flight that's cut short has no result, even if it would have landed while its last lines were
  being sent. For a client that's too far behind, it's cut short from the moment that it's 128 KB behind.
- The sky holds 500 connections. One is closed after a minute without a name, whatever it does
  meanwhile, 30 minutes without input, a minute without reading, or once it's 128 KB behind.
- A client whose minute for a name runs out is told that it didn't sign in within a minute, whatever it
  sent, unless it has stopped reading. Only a pilot is told of being silent for too long.
- When the sky is full, a newcomer can take the seat of a client that hasn't yet given any name. Once
  it's three quarters full, one Internet address gets no more than half of the seats.
- Ticks keep to a timetable. Up to five late ones are played at once, and after a longer stall the
  rest are dropped.
