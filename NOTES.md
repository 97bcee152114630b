# Notes

## Open questions
- **Should the list of reachable fields allow for the wind?** SPEC.md says "a still-air glide", so it
  doesn't, and a headwind can leave a pilot short of a listed field. Each field is shown with the
  height to spare, for the pilot to judge.
- **Does a launch count as gaining energy?** A flight is taken to begin where the tow ends, and there
  is no tow for a glider that's in the air.
- **Should anything outlast a connection?** SPEC.md names no accounts or records, so nothing does.
- **Should a pilot's commands be rationed?** SPEC.md sets no limit, so there's none. One client can keep
  a core busy, and make a shutdown take most of its 4 s. The sky keeps time, but 498 such clients
  delay each of another pilot's replies by 0.1 to 0.5 s. A ration would end that, and would also slow
  a robot that plays at a fast `--tick`.
- **Should the list of reachable fields follow `fast`?** It's always for the best glide, which `land`
  selects. A pilot who flies fast toward a listed field can fall short of it.

## Rules that must always hold
1. My glider gains energy only from rising air. No command or change of speed gives me any.
2. A field is listed as reachable only if a still-air glide clears all the ground on the way. If I
   `land` at it in still air, and don't then steer or speed up, I get there.
3. Storks know only what they feel and see. They can't read the map of the rising air, and nor can I.
4. Rising air comes only from sun-warmed fields. It leans with the wind, and dies under a cloud's
   shadow.
5. Nobody flies through a hill.
6. Nobody else can steer my glider or hold up the sky, however slow or rude their client is.

## Other rules
- Landmarks are rounded in any order, by passing within 500 m at any point of a tick's straight way.
  The other pilots hear of each one, and of a completed tour.
- A glider that meets the ground within 300 m of a field's middle has landed at that field. Anywhere
  else, it comes down in open country. Either way, the pilot can launch again at once.
- `land` slows to the best glide, and ends the flight as soon as the glider is over the field,
  however high. It's allowed for a field that's out of reach, with a warning.
- A glider is seen doing what it did in its last tick, so it's seen to circle one tick after its
  pilot is told that it has begun to.
- Nobody can leave the map. A course ends at its edge, and whatever drifts there slides along it.
- It's always daytime. Lift ends at 1600 m, air never sinks, and nothing collides in the air.
- A shadow kills a column when it falls on the column's field.
- Pilots see 5 km and storks 4 km, and hills hide nothing. Heights are seen to the nearest 50 m.
- Every 15 ticks, a pilot in the air is sent the first four sightings, circlers first, and the three
  nearest fields in reach.
- A name is 1 to 16 letters, in either case, and is held only while its pilot is connected. Anything
  else in place of a name closes the connection. After that, a bad line is only refused.
- A flight ends with its connection. Its trace is sent first, after `quit`, the end of the client's
  input, a long silence or a shutdown. A client that has stopped reading gets none.
- The sky holds 500 connections. One is closed after a minute without a name, whatever it does
  meanwhile, 30 minutes without input, a minute without reading, or once it's 128 KB behind.
- When the sky is full, a newcomer can take the seat of a client that hasn't yet given any name. Once
  it's three quarters full, one Internet address gets no more than half of the seats.
- Ticks keep to a timetable. Up to five late ones are played at once, and after a longer stall the
  rest are dropped.
