# Reviews

## 2027-01-08, at 9f0bf2a
One small bug. I read all the code, and tried these on the built server:
- Odd and taken names, lines of 255 bytes to 5 MB, half-sent lines, and commands after `quit`.
- The end of input and a shutdown in the air, a restart, a client that stops reading, and a million
  commands on one connection.
- 500 pilots typing at random, for 4,616 flights. Each had one trace and one result, the boards held
  the best distances flown, and 40,073 arrival heights fitted their readings. A 501st was refused.

I also ran the sky alone for 24 hours' worth of ticks on six seeds. Nothing panicked, and no stork
came within 50 m of the ground.

### Bug: an unfinished overlong line silences a flight, and loses its trace
**Input.** With `--seed 1`, send the lines `ann`, `launch lesson` and `land barley`, and then 258 or
more `x`s with no newline. Keep reading. After six seconds, close the sending side of the socket, or
send the server SIGTERM. Sending `ann`, `launch` and 400 `x`s all at once, and then closing the sending
side, loses the trace too.

**The right answer.** The readings go on, and then the trace comes, with the goodbye after it in a
shutdown. NOTES.md says that "a bad line is only refused", and that a flight's trace is sent after
"the end of the client's input, a long silence or a shutdown". With 257 `x`s, all of that happens.

**What it did.** It sent nothing in those six seconds, and then reset the connection, with no trace,
refusal or goodbye. If the newline does come, the held lines arrive together, but the glider has flown
on meanwhile, and may be down. It takes a long paste or a script, and hurts only that pilot.

### For the owner to decide
All but the last two are already in README.md or NOTES.md.
- **Should the final glide allow for the wind and for `fast`?** On seed 1, after `fly 60 7800` and
  `land home`, three briefings said that I'd arrive 22, 18 and 7 m up. A wind of 2.6 m/s put me down in
  open country. So did `fly flax`, `land home` and `fast`, after "arrive 18 m up". At the end of a task,
  that costs the completion and half the distance.
- **Should a briefing say that a hill hides home?** Over ivy at 800 m it says nothing of home, though
  the ticket's formula gives 177 m. This is NOTES.md's open question, and SPEC.md supports the choice made.
- **Should one person be able to take a whole board?** I flew the same glide under 20 names, and the
  leader's row was gone. Anyone can also sign in under a name that has a row, once its pilot has left.
- **Should the boards outlast a restart?** All three come back empty.
- **How often may the storks mislead?** A test asks that at least 60% of circling storks be in rising
  air, but it covers only a server's first ten minutes. Most hours of the long runs met that, but it fell
  to 34% in seed 6's fourth hour, and to 33% in seed 4's eighteenth.
- **Should a check make sure that storks notice gliders?** The code does show them the circling gliders.
  But a copy that showed them none passed `stet prove` and `stet test`.

## 2027-01-08, at 1032a3b
No new bug. The code is as the review above found it, so I looked where that one didn't. On the built server:
- **Whole tasks.** 60 robots at a time, on three seeds, made 5,425 flights and completed 3,952, of all
  three tasks. Over 2,300 were long enough for the trace to be thinned. No reading was missed, and the
  times, the turnpoints and the boards fitted each pilot's own lines. The 597 distances scored at a field
  fitted a separate model, to within the field's radius.
- **The 30-minute silence,** in real time: on the ground, in the air, after a landing and with half a
  line sent. Each ended on time, with one trace for each tow. A blank line starts the time again.
- **Rude clients.** 499 that flood a taken name, nonsense or an endless line, and 495 that flood `look`,
  `map`, `board`, `fields` or `land`. The sky kept time, and at a shutdown in the second kind of flood,
  five quiet pilots all got their traces. So did 500 in the air at once.
- **A full sky.** A newcomer took the seat of a client that had sent nothing or half a name, and never
  that of a pilot, even one who had left a command half typed for 70 seconds.
- **Odd moments.** The end of input in the middle of a line, a reader that stalls for 20 seconds and comes
  back, 3,000 quick returns under one name, Ctrl-C, and a server that's paused for 12 seconds.
- **Odd input.** Names such as `GET`, typing a byte at a time, courses off the map's edge, sightings of 24
  gliders out to 5 km, 300 seeds, and odd values of `--tick` and `--seed`.

In a scratch copy I ran the sky alone, for 11 hours' worth of ticks on each of six seeds. Some field within
7 km of home had good lift again within about a minute, and storks did join a glider that circled in
nothing. I also read the guards that could end the server, and saw no input that would fail one.

I couldn't try the limit of half the seats for one Internet address. It doesn't apply on loopback, where
one address took all 500, nor on a private network, by `stet doc listener.Options.max_per_address`.

### The bug above is still open, and a silence shows it too
With `--tick 1m`, send `ann`, `launch` and 400 `x`s with no newline, and keep reading. The readings should
come, and after 30 minutes the trace and the goodbye, as they do with `fly a` in place of the `x`s. Nothing
came after the reply to `launch`, and then the connection was reset.

### For the owner to decide
- **May a flock be shown where none of its storks is?** A sighting gives a flock's average place and
  height, which neither README.md nor NOTES.md says. NOTES.md has only "Heights are seen to the nearest
  50 m". In the runs of the sky, about 7% of circling flocks had no stork within 200 m of that height.
  Nearly 2% had none within 300 m of that place, and the worst was 450 m off. Pilots go by both to aim
  for a leaning column.
