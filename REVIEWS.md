# Reviews

## 2027-01-08, at 9f0bf2a
One small bug. I read all the code, and tried these on the built server:
- Odd and taken names, lines of 255 bytes to 5 MB, half-sent lines, and commands after `quit`.
- The end of input and a shutdown in the air, a restart, a client that stops reading, and a million
  commands on one connection.
- 500 pilots typing at random, for 4,616 flights. Each had one trace and one result, the boards held
  the best distances flown, and 40,073 arrival heights fitted their readings. A 501st was refused.

I also ran the sky alone for 24 hours' worth of ticks on six seeds. Nothing panicked, and no stork
came within 50 m of the ground.

### Bug: an unfinished overlong line silences a flight, and loses its trace
**Input.** With `--seed 1`, send the lines `ann`, `launch lesson` and `land barley`, and then 258 or
more `x`s with no newline. Keep reading. After six seconds, close the sending side of the socket, or
send the server SIGTERM. Sending `ann`, `launch` and 400 `x`s all at once, and then closing the sending
side, loses the trace too.

**The right answer.** The readings go on, and then the trace comes, with the goodbye after it in a
shutdown. NOTES.md says that "a bad line is only refused", and that a flight's trace is sent after
"the end of the client's input, a long silence or a shutdown". With 257 `x`s, all of that happens.

**What it did.** It sent nothing in those six seconds, and then reset the connection, with no trace,
refusal or goodbye. If the newline does come, the held lines arrive together, but the glider has flown
on meanwhile, and may be down. It takes a long paste or a script, and hurts only that pilot.

### For the owner to decide
All but the last two are already in README.md or NOTES.md.
- **Should the final glide allow for the wind and for `fast`?** On seed 1, after `fly 60 7800` and
  `land home`, three briefings said that I'd arrive 22, 18 and 7 m up. A wind of 2.6 m/s put me down in
  open country. So did `fly flax`, `land home` and `fast`, after "arrive 18 m up". At the end of a task,
  that costs the completion and half the distance.
- **Should a briefing say that a hill hides home?** Over ivy at 800 m it says nothing of home, though
  the ticket's formula gives 177 m. This is NOTES.md's open question, and SPEC.md supports the choice made.
- **Should one person be able to take a whole board?** I flew the same glide under 20 names, and the
  leader's row was gone. Anyone can also sign in under a name that has a row, once its pilot has left.
- **Should the boards outlast a restart?** All three come back empty.
- **How often may the storks mislead?** A test asks that at least 60% of circling storks be in rising
  air, but it covers only a server's first ten minutes. Most hours of the long runs met that, but it fell
  to 34% in seed 6's fourth hour, and to 33% in seed 4's eighteenth.
- **Should a check make sure that storks notice gliders?** The code does show them the circling gliders.
  But a copy that showed them none passed `stet prove` and `stet test`.
