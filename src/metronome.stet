// When the sky's ticks are due. They keep to a timetable, so a tick that has to wait behind busy
// connections doesn't put off those after it.

// After a longer stall the rest are dropped, since pilots can't steer while the sky catches up.
const max_ticks_at_once = 5

pub type Metronome { interval: Duration, pub readonly next_tick: MonotonicTime } where interval > 0s

pub fn Metronome.new(interval: Duration, now: MonotonicTime) -> Metronome {
  Metronome { interval, next_tick: now + interval }
}

// Returns how many ticks to play now.
pub fn Metronome.take_due(edit self, now: MonotonicTime) -> Int {
  var due = 0
  while @next_tick <= now and due < max_ticks_at_once {
    @next_tick += @interval
    due += 1
  }

  if @next_tick <= now { @next_tick = now + @interval }
  due
}

type Delay = Int where 0 <= it < 5000

test "ticks that are a little late are all made up, and none comes early" (delays: List<Delay>) {
  start = Clock.monotonic()
  var metronome = Metronome(1s, start), played = 0
  for delay in delays {
    expect metronome.take_due(metronome.next_tick - 1ms) == 0
    now = metronome.next_tick + Duration.from_ms(delay)
    played += metronome.take_due(now)
    expect played == (now - start).seconds()
  }
}

test "after a long stall, five ticks are played and the sky goes on from there" {
  start = Clock.monotonic()
  var metronome = Metronome(1s, start)
  now = start + each(6s, 6500ms, 24h)
  expect metronome.take_due(now) == 5
  expect metronome.next_tick == now + 1s
}
