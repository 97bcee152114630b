// What a flight scores.
import ./units

// A distance is kept as it's shown, so that it's compared that way too.
pub type Score = completed(time: Duration) | distance(tenths_of_km: Size)

pub data Result { pilot: Text, task: Text, score: Score }

// Completions come first, fastest first, and then distances, longest first.
pub spec fn Score.is_as_good_as(self, other: Score) -> Bool {
  match other {
    :completed(limit) => self is :completed(time) and time <= limit
    :distance(least) => self is :completed(_) or (self is :distance(tenths) and tenths >= least)
  }
}

pub fn Score.beats(self, other: Score) -> Bool {
  claim result == not other.is_as_good_as(self)

  match (self, other) {
    (:completed(time), :completed(other_time)) => time < other_time
    (:completed(_), :distance(_)) => true
    (:distance(_), :completed(_)) => false
    (:distance(tenths), :distance(other_tenths)) => tenths > other_tenths
  }
}

// The order of two results from the same tick.
pub fn Result.ranks_before(self, other: Result) -> Bool {
  @score.beats(other.score) or (@score == other.score and @pilot < other.pilot)
}

pub fn Score.figure(self) -> Text {
  match self {
    :completed(time) => units.clock(time)
    :distance(tenths) => units.kilometres(tenths)
  }
}
