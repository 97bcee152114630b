// What a flight scores.
import ./units

// A distance is kept as it's shown, so that it's compared that way too.
pub type Score = completed(time: Duration) | distance(tenths_of_km: Size)

pub fn Score.figure(self) -> Text {
  match self {
    :completed(time) => units.clock(time)
    :distance(tenths) => units.kilometres(tenths)
  }
}
