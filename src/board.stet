// One task's board: the best names of the day, each with its best result.
import ./score { Result }

const max_rows = 20

// `takes_lead` is false for a leader who only does better.
pub data Placing { place: Int, takes_lead: Bool }

pub type Board { pub readonly rows: List<Result> = [] }

pub fn Board.new() -> Board { Board {} }

// Returns none if the result isn't entered.
pub fn Board.enter(edit self, flown: Result) -> Placing? {
  // It goes behind its equals, since they landed earlier.
  index = @rows.find_where(row => flown.score.beats(row.score)) else @rows.size
  if flown.score is :distance(0) or index >= max_rows { return none }

  own = @rows.find_where(row => row.pilot == flown.pilot)
  if own is some(held) {
    if held < index { return none }
    @rows.remove(held)
  }

  @rows.insert(index, flown)
  @rows.truncate(max_rows)
  Placing { place: index + 1, takes_lead: index == 0 and own != 0 }
}
