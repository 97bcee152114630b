// Each task's board has the best names of the day, each with its best result.
import shared_state { Table, Visitor }
import ./score { Result }

const max_rows = 20

// `takes_lead` is false for a leader who only does better.
pub data Placing { place: Int, takes_lead: Bool }

pub type Board { pub readonly rows: List<Result> = [] }

pub fn Board.new() -> Board { Board {} }

// Returns none if the result isn't entered.
pub fn Board.enter(edit self, flown: Result) -> Placing? {
  // It goes behind its equals, since they landed earlier.
  index = @rows.find_where(row => flown.score.beats(row.score)) else @rows.size
  if flown.score is :distance(0) or index >= max_rows { return none }

  own = @rows.find_where(row => row.pilot == flown.pilot)
  if own is some(held) {
    if held < index { return none }
    @rows.remove(held)
  }

  @rows.insert(index, flown)
  @rows.truncate(max_rows)
  Placing { place: index + 1, takes_lead: index == 0 and own != 0 }
}

// They're in a Table so that a change that leaves them alone doesn't copy them.
pub type Boards { by_task: Table<Text, Board> = Table() }

pub fn Boards.new() -> Boards { Boards {} }

pub fn Boards.visit_tables(edit self, edit visitor: Visitor) { @by_task.visit(edit visitor) }

pub fn Boards.rows(self, task: Str) -> [Result] { (@by_task.get(task) else return []).rows }

pub fn Boards.enter(edit self, flown: Result) -> Placing? {
  @by_task.get_or_insert(flown.task, Board()).enter(flown)
}
