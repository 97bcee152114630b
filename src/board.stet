// Each task's board has the best names of the day, each with its best result.
import shared_state { Table, Visitor }
import ./score { Result }

const max_rows = 20

// `takes_lead` is false for a leader who only does better.
pub data Placing { place: Int, takes_lead: Bool }

pub type Board { pub readonly rows: List<Result> = [] }
  claim @rows.size <= 20

  // It's always in order, and has no name twice.
  claim every behind, row in @rows {
    every ahead in 0..behind {
      @rows[ahead].score.is_as_good_as(row.score) and @rows[ahead].pilot != row.pilot
    }
  }

// Whether that pilot has a row that's at least as good, or else all 20 rows are.
spec fn does_justice_to(rows: [Result], held: Result) -> Bool {
  (any row in rows {
    row.pilot == held.pilot and row.score.is_as_good_as(held.score)
  }) or (rows.size == 20 and every row in rows { row.score.is_as_good_as(held.score) })
}

pub fn Board.new() -> Board { Board {} }

// Returns none if the result isn't entered.
pub fn Board.enter(edit self, flown: Result) -> Placing? {
  claim (result is none) == (flown.score is :distance(0) or does_justice_to(old @rows, flown))
  claim if result is none { @rows == old @rows }
  claim every row in @rows { row == flown or (old @rows).has(row) }

  // The place is true, and is behind every equal.
  claim if result is some(Placing { place, takes_lead }) {
    1 <= place <= @rows.size
      and @rows[place - 1] == flown
      and (every behind in place..@rows.size { not @rows[behind].score.is_as_good_as(flown.score) })
      and takes_lead == ((old @rows).first()?.pilot != @rows[0].pilot)
  }

  // Another pilot's row moves only when this result beats it, and then by one place. So only the
  // 20th can leave.
  claim every at, row in old @rows {
    row.pilot == flown.pilot
      or @rows.get(at) == row
      or (not row.score.is_as_good_as(flown.score) and (at == 19 or @rows.get(at + 1) == row))
  }

  claim every held: Result {
    if does_justice_to(old @rows, held) { does_justice_to(@rows, held) }
  }

  // It goes behind its equals, since they landed earlier.
  index = @rows.find_where(row => flown.score.beats(row.score)) else @rows.size
  if flown.score is :distance(0) or index >= max_rows { return none }

  own = @rows.find_where(row => row.pilot == flown.pilot)
  if own is some(held) {
    if held < index { return none }
    @rows.remove(held)
  }

  @rows.insert(index, flown)
  @rows.truncate(max_rows)
  Placing { place: index + 1, takes_lead: index == 0 and own != 0 }
}

// They're in a Table so that a change that leaves them alone doesn't copy them.
pub type Boards { by_task: Table<Text, Board> = Table() }

pub fn Boards.new() -> Boards { Boards {} }

pub fn Boards.visit_tables(edit self, edit visitor: Visitor) { @by_task.visit(edit visitor) }

pub fn Boards.rows(self, task: Str) -> [Result] { (@by_task.get(task) else return []).rows }

pub spec fn Boards.have_the_rows_of(self, earlier: Boards) -> Bool {
  every task: Text { @rows(task) == earlier.rows(task) }
}

// Whether nobody's result has got worse, or has left a board that hasn't 20 at least as good.
pub spec fn Boards.keep_the_results_of(self, earlier: Boards) -> Bool {
  every held: Result {
    if does_justice_to(earlier.rows(held.task), held) { does_justice_to(@rows(held.task), held) }
  }
}

pub fn Boards.enter(edit self, flown: Result) -> Placing? {
  claim @keep_the_results_of(old self)
  claim every task: Text {
    every row in @rows(task) {
      (old self).rows(task).has(row) or (row == flown and row.task == task)
    }
  }

  @by_task.get_or_insert(flown.task, Board()).enter(flown)
}
