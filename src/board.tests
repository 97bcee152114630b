import random
import ./score { Score }

pub fn lesson(pilot: Str, scored: Score) -> Result {
  Result { pilot, task: "lesson", score: scored }
}

// In the order of landing. Two pilots tie, and of those who fly again, one does better, one the
// same and one worse.
pub const seven_results: List<Result> = [
  lesson("ann", :distance(49)),
  lesson("cat", :distance(104)),
  lesson("bob", :distance(104)),
  lesson("dan", :completed(25m)),
  lesson("ann", :completed(1295s)),
  lesson("cat", :distance(104)),
  lesson("dan", :distance(49)),
]

test "completions lead distances, and among equals the earlier landing leads" {
  var board = Board(), leaders = List<Text>()
  for flown in seven_results {
    if board.enter(flown)?.takes_lead == true { leaders.push(flown.pilot) }
  }

  expect board.rows.map(row => "{row.pilot} {row.score.figure()}")
    == ["ann 21:35", "dan 25:00", "cat 10.4 km", "bob 10.4 km"]
  expect leaders == ["ann", "cat", "dan", "ann"]
}

test "a full board takes only a better result, and forgets its 20th" {
  var board = Board()
  for number in 1..=20 {
    expect board.enter(lesson("p{number}", :distance(49)))?.place == number
  }

  expect board.enter(lesson("p21", :distance(49))) is none
  expect board.enter(lesson("p21", :distance(104))) == Placing { place: 1, takes_lead: true }
  expect board.rows[1..].map(row => row.pilot) == List.filled_by(19, index => "p{index + 1}")
}

fn model_rank(scored: Score) -> (Int, Int) {
  match scored {
    :completed(time) => (0, time.seconds())
    :distance(tenths) => (1, -tenths)
  }
}

// Works the board out afresh from all the day's results. The sort is stable.
fn model_rows(day: [Result]) -> List<Result> {
  var rows = List<Result>()
  for flown in day.sorted_by(any_result => model_rank(any_result.score)) {
    if flown.score != :distance(0) and rows.all(row => row.pilot != flown.pilot) {
      rows.push(flown)
    }
  }

  rows.first_items(20)
}

test "a board agrees with a plain list of the day's results" (seed: u64) {
  var rng = random.new(seed), board = Board(), day = List<Result>()
  for _ in 0..100 {
    scored: Score = if rng.below(4) == 0 {
      :completed(20m + 5s * rng.below(3))
    } else {
      :distance(rng.below(5))
    }

    flown = lesson("p{rng.below(30)}", scored)
    before = model_rows(day)
    day.push(flown)
    after = model_rows(day)

    placing = board.enter(flown)
    expect board.rows == after
    expect (placing is none) == (after == before)
    if placing is some(Placing { place, takes_lead }) {
      expect after[place - 1] == flown
      expect takes_lead == (before.first()?.pilot != after[0].pilot)
    }
  }
}
