import sim
import tasks

type Small = Int where 0 <= it < 6

// A candidate always has the same score. There are ties, and some place nothing.
fn score_for(number: Small) -> Score {
  placed = number % 3
  Score { number, placed, unexplained: 2 - placed, misfit: if number == 1 { 0.5 } else { 0.25 } }
}

test "merged leaders are the start of the sorted scores" (
  mine: List<Small>,
  theirs: List<Small>,
  extra: Small,
  horizon: Horizon,
) {
  var leaders = Leaders(1 + extra, horizon), other = Leaders(1 + extra, horizon)
  for number in mine { leaders.offer(score_for(number)) }
  for number in theirs { other.offer(score_for(number)) }
  leaders.merge(other)

  in_order: List<Small> = if horizon is :placement { [2, 5, 4, 1] } else { [2, 5, 4, 1, 0, 3] }
  expected = in_order.filter(number => mine.has(number) or theirs.has(number))
  expect leaders.ranking() == expected.first_items(1 + extra).map(score_for)
}

fn size_after(scores: [Score]) -> Size {
  var leaders = Leaders(3, :placement)
  for score in scores { leaders.offer(score) }
  leaders.size()
}

test "a leader that comes back with another score stops the run" {
  sim.allow_panics(1)
  changed = Score { ..score_for(2), misfit: 0.0 }
  expect tasks.isolated(() => size_after([score_for(2), changed])) fails tasks.StopReport { .. }
}
