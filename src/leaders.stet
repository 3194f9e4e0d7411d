// The best scores so far.
import ./nearest { Horizon }
import ./score { Score }

pub type Top = Int where it >= 1, "must be at least 1"

// The heap has the worst of them first.
pub type Leaders { top: Top, horizon: Horizon, heap: Heap<Score> = Heap() }

pub fn Leaders.new(top: Top, horizon: Horizon) -> Leaders { Leaders { top, horizon } }

pub fn Leaders.size(self) -> Size { @heap.size }

pub fn Leaders.would_take(self, score: Score) -> Bool {
  // Such a score's misfit is of samples that are beyond the horizon, so it isn't known.
  if score.placed == 0 and @horizon is :placement { return false }
  @heap.size < @top or (@heap.peek() is some(worst) and score.beats(worst))
}

pub fn Leaders.offer(edit self, score: Score) {
  if not @would_take(score) { return }
  @heap.push(score, (a, b) => b.beats(a))
  if @heap.size > @top { @heap.pop((a, b) => b.beats(a)) }
}

// Returns the scores, best first.
pub fn Leaders.ranking(self) -> List<Score> {
  var scores = copy @heap.unordered()
  scores.sort_with((a, b) => a.beats(b))
  scores
}
