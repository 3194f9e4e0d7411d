// The best scores so far.
import ./nearest { Horizon }
import ./score { Score }

pub type Top = Int where it >= 1, "must be at least 1"

pub type Leaders {
  pub readonly top: Top,
  horizon: Horizon,
  heap: Heap<Score> = Heap(),  // The worst of them is first.
  numbers: Set<Size> = Set(),  // A candidate may be offered more than once.
}

pub fn Leaders.new(top: Top, horizon: Horizon) -> Leaders { Leaders { top, horizon } }

pub fn Leaders.size(self) -> Size { @heap.size }

pub fn Leaders.would_take(self, score: Score) -> Bool {
  // Such a score's misfit is of samples that are beyond the horizon, so it isn't known.
  if score.placed == 0 and @horizon is :placement { return false }
  @heap.size < @top or (@heap.peek() is some(worst) and score.beats(worst))
}

pub fn Leaders.offer(edit self, score: Score) {
  if not @would_take(score) or @numbers.has(score.number) { return }
  @numbers.add(score.number)
  @heap.push(score, (a, b) => b.beats(a))
  if @heap.size > @top and @heap.pop((a, b) => b.beats(a)) is some(worst) {
    @numbers.swap_remove(worst.number)
  }
}

// Returns the scores, best first.
pub fn Leaders.ranking(self) -> List<Score> {
  var scores = copy @heap.unordered()
  scores.sort_with((a, b) => a.beats(b))
  scores
}
