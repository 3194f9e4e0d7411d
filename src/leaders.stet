// The best scores so far.
part proofs/leaders

import ./nearest { Horizon }
import ./score { Score }

pub type Top = Int where it >= 1, "must be at least 1"

pub type Leaders {
  pub readonly top: Top,
  pub readonly horizon: Horizon,
  heap: Heap<Score> = Heap(),           // The worst of them is first.
  by_number: Map<Size, Score> = Map(),  // A candidate may be offered more than once.
  pub readonly offered: ProofOnly<List<Score>> = proof_only([]),
}
  claim @heap.size <= @top and is_heap(@heap.items(), (a, b) => b.beats(a))
  claim is_indexed(@heap.items(), @by_number)
  claim every score in @heap.items() { @offered.has(score) and is_rankable(score, @horizon) }
  claim every score in @offered {
    @heap.items().has(score) or not deserves_place(score, @heap.items(), @top, @horizon)
  }

// Under this horizon, the misfit of a path that places nothing isn't known.
pub spec fn is_rankable(score: Score, horizon: Horizon) -> Bool {
  score.placed > 0 or horizon is :unlimited
}

// There's room for it, or it's better than one of the best.
pub spec fn deserves_place(score: Score, best: [Score], top: Int, horizon: Horizon) -> Bool {
  is_rankable(score, horizon) and (best.size < top or any held in best { score.beats(held) })
}

pub spec fn Leaders.wants(self, score: Score) -> Bool {
  deserves_place(score, @heap.items(), @top, @horizon)
}

pub fn Leaders.new(top: Top, horizon: Horizon) -> Leaders {
  claim result.top == top and result.horizon == horizon and result.offered.is_empty()

  Leaders { top, horizon }
}

pub fn Leaders.size(self) -> Size { @heap.size }

pub fn Leaders.would_take(self, score: Score) -> Bool {
  claim result == @wants(score)

  // Such a score's misfit is of samples that are beyond the horizon, so it isn't known.
  if score.placed == 0 and @horizon is :placement { return false }
  @heap.size < @top or (@heap.peek() is some(worst) and score.beats(worst))
}

// Panics if one of the leaders comes back with another score, which only a bug could cause.
pub fn Leaders.offer(edit self, score: Score) {
  claim identical(@offered, old @offered + [score])
    and @top == old @top
    and @horizon == old @horizon

  // The bar only rises.
  claim every other: Score {
    if @wants(other) { (old self).wants(other) }
  }

  is_wanted = @would_take(score)
  @offered = proof_only(@offered + [score])
  if not is_wanted { return }
  if @by_number.get(score.number) is some(held) {
    if held != score { panic("a candidate was given two scores") }
    return
  }

  @by_number[score.number] = score
  spec before = @heap.items()
  @heap.push(score, (a, b) => b.beats(a))
  spec grown = @heap.items()
  proof pushed(before, score, grown)
  prove is_indexed(grown, @by_number)
  if @heap.size > @top and @heap.pop((a, b) => b.beats(a)) is some(worst) {
    proof popped(grown, worst, @heap.items())
    @by_number.swap_remove(worst.number)
    prove is_indexed(@heap.items(), @by_number)
    prove every held in grown { not worst.beats(held) }
    proof bar_rises(before, score, worst, @heap.items(), @top, @horizon)
  }
}

// Has the effect of offering all that the other was offered.
pub fn Leaders.merge(edit self, other: Leaders) {
  require other.top == @top, other.horizon == @horizon

  claim identical(@offered, old @offered + other.offered)
  claim @top == old @top and @horizon == old @horizon
  claim every score: Score {
    if @wants(score) { (old self).wants(score) }
  }

  earlier = @offered
  for at, score in other.heap.unordered() {
    invariant identical(@offered, old @offered + other.heap.items()[..at])
    invariant @top == old @top and @horizon == old @horizon
    invariant every any_score: Score {
      if @wants(any_score) { (old self).wants(any_score) }
    }

    @offer(score)
  }

  prove every score in other.offered { other.heap.items().has(score) or not @wants(score) } by {
    outranked(score, other.heap.items(), @heap.items(), @top, @horizon)
  }

  @offered = proof_only(earlier + other.offered)
}

// Returns the scores, best first.
pub fn Leaders.ranking(self) -> List<Score> {
  claim result.size <= @top and every score in result { @offered.has(score) }
  claim every j in 0..result.size {
    every i in 0..j {
      result[i].beats(result[j]) and result[i].number != result[j].number
    }
  }

  // A score that's left out is no better than any that's in, and there's no room for it.
  claim every score in @offered {
    result.has(score) or not deserves_place(score, result, @top, @horizon)
  }

  var scores = copy @heap.unordered()
  scores.sort_with((a, b) => a.beats(b))
  scores
}
