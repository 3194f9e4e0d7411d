// Why the heap holds the best scores.
part of leaders

// A score that some leaders had no place for has none among those that they were offered to.
proof fn outranked(score: Score, some_best: [Score], best: [Score], top: Int, horizon: Horizon) {
  require best.size <= top, some_best.all_distinct(each => each.number)
  require every held in some_best {
    is_rankable(held, horizon) and (best.has(held) or not deserves_place(held, best, top, horizon))
  }

  claim if not deserves_place(score, some_best, top, horizon) {
    not deserves_place(score, best, top, horizon)
  }

  if every held in some_best { best.has(held) } {
    pigeonhole(some_best, each => each.number, best.map(each => each.number))
  }
}

// The map has the same scores as the heap, which has each candidate at most once.
spec fn is_indexed(best: [Score], by_number: Map<Size, Score>) -> Bool {
  best.all_distinct(score => score.number)
    and (every score in best { by_number.get(score.number) == some(score) })
    and every number: Size {
      if by_number.has(number) {
        any score in best { score.number == number }
      }
    }
}

proof fn pushed(before: [Score], score: Score, after: [Score]) {
  require is_permutation(after, before + [score])
  require before.all_distinct(each => each.number),
    every each in before { each.number != score.number }
  claim after.all_distinct(each => each.number)
  claim after.has(score) and every each in before { after.has(each) }
  claim every each in after { each == score or before.has(each) }
}

proof fn popped(before: [Score], worst: Score, after: [Score]) {
  require is_permutation(after + [worst], before), before.all_distinct(each => each.number)
  claim after.all_distinct(each => each.number)
  claim every each in after { before.has(each) and each.number != worst.number }
  claim every each in before { each == worst or after.has(each) }
}

// When a newcomer pushes out the worst, nothing that was left out deserves a place, nor does that
// one.
proof fn bar_rises(
  before: [Score],
  newcomer: Score,
  worst: Score,
  after: [Score],
  top: Int,
  horizon: Horizon,
) {
  require before.size == top and after.size == top, deserves_place(newcomer, before, top, horizon)
  require worst == newcomer or before.has(worst), not worst.beats(newcomer)
  require every held in before { not worst.beats(held) and (held == worst or after.has(held)) }
  require every held in after { held == newcomer or before.has(held) }
  claim every other: Score {
    if deserves_place(other, after, top, horizon) { deserves_place(other, before, top, horizon) }
  }

  claim every held in before {
    after.has(held) or not deserves_place(held, after, top, horizon)
  }

  claim newcomer != worst
}
