import sim
import ./generated { any_samples, for_drawn_rules }
import ./nearest { Horizon }
import ./plain
import ./rules_file
import ./samples

// Has several jobs under way at a time, and finishes them in any order. Returns the standings
// and the number of candidates that were cooled.
fn work(
  rules: Rules,
  targets: Targets,
  top: Top,
  sizes: Sizes,
  pick: fn(Int) -> Int,
) -> (Standings, Int) {
  plan = Plan(rules)
  var agenda = Agenda(rules, targets, top, sizes), running = List<Job>(), cooled = 0
  loop {
    while running.size < 4 and agenda.next_job() is some(job) { running.push(job) }
    if running.is_empty() { return (agenda.standings, cooled) }
    job = running.swap_remove(pick(running.size))
    cooled += match job {
      :bound(_) => 0
      :probe(prospects) => prospects.size
      :cool(prospects, _) => prospects.sum(prospect => prospect.tile.size())
    }

    agenda.record(job.run(plan, targets))
  }
}

test "dropping tiles loses nothing, in any order" (horizon: Horizon) {
  for_drawn_rules(draws: 1200, rules => expect_nothing_lost(rules, horizon))
}

// Small sizes make a small grid go through every stage.
fn expect_nothing_lost(rules: Rules, horizon: Horizon) {
  lavas = any_samples(rules, 1 + Sim.below(4))
  top = sim.one_of([3, 1, 20])
  sizes = Sizes {
    max_cooled: 1 + Sim.below(2),
    max_stubborn: sim.one_of([0, 8]),
    min_tiles: 2,
    queued: sim.one_of([99, 1]),
    max_to_split: sim.one_of([99, 2]),
  }

  (found, _) = work(rules, Targets(lavas, horizon), top, sizes, count => Sim.below(count))

  (best, overview) = plain.search(rules, lavas, top)
  scores = best.map(trial => plain.score_of(trial))
  expect plain.overview_of(found.survey) == overview
  expect found.leaders.ranking()
    == scores.filter(score => score.placed > 0 or horizon is :unlimited)
}

test "most of a fine grid is never cooled" {
  rules =
    rules_file.parse("water 0 to 9 by 0.01\nwall 0 to 100 by 0.1\ncool 900\nelement K wt% 0 100 1")
  lavas = samples.parse("id,K\na,44\nstray,99", rules.elements).samples
  (found, cooled) = work(rules, Targets(lavas, :placement), 1, Sizes {}, _ => 0)
  expect found.leaders.ranking() == [Score { number: 440, placed: 1, unexplained: 1, misfit: 0.0 }]
  expect cooled < rules.candidate_count() / 100
}

// A tenth of the liquid crystallizes, and the sample lies on the path at 20% wall rock and r 0.4.
test "most of a fine grid with r is never cooled" {
  rules = rules_file.parse("""
    water 0 to 0.5 by 0.01
    wall 0 to 50 by 0.5
    assimilate 0 to 0.99 by 0.01
    cool 9 to 8 by 1
    element K wt% 0 50 0.05
    element Sr ppm 100 0 0.1
    mineral m
      below 9
      rate 10
    """)
  lavas = samples.parse("id,K,Sr\na,12.77,85.11\nstray,99,0", rules.elements).samples
  (found, cooled) = work(rules, Targets(lavas, :placement), 1, Sizes {}, _ => 0)
  best = rules.candidate(found.leaders.ranking()[0].number)
  expect best.wall == 20 and best.r == 0.4
  expect cooled < rules.candidate_count() / 10
}
