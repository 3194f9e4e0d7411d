import sim
import ./cooling { Plan }
import ./generated { any_samples, for_drawn_rules }
import ./plain

test "skipping stretches finds what trying every step does" (_run: u8) {
  for_drawn_rules(rules => {
    sample = any_samples(rules, 1)[0]
    targets = Targets([sample], :unlimited)
    candidates = List.filled_by(
      sim.one_of([1, 2, lanes]),
      _ => rules.candidate(Sim.below(rules.candidate_count())),
    )
    var finder = Finder(targets), stretch = Stretch(rules)
    _ = Plan(rules).cool(candidates, rules.temperatures.size, on_liquids: (_, liquids) => {
      if stretch.is_full() { finder.search_paths(targets, edit stretch) }
      stretch.push(liquids)
    })

    finder.search_paths(targets, edit stretch)
    for lane, candidate in candidates {
      liquids = plain.path(rules, candidate)
      distances = liquids.map(liquid => plain.distance(sample, liquid))
      approach = Target(sample).approach(liquids)
      expect distances.min() == finder.closest[0].distances[lane]
      expect distances.min() == approach.distance
      expect distances.find(approach.distance) == approach.step
    }
  })
}
