// Tries every candidate, on all cores, and keeps the best.
import parallel
import ./cooling { Plan }
import ./leaders { Leaders, Top }
import ./nearest { Targets }
import ./rules { Rules }
import ./samples { Sample }
import ./score { score_candidates }
import ./stock { lanes }
import ./survey { Survey }
import ./trial { Trial }

// This is enough to keep the cores busy when some candidates take longer than others.
const max_parts = 64

// `best` has the `top` best trials, best first.
pub data Results { best: List<Trial>, survey: Survey }

pub fn run(rules: Rules, samples: [Sample], top: Top) -> Results {
  plan = Plan(rules)
  var found = explore(plan, Targets(samples, :placement), top)

  // Paths that place nothing take longer to rank, so they wait until they're known to be needed.
  if found.leaders.size() < min(top, rules.candidate_count()) {
    found = explore(plan, Targets(samples, :unlimited), top)
  }

  Results {
    best: parallel.map(found.leaders.ranking(), score => Trial(rules, samples, score.number)),
    survey: found.survey,
  }
}

type Findings { leaders: Leaders, survey: Survey }

fn explore(plan: Plan, targets: Targets, top: Top) -> Findings {
  rules = plan.rules
  count = rules.candidate_count()
  part_size = count.ceil_div(max_parts).round_up(lanes)
  parts = parallel.filled_by(count.ceil_div(part_size), part => {
    var found = Findings { leaders: Leaders(top, targets.horizon), survey: Survey(rules) }
    end = min((part + 1) * part_size, count)
    for first in part * part_size..end by lanes {
      numbers: List<Size> = List.filled_by(min(lanes, end - first), lane => first + lane)
      for score in score_candidates(plan, targets, numbers) {
        found.survey.add(rules, score)
        found.leaders.offer(score)
      }
    }

    found
  })

  var all = Findings { leaders: Leaders(top, targets.horizon), survey: Survey(rules) }
  for part in parts {
    all.survey.merge(part.survey)
    for score in part.leaders.ranking() { all.leaders.offer(score) }
  }

  all
}
