// Maps the candidates and finds the best of them, on all cores.
import cores
import parallel
import ./agenda { Agenda }
import ./cooling { Plan }
import ./history { History }
import ./leaders { Top }
import ./nearest { Targets }
import ./rules { Rules }
import ./samples { Sample }
import ./standings { Standings }
import ./survey { Survey }
import ./trial { Trial }

// `best` has the `top` best trials, best first.
pub data Results { best: List<Trial>, survey: Survey }

spec fn comes_before(a: Trial, b: Trial) -> Bool {
  a.number != b.number
    and (a.verdict.unexplained.size, a.misfit, a.number)
      < (b.verdict.unexplained.size, b.misfit, b.number)
}

pub fn run(rules: Rules, samples: [Sample], top: Top) -> Results {
  claim every trial in result.best {
    trial.is_true_to(samples, History(rules, rules.candidate(trial.number)).liquids)
  }

  // By their own verdicts, the paths that are shown are in order, and none is there twice.
  claim every j in 0..result.best.size {
    every i in 0..j { comes_before(result.best[i], result.best[j]) }
  }

  plan = Plan(rules)
  var found = explore(plan, Targets(samples, :placement), top)

  // Paths that place nothing take longer to rank, so they wait until they're known to be needed.
  if found.leaders.size() < min(top, rules.candidate_count()) {
    found = explore(plan, Targets(samples, :unlimited), top)
  }

  Results {
    best: parallel.map(found.leaders.ranking(), score => Trial(rules, samples, score)),
    survey: found.survey,
  }
}

fn explore(plan: Plan, targets: Targets, top: Top) -> Standings {
  parallel.work_through(
    Agenda(plan.rules, targets, top),
    at_once: cores.count(),
    next: (edit agenda) => agenda.next_job(),
    run: (take job) => job.run(plan, targets),
    finish: (edit agenda, take outcome) => agenda.record(outcome),
  ).standings
}
