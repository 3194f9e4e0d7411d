import sim
import tasks
import ./rules_file
import ./samples

// The first sample is half an uncertainty from the only liquid, and the second is far from it.
fn trial_for(ranked: Score) -> Trial {
  rules = rules_file.parse("water 0\nwall 0\ncool 900\nelement K wt% 50 0 1")
  Trial(rules, samples.parse("id,K\nnear,50.5\nfar,60", rules.elements).samples, ranked)
}

const true_score = Score { number: 0, placed: 1, unexplained: 1, misfit: 0.5 }

test "a trial agrees with its true score" { expect trial_for(true_score).verdict.placed == [0] }

test "a score that the verdict doesn't bear out stops the run" {
  wrong = each(
    Score { ..true_score, placed: 2, unexplained: 0 },
    Score { ..true_score, placed: 2 },
    Score { ..true_score, unexplained: 0 },
    Score { ..true_score, misfit: 0.499 },
  )

  sim.allow_panics(1)
  expect tasks.isolated(() => trial_for(wrong)) fails tasks.StopReport { .. }
}
