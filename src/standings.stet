// What the candidates that have been cooled so far show, and which others could add to it.
import ./leaders { Leaders, Top }
import ./nearest { Horizon }
import ./rules { Rules }
import ./score { PathScore, Prospect, Score }
import ./survey { Survey }

pub type Standings { pub readonly leaders: Leaders, pub readonly survey: Survey }
  // The ranking and the map are of the same paths.
  claim identical(@leaders.offered, @survey.marked.map(entry => entry.path.score))

// A candidate with this score doesn't fit, wouldn't be ranked and wouldn't change the map.
pub spec fn Standings.can_ignore(self, rules: Rules, score: Score) -> Bool {
  not @leaders.wants(score) and @survey.can_ignore(rules, score)
}

// That goes for each candidate in the tile, whatever its score is, up to the bound.
pub spec fn Standings.can_drop(self, rules: Rules, prospect: Prospect) -> Bool {
  every score: Score {
    if rules.has_number(score.number)
        and prospect.tile.holds(rules, score.number)
        and score.is_under(prospect.bound) {
      @can_ignore(rules, score)
    }
  }
}

// What could be ignored before still can be.
pub spec fn Standings.builds_on(self, before: Standings, rules: Rules) -> Bool {
  every score: Score {
    if before.can_ignore(rules, score) { @can_ignore(rules, score) }
  }
}

pub fn Standings.new(rules: Rules, top: Top, horizon: Horizon) -> Standings {
  claim result.survey.counted.is_empty()

  Standings { leaders: Leaders(top, horizon), survey: Survey(rules) }
}

// Ranks and maps a path without counting it, which does no harm if it's added later.
pub fn Standings.preview(edit self, rules: Rules, path: PathScore) {
  claim @builds_on(old self, rules) and identical(@survey.counted, old @survey.counted)

  @survey.mark(rules, path)
  @leaders.offer(path.score)
}

pub fn Standings.add(edit self, rules: Rules, path: PathScore) {
  claim every number: Size {
    @survey.times_counted(number)
      == (old @survey).times_counted(number) + Int(number == path.score.number)
  }

  @survey.add(rules, path)
  @leaders.offer(path.score)
}

pub fn Standings.merge(edit self, other: Standings) {
  claim every rules: Rules { @builds_on(old self, rules) }
  claim identical(@survey.counted, old @survey.counted + other.survey.counted)

  @survey.merge(other.survey)
  @leaders.merge(other.leaders)
}

pub fn Standings.could_change(self, rules: Rules, prospect: Prospect) -> Bool {
  claim result or @can_drop(rules, prospect)

  @leaders.would_take(prospect.bound) or @survey.could_change(rules, prospect.tile, prospect.bound)
}
