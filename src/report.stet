// Lays out the report that people read.
import parallel
import unicode { Align }
import ./diagnosis { Diagnosis, Finding }
import ./history { History }
import ./layout { indented_line, table_text }
import ./notes { input_notes, mineral_warnings }
import ./number_text { Printed, percent, rounded, short, usual_digits }
import ./rules { Candidate, Rules }
import ./samples { Analyses, Measurement, Sample, unmeasured }
import ./search { Results }
import ./survey { Extent, Grade, Survey }
import ./tile { Axis, rows_are_r }
import ./trial { Trial }

pub fn text(rules: Rules, analyses: Analyses, results: Results) -> Text {
  var sections: List<Text> = [
    summary(rules, analyses) + fit_summary(rules, results.survey),
    map_text(rules, results.survey),
    "Best paths\n{ranking_table(rules, results.best)}",
  ]

  sections.append(parallel.filled_by(results.best.size, index => {
    path(rules, analyses.samples, results.best[index], index + 1).join("\n")
  }))

  sections.join("\n")
}

fn summary(rules: Rules, analyses: Analyses) -> Text {
  steps = rules.temperatures.size - 1
  candidates = rules.candidate_count().with_noun("candidate", "candidates")
  range = "from {short(rules.temperatures[0])} to {short(rules.temperatures[steps])} °C"
  lavas = analyses.samples.size.with_noun("sample", "samples")
  "Cooled {candidates} {range} in {steps.with_noun("step", "steps")}, against {lavas}.\n"
    + input_notes(rules, analyses).map(indented_line).join("")
}

// Returns the phrases that describe a mixture, or a range of them.
fn mixture_phrases(rules: Rules, water: Str, wall: Str, r: Str) -> List<Text> {
  var phrases: List<Text> = ["{water} wt% water", "{wall}% wall rock"]
  if rules.has_assimilate_line { phrases.push("r {r}") }
  phrases
}

fn extent_text<D: Decimal>(extent: Extent<D>) -> Text {
  if extent.low == extent.high { return short(extent.low) }
  "{short(extent.low)} to {short(extent.high)}"
}

fn fit_summary(rules: Rules, survey: Survey) -> Text {
  claim if survey.fits is some(fits) {
    (decimal_with_commas(fits.count) + " candidate").is_prefix_of(result)
  } else {
    result.starts_with("No candidate")
  }

  fits = survey.fits else return "No candidate fits every sample.\n"
  phrases =
    mixture_phrases(rules, extent_text(fits.water), extent_text(fits.wall), extent_text(fits.r))
  last = phrases.size - 1
  mixtures = "{phrases[..last].join(", ")} and {phrases[last]}"
  "{fits.count.with_noun("candidate fits", "candidates fit")} every sample, with {mixtures}.\n"
}

fn map_row(grades: [Grade]) -> Text {
  claim result.size == grades.size
    and every x, grade in grades { (result[x] == '#') == (grade is :fit) }

  var row = ""
  for grade in grades { row += grade.symbol }
  row
}

// Returns the least r, or the least share of wall rock, that falls in a row of the map.
pub fn row_label(rules: Rules, row: Size) -> Text {
  first = Axis.of_rows(rules).first_in(row)
  if rows_are_r(rules) { short(rules.r_values[first]) } else { short(rules.walls[first]) }
}

fn map_text(rules: Rules, survey: Survey) -> Text {
  var rows = List<List<Text>>()
  for row, grades in reverse survey.cells { rows.push([row_label(rules, row), map_row(grades)]) }

  var axis = short(rules.waters[0])
  if rules.waters.size > 1 {
    last = " {short(rules.waters[rules.waters.size - 1])}"
    axis += last.pad_start(max(survey.cells[0].size - axis.size, 0))
  }

  rows.push(["", "{axis}  water wt%"])
  key = Grade.all.map(grade => "{grade.symbol} {grade.meaning}").join("   ")
  title = if rows_are_r(rules) { "Assimilation r" } else { "Wall rock %" }
  "{title}\n{table_text([:right, :left], rows)}  {key}\n"
}

fn verdict_text(trial: Trial) -> Text {
  claim (result == "fit") == trial.verdict.is_fit()
  claim (result == "no fit") == not trial.verdict.is_fit()

  if trial.verdict.is_fit() { "fit" } else { "no fit" }
}

table RankingColumn | heading: Str  | align: Align | needs_assimilate: Bool = false {
  path              | "path"        | :right
  water             | "water wt%"   | :right
  wall              | "wall rock %" | :right
  r                 | "r"           | :right       | true
  placed            | "placed"      | :right
  misfit            | "misfit"      | :right
  verdict           | "verdict"     | :left
}

fn RankingColumn.cell(self, rank: Int, candidate: Candidate, trial: Trial) -> Text {
  match self {
    :path => "{rank}"
    :water => "{candidate.water}"
    :wall => "{candidate.wall}"
    :r => "{candidate.r}"
    :placed => "{trial.verdict.placed.size}/{trial.steps.size}"
    :misfit => trial.misfit.to_fixed(3)
    :verdict => verdict_text(trial)
  }
}

fn RankingColumn.shown(rules: Rules) -> List<RankingColumn> {
  RankingColumn.all.filter(column => rules.has_assimilate_line or not column.needs_assimilate)
}

fn ranking_table(rules: Rules, best: [Trial]) -> Text {
  table_text(RankingColumn.shown(rules).map(column => column.align), ranking_rows(rules, best))
}

fn ranking_rows(rules: Rules, best: [Trial]) -> List<List<Text>> {
  claim result.size == best.size + 1
    and every index, trial in best { sums_up(result[index + 1], rules, trial) }

  columns = RankingColumn.shown(rules)
  var rows: List<List<Text>> = [columns.map(column => column.heading)]
  for index, trial in best {
    candidate = rules.candidate(trial.number)
    rows.push(columns.map(column => column.cell(index + 1, candidate, trial)))
  }

  rows
}

// A row of the ranking has the verdict's own count and outcome.
spec fn sums_up(row: [Text], rules: Rules, trial: Trial) -> Bool {
  row.size == 6 + Int(rules.has_assimilate_line)
    and row[row.size - 3] == "{trial.verdict.placed.size}/{trial.steps.size}"
    and row[row.size - 1] == if trial.verdict.is_fit() { "fit" } else { "no fit" }
}

fn heading(rules: Rules, rank: Int, candidate: Candidate, trial: Trial) -> Text {
  claim result.ends_with(if trial.verdict.is_fit() { ", fit" } else { ", no fit" })

  phrases =
    mixture_phrases(rules, short(candidate.water), short(candidate.wall), short(candidate.r))
  "Path {rank}: {phrases.join(", ")}, {verdict_text(trial)}"
}

// Returns the sections that describe one path.
fn path(rules: Rules, samples: [Sample], trial: Trial, rank: Int) -> List<Text> {
  candidate = rules.candidate(trial.number)
  history = History(rules, candidate)
  diagnosis = Diagnosis(trial, samples, history)
  minerals = mineral_table(rules, history)
    + mineral_warnings(rules, candidate, history).map(indented_line).join("")
  alignments = SampleColumn.shown(rules).map(column => column.align)

  [
    "{heading(rules, rank, candidate, trial)}\n{minerals}",
    table_text(alignments, sample_table(rules, samples, history, trial, diagnosis)),
    element_table(rules, samples, history, diagnosis),
  ]
}

fn mineral_table(rules: Rules, history: History) -> Text {
  var rows: List<List<Text>> = [["mineral", "from °C", "to °C", "mass %"]]
  for index, mineral in rules.minerals {
    if history.crops[index] is some(crop) {
      (first, last) = (rules.temperatures[crop.first_step], rules.temperatures[crop.last_step])
      rows.push([mineral.name, short(first), short(last), percent(crop.mass)])
    } else {
      rows.push([mineral.name, "never"])
    }
  }

  table_text([:left, :right, :right, :right], rows)
}

table SampleColumn | heading: Str    | align: Align | needs_assimilate: Bool = false {
  sample           | "sample"        | :left
  outcome          | "outcome"       | :left
  celsius          | "°C"            | :right
  melt             | "melt %"        | :right
  assimilated      | "assimilated %" | :right       | true
  misses           | "misses"        | :left
}

fn SampleColumn.shown(rules: Rules) -> List<SampleColumn> {
  SampleColumn.all.filter(column => rules.has_assimilate_line or not column.needs_assimilate)
}

fn sample_headings(rules: Rules) -> List<Text> {
  // They can't be taken for a sample's row.
  claim result.size >= 2 and result[1] == "outcome"

  SampleColumn.shown(rules).map(column => column.heading)
}

// How many rows give this name and this outcome.
spec fn times_shown(rows: [List<Text>], name: Str, outcome: Str) -> Int {
  rows.count(row => row.size >= 2 and row[0] == name and row[1] == outcome)
}

spec fn times_named(chosen: [Size], samples: [Sample], name: Str) -> Int {
  chosen.count(at => at < samples.size and samples[at].name == name)
}

fn sample_table(
  rules: Rules,
  samples: [Sample],
  history: History,
  trial: Trial,
  diagnosis: Diagnosis,
) -> List<List<Text>> {
  proved require diagnosis.follows(trial.verdict)

  // Each name is shown as placed, and as unexplained, exactly as often as the verdict has it so.
  claim every name: Text {
    times_shown(result, name, "placed") == times_named(trial.verdict.placed, samples, name)
      and times_shown(result, name, "unexplained")
        == times_named(trial.verdict.unexplained, samples, name)
  }

  var rows: List<List<Text>> = [sample_headings(rules)]
  rows.append(outcome_rows(rules, samples, history, "placed", diagnosis.placed))
  rows.append(outcome_rows(rules, samples, history, "unexplained", diagnosis.unexplained))
  rows
}

// The rows give this outcome for each of the chosen samples, and no other outcome.
spec fn lists(rows: [List<Text>], outcome: Str, chosen: [Size], samples: [Sample]) -> Bool {
  (every row in rows { row.size >= 2 and (row[1] == outcome or row[1] == "") })
    and every name: Text {
      times_shown(rows, name, outcome) == times_named(chosen, samples, name)
    }
}

fn outcome_rows(
  rules: Rules,
  samples: [Sample],
  history: History,
  outcome: Str,
  findings: [Finding],
) -> List<List<Text>> {
  require outcome != ""

  spec chosen = findings.map(finding => finding.sample)
  claim lists(result, outcome, chosen, samples)

  columns = SampleColumn.shown(rules)
  var rows = List<List<Text>>()
  for finding in findings {
    rows.append(
      sample_rows(rules, columns, history, samples[finding.sample].name, outcome, finding)
    )
  }

  rows
}

// A sample takes one row, and one more for each miss after its first.
fn sample_rows(
  rules: Rules,
  columns: [SampleColumn],
  history: History,
  name: Str,
  outcome: Str,
  finding: Finding,
) -> List<List<Text>> {
  proved require columns.size >= 2, columns[0] is :sample, columns[1] is :outcome

  claim result.size >= 1
    and result[0].size >= 2
    and result[0][0] == name
    and result[0][1] == outcome
  claim every row in result[1..] { row.size >= 2 and row[1] == "" }

  step = finding.step
  liquid = history.liquids[step]
  first: List<Text> = columns.map(column => match column {
    :sample => name
    :outcome => outcome
    :celsius => short(rules.temperatures[step])
    :melt => percent(history.melts[step])
    :assimilated => percent(history.assimilated[step])
    :misses => if finding.misses is [miss, ..] { miss_text(rules, miss, liquid) } else { "" }
  })

  var rows: List<List<Text>> = [first]
  for index in 1..finding.misses.size {
    miss = finding.misses[index]
    rows.push(columns.map(column => if column is :misses {
      miss_text(rules, miss, liquid)
    } else {
      ""
    }))
  }

  rows
}

fn miss_text(rules: Rules, miss: Measurement, liquid: [F32]) -> Text {
  modeled = F64(liquid[miss.element])
  digits = digits_to_show(miss, modeled)
  measured = "{rounded(miss.value, digits)} ± {rounded(miss.uncertainty, digits)}"
  kind = if miss.is_required { "" } else { " (optional)" }
  "{rules.elements[miss.element].name} {measured}, path has {rounded(modeled, digits)}{kind}"
}

// Any more would be the noise of double precision.
const most_digits = 14

// Returns the fewest digits at which the numbers still miss. None may do, for one that's exactly at
// its edge.
fn digits_to_show(miss: Measurement, modeled: F64) -> Int {
  for digits in usual_digits..=most_digits {
    gap = (as_printed(miss.value, digits) - as_printed(modeled, digits)).abs()
    if gap > as_printed(miss.uncertainty, digits) { return digits }
  }

  usual_digits
}

fn as_printed(concentration: F64, digits: Int) -> Printed {
  Printed.read(rounded(concentration, digits)) else panic("a concentration is at most about 1e6")
}

fn element_table(rules: Rules, samples: [Sample], history: History, diagnosis: Diagnosis) -> Text {
  var rows: List<List<Text>> = [["fails to explain", "", "samples above", "samples below"]]
  for index, element in rules.elements {
    (high, low) = diagnosis.miss_counts(index, history)
    kind = if element.is_required { "required" } else { "optional" }
    if high + low > 0 { rows.push([element.name, kind, "{high}", "{low}"]) }
  }

  if rows.size > 1 { return table_text([:left, :left, :right, :right], rows) }
  which = if unmeasured(samples, rules.elements).is_empty() { "" } else { "measured " }
  indented_line("Every {which}element is explained.")
}
