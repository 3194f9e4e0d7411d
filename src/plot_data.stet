// The best paths, step by step, for plotting in a spreadsheet.
import csv
import ./diagnosis { Diagnosis, Finding }
import ./history { History }
import ./number_text { rounded }
import ./rules { Candidate, Rules, water_name }
import ./samples { Sample }
import ./trial { Trial }

// Any more would be the noise of single precision.
const digits = 6

// The columns before the liquid's. A column's heading is its name.
table Column  | needs_assimilate: Bool {
  path        | false
  water       | false
  wall        | false
  r           | true
  celsius     | false
  melt        | false
  assimilated | true
}

fn Column.shown(rules: Rules) -> List<Column> {
  Column.all.filter(column => rules.has_assimilate_line or not column.needs_assimilate)
}

pub fn csv_text(rules: Rules, samples: [Sample], best: [Trial], has_labels: Bool) -> Text {
  columns = Column.shown(rules)
  var out = csv.Writer.for_people(',', line_ending: :lf)
  write_row(edit out, headings(rules, columns), if has_labels { ["sample", "outcome"] } else { [] })
  for index, trial in best {
    candidate = rules.candidate(trial.number)
    path = RankedPath { rank: index + 1, candidate, history: History(rules, candidate) }
    if has_labels {
      diagnosis = Diagnosis(trial, samples, path.history)
      for step in 0..rules.temperatures.size {
        numbers = path.numbers_at(step, rules, columns)
        for label in labels_at(step, samples, diagnosis) {
          write_row(edit out, numbers, [label.name, label.outcome])
        }
      }
    } else {
      for step in 0..rules.temperatures.size {
        write_row(edit out, path.numbers_at(step, rules, columns), [])
      }
    }
  }

  out.take_text()
}

fn headings(rules: Rules, columns: [Column]) -> List<Text> {
  var names: List<Text> = columns.map(column => column.name)
  for element in rules.elements { names.push(element.name) }
  names.push(water_name)
  names
}

data RankedPath { rank: Int, candidate: Candidate, history: History }

fn RankedPath.numbers_at(self, step: Size, rules: Rules, columns: [Column]) -> List<Text> {
  place: List<Text> = columns.map(column => match column {
    :path => "{@rank}"
    :water => "{@candidate.water}"
    :wall => "{@candidate.wall}"
    :r => "{@candidate.r}"
    :celsius => "{rules.temperatures[step]}"
    :melt => (@history.melts[step] * 100.0).to_fixed(3)
    :assimilated => (@history.assimilated[step] * 100.0).to_fixed(3)
  })

  place + @history.liquids[step].map(concentration => rounded(F64(concentration), digits))
}

// This goes cell by cell. Given a whole row with a name such as #3, the writer would put the
// numbers in quotes too.
fn write_row(edit out: csv.Writer, cells: [Text], label_cells: [Str]) {
  for cell in cells { out.write_cell(cell) }
  for cell in label_cells { out.write_cell(cell) }
  out.end_row()
}

data Label { name: Text = "", outcome: Text = "" }

spec fn times_labeled(labels: [Label], name: Str, outcome: Str) -> Int {
  labels.count(label => label.name == name and label.outcome == outcome)
}

spec fn times_found(findings: [Finding], samples: [Sample], name: Str, step: Size) -> Int {
  findings.count(found => {
    found.step == step and found.sample < samples.size and samples[found.sample].name == name
  })
}

// Returns a label for each sample that the report shows at this step, in the report's order, or
// else a blank one. Each label gets a row of its own.
fn labels_at(step: Size, samples: [Sample], diagnosis: Diagnosis) -> List<Label> {
  // Each name has each outcome exactly as often as the diagnosis has it so at this step.
  claim every name: Text {
    times_labeled(result, name, "placed") == times_found(diagnosis.placed, samples, name, step)
      and times_labeled(result, name, "unexplained")
        == times_found(diagnosis.unexplained, samples, name, step)
  }

  // No step loses its row, and any other label is blank and alone.
  claim result.size >= 1
  claim result == [Label { name: "", outcome: "" }]
    or every label in result { label.outcome == "placed" or label.outcome == "unexplained" }

  labels = labels_for(step, samples, "placed", diagnosis.placed)
    + labels_for(step, samples, "unexplained", diagnosis.unexplained)
  if labels.is_empty() { [Label {}] } else { labels }
}

fn labels_for(step: Size, samples: [Sample], outcome: Str, findings: [Finding]) -> List<Label> {
  claim every label in result { label.outcome == outcome }
  claim every name: Text {
    times_labeled(result, name, outcome) == times_found(findings, samples, name, step)
  }

  var labels = List<Label>()
  for finding in findings {
    if finding.step == step {
      labels.push(Label { name: samples[finding.sample].name, outcome })
    }
  }

  labels
}
