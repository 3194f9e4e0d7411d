// The best paths, step by step, for plotting in a spreadsheet.
import csv
import ./diagnosis { Diagnosis, Finding }
import ./history { History }
import ./report { rounded }
import ./rules { Rules, water_name }
import ./samples { Sample }
import ./trial { Trial }

// Any more would be the noise of single precision.
const digits = 6

pub fn csv_text(rules: Rules, samples: [Sample], best: [Trial], has_labels: Bool) -> Text {
  var out = csv.Writer.for_people(',', line_ending: :lf)
  headings: List<Text> = if rules.has_assimilate_line {
    ["path", "water", "wall", "r", "celsius", "melt", "assimilated"]
  } else {
    ["path", "water", "wall", "celsius", "melt"]
  }

  for heading in headings { out.write_cell(heading) }
  for element in rules.elements { out.write_cell(element.name) }
  out.write_cell(water_name)
  if has_labels {
    for heading in ["sample", "outcome"] { out.write_cell(heading) }
  }

  out.end_row()

  for index, trial in best {
    candidate = rules.candidate(trial.number)
    history = History(rules, candidate)
    diagnosis: Diagnosis? = if has_labels { Diagnosis(trial, samples, history) } else { none }
    for step, liquid in history.liquids {
      var place: List<Text> = [
        "{index + 1}",
        "{candidate.water}",
        "{candidate.wall}",
        "{rules.temperatures[step]}",
        (history.melts[step] * 100.0).to_fixed(3),
      ]

      if rules.has_assimilate_line {
        place.insert(3, "{candidate.r}")
        place.push((history.assimilated[step] * 100.0).to_fixed(3))
      }

      numbers = place + liquid.map(concentration => rounded(F64(concentration), digits))
      if diagnosis is some(found) {
        for label in labels_at(step, samples, found) { write_labeled(edit out, numbers, label) }
      } else {
        out.write_row(numbers)
      }
    }
  }

  out.take_text()
}

data Label { name: Text = "", outcome: Text = "" }

spec fn times_labeled(labels: [Label], name: Str, outcome: Str) -> Int {
  labels.count(label => label.name == name and label.outcome == outcome)
}

spec fn times_found(findings: [Finding], samples: [Sample], name: Str, step: Size) -> Int {
  findings.count(found => {
    found.step == step and found.sample < samples.size and samples[found.sample].name == name
  })
}

// Returns a label for each sample that the report shows at this step, in the report's order, or
// else a blank one. Each label gets a row of its own.
fn labels_at(step: Size, samples: [Sample], diagnosis: Diagnosis) -> List<Label> {
  // Each name has each outcome exactly as often as the diagnosis has it so at this step.
  claim every name: Text {
    times_labeled(result, name, "placed") == times_found(diagnosis.placed, samples, name, step)
      and times_labeled(result, name, "unexplained")
        == times_found(diagnosis.unexplained, samples, name, step)
  }

  // No step loses its row, and any other label is blank and alone.
  claim result.size >= 1
  claim result == [Label { name: "", outcome: "" }]
    or every label in result { label.outcome == "placed" or label.outcome == "unexplained" }

  labels = labels_for(step, samples, "placed", diagnosis.placed)
    + labels_for(step, samples, "unexplained", diagnosis.unexplained)
  if labels.is_empty() { [Label {}] } else { labels }
}

fn labels_for(step: Size, samples: [Sample], outcome: Str, findings: [Finding]) -> List<Label> {
  claim every label in result { label.outcome == outcome }
  claim every name: Text {
    times_labeled(result, name, outcome) == times_found(findings, samples, name, step)
  }

  var labels = List<Label>()
  for finding in findings {
    if finding.step == step {
      labels.push(Label { name: samples[finding.sample].name, outcome })
    }
  }

  labels
}

// This goes cell by cell, as the header does. Given a whole row with a name such as #3, the writer
// would put the numbers in quotes too.
fn write_labeled(edit out: csv.Writer, numbers: [Text], label: Label) {
  for number in numbers { out.write_cell(number) }
  out.write_cell(label.name)
  out.write_cell(label.outcome)
  out.end_row()
}
