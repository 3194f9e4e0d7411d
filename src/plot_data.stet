// The best paths, step by step, for plotting in a spreadsheet.
import csv
import ./history { History }
import ./report { rounded }
import ./rules { Rules, water_name }
import ./trial { Trial }

// Any more would be the noise of single precision.
const digits = 6

pub fn csv_text(rules: Rules, best: [Trial]) -> Text {
  var out = csv.Writer.for_people(',', line_ending: :lf)
  headings: List<Text> = if rules.has_assimilate_line {
    ["path", "water", "wall", "r", "celsius", "melt", "assimilated"]
  } else {
    ["path", "water", "wall", "celsius", "melt"]
  }

  for heading in headings { out.write_cell(heading) }
  for element in rules.elements { out.write_cell(element.name) }
  out.write_cell(water_name)
  out.end_row()

  for index, trial in best {
    candidate = rules.candidate(trial.number)
    history = History(rules, candidate)
    for step, liquid in history.liquids {
      var place: List<Text> = [
        "{index + 1}",
        "{candidate.water}",
        "{candidate.wall}",
        "{rules.temperatures[step]}",
        (history.melts[step] * 100.0).to_fixed(3),
      ]

      if rules.has_assimilate_line {
        place.insert(3, "{candidate.r}")
        place.push((history.assimilated[step] * 100.0).to_fixed(3))
      }

      out.write_row(place + liquid.map(concentration => rounded(F64(concentration), digits)))
    }
  }

  out.take_text()
}
