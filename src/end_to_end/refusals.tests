// Mistakes in the files, and the messages that they get.
import server/scenarios { CommandResult }
import /src/main { run_on }
import ./inputs { rubidium_rules, short_path, with_traces }

with scenarios

test "a mistake in 'assimilate' or 'wall-solidus' gives its line" {
  (lines, message) = each(
    (
      "assimilate 0 to 1 by 0.5\ncool 1200",
      "3: expected a multiple of 0.01 from 0 to 0.99, not '1'",
    ),
    ("cool 1200\nwall-solidus 900", "4: 'wall-solidus' needs an 'assimilate' line"),
  )

  rules = rubidium_rules("water 0\nwall 0\n{lines}")
  expect run_on(rules, "id,SiO2,MgO,Rb\nA,50,12,10\n")
    == CommandResult { exit_code: 1, stderr: "magmas: a.rules:{message}\n" }
}

test "a mineral of over 102 wt% is refused at its line" {
  rules = """
    water 0
    wall 0
    cool 900
    element SiO2 wt% 50 0 0.5
    element MgO wt% 8 0 0.3
    mineral olivine
      below 1300
      rate 1
      contains SiO2 43 MgO 59.1
    """
  stderr = "magmas: a.rules:6: the olivine adds up to 102.10 wt%\n"
  expect run_on(rules, "id,SiO2,MgO\nA,50,8\n") == CommandResult { exit_code: 1, stderr }
}

test "a rule after a comment and a lone CR isn't dropped in silence" {
  rules = short_path.replace("  needs", "  # note\r  needs")
  stderr = "magmas: a.rules:9: a CR isn't followed by an LF\n"
  expect run_on(rules, "id,SiO2,MgO\nA,50,10\n") == CommandResult { exit_code: 1, stderr }
}

test "a misspelled column is refused, with or without --csv" {
  (column, cell, right) =
    each(("MgO_Err", "0.1", "MgO_err"), ("mgo err", "0.1", "MgO_err"), ("BA", "900", "Ba"))
  options = each("", "--csv")
  stderr = "magmas: a.csv:1: column '{column}' isn't used, and should be spelled '{right}'\n"
  expect run_on(with_traces, "id,SiO2,MgO,{column}\nA,51,10.4,{cell}\n", options)
    == CommandResult { exit_code: 1, stderr }
}

test "ditto marks are refused, at the row where the first one is" {
  (analyses, options, line) = each(
    ("id,SiO2,MgO,site\nA,50,10,Avacha\nB,50.4,8.6,\"\nC,58,2,\"\nD,50.8,7,Koryak\n", "", 3),
    (
      "id,site,SiO2,MgO\nA,Avacha,50,10\nB,\"Avacha, top\",50.4,8.6\nC,\",58,2\nD,\",50.8,7\n",
      "--csv --labels",
      4,
    ),
  )

  stderr = "magmas: a.csv:{line}: a cell holds a line break, and a stray quote (\") may be why\n"
  expect run_on(short_path, analyses, options) == CommandResult { exit_code: 1, stderr }
}
