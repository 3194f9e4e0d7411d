// What `--labels` adds to the CSV.
import server/scenarios { CommandResult }
import /src/main { run_all, run_on }
import ./inputs { halving, nickel_rules }

with scenarios

test "each sample is labeled at its step, whatever its row in the file" {
  analyses = "id,SiO2,MgO,Ni,Ba\nC,52.2,5.4,33,120\nA,50.4,8.9,140,105\nB,51.3,6.9,66,113\n"
  expected = """
    path,water,wall,celsius,melt,SiO2,MgO,Ni,Ba,H2O,sample,outcome
    1,0.00,0.00,1220.0,100.000,50,10,200,100,0,,
    1,0.00,0.00,1210.0,100.000,50,10,200,100,0,,
    1,0.00,0.00,1200.0,96.071,50.4089,8.86707,139.435,104.089,0,A,placed
    1,0.00,0.00,1190.0,92.297,50.8346,7.86249,97.21,108.346,0,,
    1,0.00,0.00,1180.0,88.671,51.2777,6.97173,67.7722,112.777,0,B,placed
    1,0.00,0.00,1170.0,85.187,51.7389,6.18188,47.2489,117.389,0,,
    1,0.00,0.00,1160.0,81.840,52.2189,5.48152,32.9407,122.189,0,C,placed

    """
  expect run_on(nickel_rules(), analyses, "--csv --labels") == CommandResult { stdout: expected }
}

test "an unexplained sample is labeled too, and an optional miss is still placed" {
  analyses = "id,SiO2,MgO,Ni,Ba\nA,50.4,8.9,140,300\nX,50.9,7.8,20,110\n"
  expected = """
    path,water,wall,celsius,melt,SiO2,MgO,Ni,Ba,H2O,sample,outcome
    1,0.00,0.00,1220.0,100.000,50,10,200,100,0,,
    1,0.00,0.00,1210.0,100.000,50,10,200,100,0,,
    1,0.00,0.00,1200.0,96.071,50.4089,8.86707,139.435,104.089,0,A,placed
    1,0.00,0.00,1190.0,92.297,50.8346,7.86249,97.21,108.346,0,X,unexplained
    1,0.00,0.00,1180.0,88.671,51.2777,6.97173,67.7722,112.777,0,,
    1,0.00,0.00,1170.0,85.187,51.7389,6.18188,47.2489,117.389,0,,
    1,0.00,0.00,1160.0,81.840,52.2189,5.48152,32.9407,122.189,0,,

    """
  expect run_on(nickel_rules(), analyses, "--labels --csv") == CommandResult { stdout: expected }
}

test "samples that share a step each get its row, in the report's order" {
  analyses = "id,MgO,Rb\nodd,4,90\nsecond,4.05,20.5\nfirst,4,20\n"
  expect run_on(halving, analyses, "--csv --labels --top 1").stdout.lines() == [
    "path,water,wall,celsius,melt,MgO,Rb,Ba,H2O,sample,outcome",
    "1,0.00,0.00,1200.0,100.000,8,10,100,0,,",
    "1,0.00,0.00,1199.0,50.000,4,20,200,0,second,placed",
    "1,0.00,0.00,1199.0,50.000,4,20,200,0,first,placed",
    "1,0.00,0.00,1199.0,50.000,4,20,200,0,odd,unexplained",
    "1,0.00,0.00,1198.0,25.000,2,40,400,0,,",
  ]
}

test "each path has its own labels" {
  rules = nickel_rules("water 0 to 1.5 by 1.5\nwall 0")
  analyses = "id,SiO2,MgO,Ni,Ba\nA,50.4,8.9,140,105\nC,52.2,5.4,33,120\n"
  expected = """
    path,water,wall,celsius,melt,SiO2,MgO,Ni,Ba,H2O,sample,outcome
    1,0.00,0.00,1220.0,100.000,50,10,200,100,0,,
    1,0.00,0.00,1210.0,100.000,50,10,200,100,0,,
    1,0.00,0.00,1200.0,96.071,50.4089,8.86707,139.435,104.089,0,A,placed
    1,0.00,0.00,1190.0,92.297,50.8346,7.86249,97.21,108.346,0,,
    1,0.00,0.00,1180.0,88.671,51.2777,6.97173,67.7722,112.777,0,,
    1,0.00,0.00,1170.0,85.187,51.7389,6.18188,47.2489,117.389,0,,
    1,0.00,0.00,1160.0,81.840,52.2189,5.48152,32.9407,122.189,0,C,placed
    2,1.50,0.00,1220.0,100.000,50,10,200,100,1.5,,
    2,1.50,0.00,1210.0,100.000,50,10,200,100,1.5,,
    2,1.50,0.00,1200.0,100.000,50,10,200,100,1.5,,
    2,1.50,0.00,1190.0,100.000,50,10,200,100,1.5,,
    2,1.50,0.00,1180.0,96.071,50.4154,8.8726,139.521,104.154,1.56134,A,placed
    2,1.50,0.00,1170.0,92.297,50.8484,7.8725,97.3337,108.484,1.62519,,
    2,1.50,0.00,1160.0,88.671,51.2997,6.98532,67.9043,112.997,1.69165,C,unexplained

    """
  expect run_on(rules, analyses, "--csv --labels --top 2") == CommandResult { stdout: expected }
}

test "labels follow r and what was assimilated" {
  rules = nickel_rules("water 0\nwall 0\nassimilate 0 to 0.5 by 0.5")
  analyses = "id,SiO2,MgO,Ni,Ba\nA,50.8,8.7,137,114\nB,53.2,5.8,44,159\n"
  expected = """
    path,water,wall,r,celsius,melt,assimilated,SiO2,MgO,Ni,Ba,H2O,sample,outcome
    1,0.00,0.00,0.50,1220.0,100.000,0.000,50,10,200,100,0,,
    1,0.00,0.00,0.50,1210.0,100.000,0.000,50,10,200,100,0,,
    1,0.00,0.00,0.50,1200.0,98.036,1.964,50.8015,8.70943,136.841,114.026,0,A,placed
    1,0.00,0.00,0.50,1190.0,96.110,3.890,51.6191,7.58801,93.6906,128.333,0,,
    1,0.00,0.00,0.50,1180.0,94.222,5.778,52.453,6.61356,64.2101,142.927,0,,
    1,0.00,0.00,0.50,1170.0,92.371,7.629,53.3036,5.76682,44.0689,157.814,0,B,placed
    1,0.00,0.00,0.50,1160.0,90.556,9.444,54.1713,5.03106,30.3084,172.998,0,,

    """
  expect run_on(rules, analyses, "--csv --labels --top 1") == CommandResult { stdout: expected }
}

test "without --labels, the CSV names no sample" {
  analyses = "id,SiO2,MgO,Ni,Ba\nA,50.4,8.9,140,105\n"
  expected = """
    path,water,wall,celsius,melt,SiO2,MgO,Ni,Ba,H2O
    1,0.00,0.00,1220.0,100.000,50,10,200,100,0
    1,0.00,0.00,1210.0,100.000,50,10,200,100,0
    1,0.00,0.00,1200.0,96.071,50.4089,8.86707,139.435,104.089,0
    1,0.00,0.00,1190.0,92.297,50.8346,7.86249,97.21,108.346,0
    1,0.00,0.00,1180.0,88.671,51.2777,6.97173,67.7722,112.777,0
    1,0.00,0.00,1170.0,85.187,51.7389,6.18188,47.2489,117.389,0
    1,0.00,0.00,1160.0,81.840,52.2189,5.48152,32.9407,122.189,0

    """
  expect run_on(nickel_rules(), analyses, "--csv") == CommandResult { stdout: expected }
}

test "a label's name stays in one cell" {
  analyses =
    "id,SiO2,MgO,Ni,Ba\n\"Flow 1, base\",50,10,200,100\n\"the \"\"grey\"\" flow\",51.3,6.9,66,\n"
  expected = """
    path,water,wall,celsius,melt,SiO2,MgO,Ni,Ba,H2O,sample,outcome
    1,0.00,0.00,1220.0,100.000,50,10,200,100,0,"Flow 1, base",placed
    1,0.00,0.00,1210.0,100.000,50,10,200,100,0,,
    1,0.00,0.00,1200.0,96.071,50.4089,8.86707,139.435,104.089,0,,
    1,0.00,0.00,1190.0,92.297,50.8346,7.86249,97.21,108.346,0,,
    1,0.00,0.00,1180.0,88.671,51.2777,6.97173,67.7722,112.777,0,"the ""grey"" flow",placed
    1,0.00,0.00,1170.0,85.187,51.7389,6.18188,47.2489,117.389,0,,
    1,0.00,0.00,1160.0,81.840,52.2189,5.48152,32.9407,122.189,0,,

    """
  expect run_on(nickel_rules(), analyses, "--csv --labels") == CommandResult { stdout: expected }
}

test "a name is written as it is in the header, and leaves the numbers alone" {
  (name, written) = each(("=A1", `"'=A1"`), ("a;b", `"a;b"`), ("(x)", `"(x)"`), ("-5", `"-5"`))
  rules = "water 0\nwall 0\ncool 900\nelement {name} wt% 50 0 1"
  expect run_on(rules, "id,{name}\n{name},50\n", "--csv --labels").stdout.lines() == [
    "path,water,wall,celsius,melt,{written},\"H2O\",\"sample\",\"outcome\"",
    "1,0.00,0.00,900.0,100.000,50,0,{written},\"placed\"",
  ]
}

test "an unusual name is quoted with its outcome, and a formula can't run" {
  rules = """
    water 0
    wall 0
    cool 900
    element SiO2 wt% 50 0 0.5
    """
  stdout = """
    path,water,wall,celsius,melt,SiO2,H2O,sample,outcome
    1,0.00,0.00,900.0,100.000,50,0,"'=A1","placed"
    1,0.00,0.00,900.0,100.000,50,0,"#3","unexplained"

    """
  expect run_on(rules, "id,SiO2\n#3,55\n=A1,50\n", "--csv --labels") == CommandResult { stdout }
}

test "--labels needs --csv, and --help lists it" {
  expect run_on(nickel_rules(), "id,SiO2,MgO,Ni,Ba\nA,50.4,8.9,140,105\n", "--labels")
    == CommandResult { exit_code: 2, stderr: "magmas: --labels needs --csv (see --help)\n" }
  expect run_all("", "", ["--help"])[0].stdout.contains("\n  --labels ")
}
