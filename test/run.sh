#!/bin/sh
# Tests the output and exit codes of the built program, $PROGRAM. It runs in an empty folder.
set -eu

# Runs a command, saves what it prints in the files out and err, and checks its exit code.
expect_exit() {
  expected_code=$1
  shift
  code=0
  "$@" > out 2> err || code=$?
  if [ "$code" != "$expected_code" ]; then
    echo "$*: expected exit code $expected_code, but got $code: $(cat err)"
    exit 1
  fi
}

expect_text() {
  grep -qF -- "$2" "$1" || { echo "expected '$2' in $1, but got: $(cat "$1")"; exit 1; }
}

examples=$(dirname "$0")/../examples
rules=$examples/arc.rules
lavas=$examples/lavas.csv

# The README's first run prints just what it shows.
expect_exit 0 "$PROGRAM" "$examples/small.rules" "$examples/small.csv" --top 1
sed '1,/^The program prints this report:/d; /^[^ ]/,$d; s/^    //' "$examples/../README.md" > shown
{ echo; cat out; echo; } | diff shown -

# The lavas came from a separate double-precision model, at 2 wt% water and 8% wall rock. Noise was
# added to every element, and extra barium to the last two samples.
expect_exit 0 "$PROGRAM" "$rules" "$lavas"
expect_text out 'Cooled 1,000 candidates'
expect_text out 'Path 1: 2 wt% water, 8% wall rock, fit'
expect_text out 'Ba 343 ± 34.3, path has 262.2 (optional)'

# A double-precision model gives totals of 91.76 and 97.43, and 99 to 100 for the rest.
expect_exit 0 "$PROGRAM" "$rules" "$lavas" --top 1
[ "$(grep -c 'adds up to' out)" = 2 ] || { echo "expected two warnings: $(cat out)"; exit 1; }
expect_text out '  olivine adds up to 91.8 wt%, so its makeup is not what the rules give.'
expect_text out '  clinopyroxene adds up to 97.4 wt%, so its makeup is not what the rules give.'

# The README's example of labels.
expect_exit 0 "$PROGRAM" "$rules" "$lavas" --top 1 --csv --labels
expect_text out '154.068,21.9003,365.139,181.76,2.02357,AV-1,placed'
expect_text err 'magmas: path 1: olivine adds up to 91.8 wt%'

# Warnings that can't be written change nothing else.
mv out labeled
expect_exit 0 sh -c '"$@" 2> /dev/full' sh "$PROGRAM" "$rules" "$lavas" --top 1 --csv --labels
cmp out labeled

# Showing every path checks each score against its verdict, and the count has to agree with those.
expect_exit 0 "$PROGRAM" "$rules" "$lavas" --top 1000
expect_text out "$(grep -c '^Path .*, fit$' out) candidates fit every sample"

cat "$lavas" > altered.csv
echo 'altered,53.66,1.13,18.06,8.11,4.72,10.47,2.92,2.4,43,27,406,228' >> altered.csv
expect_exit 0 "$PROGRAM" "$rules" altered.csv
expect_text out 'No candidate fits every sample.'
expect_text out 'Path 1: 2 wt% water, 8% wall rock, no fit'
expect_text out 'altered  unexplained  1110    78.5  K2O 2.4 ± 0.288, path has 0.9579'

sed 's/^water .*/water 0 to 3.99 by 0.01/; s/^wall .*/wall 0 to 24.99 by 0.01/' "$rules" > million
expect_exit 0 "$PROGRAM" million "$lavas"
expect_text out 'Cooled 1,000,000 candidates'
expect_text out '5,008 candidates fit every sample, with 1.87 to 2.08 wt% water'

# The checksum is of the report that cooling all two million candidates gave.
expect_exit 0 "$PROGRAM" "$examples/sweep.rules" "$examples/sweep.csv"
expect_text out '1       2.13         8.31   36/40   0.522  no fit'
cksum < out > checksum
expect_text checksum '3595459912 10562'

# One core gives the same report, where there's a way to ask for one.
if command -v taskset > /dev/null; then
  core=$(taskset -cp $$ | sed 's/.*: //; s/[-,].*//')
  expect_exit 0 taskset -c "$core" "$PROGRAM" "$examples/sweep.rules" "$examples/sweep.csv"
  cksum < out > checksum
  expect_text checksum '3595459912 10562'
fi

# No path places these, so they're ranked by how far they miss. The checksum is found the same way.
awk -F, -v OFS=, 'NR > 1 { $9 *= 5; $12 *= 2 } 1' "$examples/sweep.csv" > far.csv
expect_exit 0 "$PROGRAM" "$examples/sweep.rules" far.csv
expect_text out ' 0/40 '
cksum < out > checksum
expect_text checksum '2337938221 66823'

# These lavas came from a separate double-precision model too, at 2 wt% water and r 0.3. Wall rock
# that's only mixed in at the start can't explain them.
expect_exit 0 "$PROGRAM" "$examples/afc.rules" "$examples/afc.csv"
expect_text out 'fit every sample, with 1.9 to 2.1 wt% water, 0% wall rock and r 0.25 to 0.35.'
expect_text out 'Path 1: 2 wt% water, 0% wall rock, r 0.3, fit'
expect_text out 'AF-5    placed   1075    70.2           12.8'
expect_exit 0 "$PROGRAM" "$examples/sweep.rules" "$examples/afc.csv"
expect_text out 'No candidate fits every sample.'

# Two million candidates with r. The checksum is of the report that cooling them all gave.
sed 's/^water .*/water 0 to 3.98 by 0.02/; s/^wall .*/wall 0 to 19.8 by 0.2/
  s/^assimilate .*/assimilate 0 to 0.99 by 0.01/' "$examples/afc.rules" > fine
expect_exit 0 "$PROGRAM" fine "$examples/afc.csv"
expect_text out 'Cooled 2,000,000 candidates'
cksum < out > checksum
expect_text checksum '3560663277 4621'

# Both large grids again, with a sulfide that runs short. The checksums are found the same way.
cat > sulfide << END
element S ppm 1000 100 10 optional
element Cu ppm 100 20 5% optional
mineral sulfide
  below 1150
  rate 0.1
  contains S 350000
  partition Cu 1000 Ni 30 FeO 6
END
cat "$examples/sweep.rules" sulfide > starved
expect_exit 0 "$PROGRAM" starved "$examples/sweep.csv"
cksum < out > checksum
expect_text checksum '3354866860 10725'

cat fine sulfide > starved
expect_exit 0 "$PROGRAM" starved "$examples/afc.csv"
cksum < out > checksum
expect_text checksum '4006359899 4803'

# The longest path that the rules allow.
sed 's/^cool .*/cool 3000 to 0 by 0.1/' "$rules" > longest
expect_exit 0 "$PROGRAM" longest "$lavas"
expect_text out 'in 30,000 steps'
expect_text out 'Path 1: 2 wt% water, 8% wall rock, fit'

sed 's/^cool .*/cool 3000 to 0 by 0.1/' "$examples/afc.rules" > longest
expect_exit 0 "$PROGRAM" longest "$examples/afc.csv" --top 20
expect_text out 'Path 1: 2 wt% water, 0% wall rock, r 0.3, fit'

# Labels on those paths leave their numbers alone. A step that has several samples is repeated.
expect_exit 0 "$PROGRAM" longest "$examples/afc.csv" --csv
mv out unlabeled
expect_exit 0 "$PROGRAM" longest "$examples/afc.csv" --csv --labels
[ "$(grep -c ',placed$' out)" = 18 ] || { echo "expected six labels on each path"; exit 1; }
sed 's/,[^,]*,[^,]*$//' out | uniq | cmp - unlabeled

# The largest grid that they allow, with no cooling so that it's quick.
printf 'water 0 to 99 by 0.01\nwall 0 to 100 by 0.01\ncool 900\n' > widest
echo 'element K wt% 0 100 0.004' >> widest
printf 'id,K\na,50\n' > half.csv
expect_exit 0 "$PROGRAM" widest half.csv
expect_text out 'Cooled 99,019,901 candidates'
expect_text out '9,901 candidates fit every sample, with 0 to 99 wt% water and 50% wall rock.'

echo 'assimilate 0 to 0.99 by 0.01' >> widest
expect_exit 0 "$PROGRAM" widest half.csv
expect_text out 'Cooled 9,901,990,100 candidates'
expect_text out '990,100 candidates fit every sample, with 0 to 99 wt% water, 50% wall rock and r 0'

expect_exit 1 "$PROGRAM" "$lavas" "$rules"
expect_text err 'lavas.csv:1: no rule begins with'

expect_exit 2 "$PROGRAM" "$rules" missing
expect_text err 'no such file or folder'

expect_exit 3 sh -c '"$@" > /dev/full' sh "$PROGRAM" "$rules" "$lavas"
expect_text err 'the output is incomplete'

expect_exit 0 "$PROGRAM" --help
expect_text out usage
