#!/bin/sh
# Tests the caller, whose path is the first argument, on the scenarios and on bad files. The
# second is the path of the program that's built from test_output.c.
. hosts/c/test_helpers.sh

# Checks a condition on a scenario's table, in which `line` is each year's grounding line in km and
# `sea` is the rise so far in mm. `nearest` and `furthest` bound the line over the whole run. It
# also checks every year's ledger.
expect() {
  awk -F, '
    NR > 2 && $4 != ice + $5 + $6 + $7 { unbalanced = 1 }
    NR > 1 { ice = $4; line[$1] = $2 / 1000; sea[$1] = $13 }
    NR == 2 || NR > 2 && line[$1] < nearest { nearest = line[$1] }
    NR == 2 || NR > 2 && line[$1] > furthest { furthest = line[$1] }
    END { exit unbalanced || NR != 1501 || !('"$2"') }
  ' "$work/$1.csv" || { echo "$1: expected a balanced ledger and $2" >&2; exit 1; }
}

# A bed that cuts off the shelf gets a warning, and still gets its table and its plot.
cp hosts/c/test_short_bed.txt "$work/short_bed.txt"
plot short_bed
expect_warning short_bed 'the spin-up'
expect short_bed 'line[100] == 174.306 && line[1500] == 89.921 && (sea[1500] - 11.4)^2 < 0.01'
grep -q '</svg>' "$work/short_bed.svg"

# test_study.sh runs the scenarios whole, and checks that their studies change none of these columns.
for name in basin slope; do without_study scenarios/$name.txt > "$work/$name.txt"; done
run basin
run slope

# The scenarios differ only in their points, and their shelves end by themselves.
[ "$(grep -Ev '^(#|point)' scenarios/basin.txt)" = "$(grep -Ev '^(#|point)' scenarios/slope.txt)" ]
for name in basin slope; do
  cmp /dev/null "$work/$name.log"
  expect_same_on_longer_bed $name
done

# With the warm period made cool, neither grounding line moves far.
for name in basin slope; do
  sed 's/ 30$/ 1.2/' "$work/$name.txt" > "$work/cool_$name.txt"
  run cool_$name
  expect cool_$name 'furthest - nearest < 5'
done

# Both glaciers are steady until the ocean warms in year 101. It cools again after year 200.
for name in basin slope; do
  expect $name '(line[100] - line[1])^2 < 0.01 && sea[100]^2 < 0.0001'
  expect $name 'line[200] < line[100] - 20 && sea[200] > 1'
done
expect basin 'line[1500] < line[200] - 40 && sea[1500] > sea[200] + 7'
expect slope 'line[1500] > line[200] + 5 && sea[1500] < sea[500]'

# These are the numbers in README.md, to within their last digit.
expect basin '(line[100] - 169)^2 < 1 && (line[200] - 125)^2 < 1 && (line[1500] - 79)^2 < 1'
expect slope '(line[100] - 169)^2 < 1 && (line[200] - 145)^2 < 1 && (line[1500] - 152)^2 < 1'
expect basin '(sea[1500] - 11.3)^2 < 0.01'
expect slope '(sea[1500] - 2.9)^2 < 0.01'

# Unless the caller warns, the place where the bed ends makes no difference. If it does, it names
# the first time that ice left that way, which shows in a table once the spin-up is made a period.
for seed in $(seq 200); do
  draw_scenario $seed > "$work/drawn.txt"
  run drawn
  sed 's/^spin_up/period/' "$work/drawn.txt" > "$work/whole.txt"
  run whole
  unreported=$(($(wc -l < "$work/whole.csv") - $(wc -l < "$work/drawn.csv")))
  when=$(awk -F, -v unreported=$unreported '
    NR > 1 && $14 != 0 { print ($1 <= unreported ? "the spin-up" : "year " $1 - unreported); exit }
  ' "$work/whole.csv")
  if [ -n "$when" ]; then
    expect_warning drawn "$when"
  else
    cmp /dev/null "$work/drawn.log"
    expect_same_on_longer_bed drawn
  fi
  echo "${when:-never}" >> "$work/times"
done
for when in never 'the spin-up' year; do
  [ "$(grep -c "$when" "$work/times")" -ge 20 ] || { echo "too few runs of: $when" >&2; exit 1; }
done

# Each line of a scenario reaches the library, and each of its answers is put in the right place.
cp hosts/c/test_output.txt "$work/output.txt"
plot output
"$test_output" "$work/output.csv" "$work/output.svg"

scenario bare "$bare"
run bare

# With no ice, the grounding line and the front are left blank.
grep -qx '1,,,0,0,0,0,0,0,0,0,0,0,0' "$work/bare.csv"

# A shelf that nothing holds breaks off before it can climb a beach, melt or gather snow.
for period in '1000 0 0' '1 0 30' '1 0.5 0'; do
  printf '%s\n' 'cell_length 1000' 'width 20000' 'point 0 10 0' 'point 500 10 0' \
    'point 1500 -600 300' 'point 2500 -600 300' 'point 3500 -600 0' 'point 9000 -600 0' \
    "period $period" > "$work/beach.txt"
  run beach
  case $period in
    *0.5*) expected='1,1000,1000,500000,500000,0,-600000000,500000,' ;;
    *) expected='1,,,0,0,0,-600000000,0,0,0,0,0,0,0$' ;;
  esac
  grep -q "^$expected" "$work/beach.csv" ||
    { echo "beach: expected $expected, but got $(sed -n 2p "$work/beach.csv")" >&2; exit 1; }
done

if [ -w /dev/full ]; then
  fails 1 "couldn't write the table" "$glacier" "$work/bare.txt" > /dev/full
fi

# The years before one that's refused have their warning too.
printf 'cell_length 1000\nwidth 1000\npoint 0 0 99\npoint 1000 0 99\nperiod 1 0 0\nperiod 1 1e5 0\n' \
  > "$work/buried.txt"
fails 1 "by the bed's end in year 1," "$glacier" "$work/buried.txt" > /dev/null
grep -q 'the ice in cell 0 would be over 100 km thick' "$work/error"

# A negative snowfall takes ice, and raises the sea under snow.
scenario thaw "$on_land" 'period 2 0.5 1' 'period 3 -1 1'
run thaw
expect_warning thaw 'year 1'
awk -F, '$5 == "-4000000" && $9 == "0.000202372" { years = years $1 } END { exit years != 345 }' \
  "$work/thaw.csv" || { echo "thaw: expected years 3 to 5 to lose a meter each" >&2; exit 1; }

# A spin-up can melt all of the ice, and the first year then starts from bare land.
scenario thaw "$on_land" 'period 2 0.5 1' 'spin_up 2 -40 0'
run thaw
grep -q '^1,,4000,2000000,2000000,' "$work/thaw.csv"
