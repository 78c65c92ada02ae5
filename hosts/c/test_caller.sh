#!/bin/sh
# Tests the caller, whose path is the first argument, on the scenarios and on bad files. The
# second is the path of the program that's built from test_output.c.
. hosts/c/test_helpers.sh

# Checks a condition on a scenario's table, in which `line` is each year's grounding line in km and
# `sea` is the rise so far in mm. `nearest` and `furthest` bound the line over the whole run. It
# also checks every year's ledger.
expect() {
  awk -F, '
    NR > 2 && $4 != ice + $5 + $6 + $7 { unbalanced = 1 }
    NR > 1 { ice = $4; line[$1] = $2 / 1000; sea[$1] = $13 }
    NR == 2 || NR > 2 && line[$1] < nearest { nearest = line[$1] }
    NR == 2 || NR > 2 && line[$1] > furthest { furthest = line[$1] }
    END { exit unbalanced || NR != 1501 || !('"$2"') }
  ' "$work/$1.csv" || { echo "$1: expected a balanced ledger and $2" >&2; exit 1; }
}

# A bed that cuts off the shelf gets a warning, and still gets its table and its plot.
cp hosts/c/test_short_bed.txt "$work/short_bed.txt"
plot short_bed
expect_warning short_bed 'the spin-up'
expect short_bed 'line[100] == 174.306 && line[1500] == 89.921 && (sea[1500] - 11.4)^2 < 0.01'
grep -q '</svg>' "$work/short_bed.svg"

# test_study.sh runs the scenarios whole, and checks that their studies change none of these columns.
for name in basin slope; do without_study scenarios/$name.txt > "$work/$name.txt"; done
run basin
run slope

# The scenarios differ only in their points, and their shelves end by themselves.
[ "$(grep -Ev '^(#|point)' scenarios/basin.txt)" = "$(grep -Ev '^(#|point)' scenarios/slope.txt)" ]
for name in basin slope; do
  cmp /dev/null "$work/$name.log"
  expect_same_on_longer_bed $name
done

# With the warm period made cool, neither grounding line moves far.
for name in basin slope; do
  sed 's/ 30$/ 1.2/' "$work/$name.txt" > "$work/cool_$name.txt"
  run cool_$name
  expect cool_$name 'furthest - nearest < 5'
done

# Both glaciers are steady until the ocean warms in year 101. It cools again after year 200.
for name in basin slope; do
  expect $name '(line[100] - line[1])^2 < 0.01 && sea[100]^2 < 0.0001'
  expect $name 'line[200] < line[100] - 20 && sea[200] > 1'
done
expect basin 'line[1500] < line[200] - 40 && sea[1500] > sea[200] + 7'
expect slope 'line[1500] > line[200] + 5 && sea[1500] < sea[500]'

# These are the numbers in README.md, to within their last digit.
expect basin '(line[100] - 169)^2 < 1 && (line[200] - 125)^2 < 1 && (line[1500] - 79)^2 < 1'
expect slope '(line[100] - 169)^2 < 1 && (line[200] - 145)^2 < 1 && (line[1500] - 152)^2 < 1'
expect basin '(sea[1500] - 11.3)^2 < 0.01'
expect slope '(sea[1500] - 2.9)^2 < 0.01'

# Unless the caller warns, the place where the bed ends makes no difference. If it does, it names
# the first time that ice left that way, which shows in a table once the spin-up is made a period.
for seed in $(seq 200); do
  draw_scenario $seed > "$work/drawn.txt"
  run drawn
  sed 's/^spin_up/period/' "$work/drawn.txt" > "$work/whole.txt"
  run whole
  unreported=$(($(wc -l < "$work/whole.csv") - $(wc -l < "$work/drawn.csv")))
  when=$(awk -F, -v unreported=$unreported '
    NR > 1 && $14 != 0 { print ($1 <= unreported ? "the spin-up" : "year " $1 - unreported); exit }
  ' "$work/whole.csv")
  if [ -n "$when" ]; then
    expect_warning drawn "$when"
  else
    cmp /dev/null "$work/drawn.log"
    expect_same_on_longer_bed drawn
  fi
  echo "${when:-never}" >> "$work/times"
done
for when in never 'the spin-up' year; do
  [ "$(grep -c "$when" "$work/times")" -ge 20 ] || { echo "too few runs of: $when" >&2; exit 1; }
done

# Each line of a scenario reaches the library, and each of its answers is put in the right place.
cp hosts/c/test_output.txt "$work/output.txt"
plot output
"$test_output" "$work/output.csv" "$work/output.svg"

scenario bare "$bare"
run bare

# With no ice, the grounding line and the front are left blank.
grep -qx '1,,,0,0,0,0,0,0,0,0,0,0,0' "$work/bare.csv"

# A shelf that nothing holds breaks off before it can climb a beach, melt or gather snow.
for period in '1000 0 0' '1 0 30' '1 0.5 0'; do
  printf '%s\n' 'cell_length 1000' 'width 20000' 'point 0 10 0' 'point 500 10 0' \
    'point 1500 -600 300' 'point 2500 -600 300' 'point 3500 -600 0' 'point 9000 -600 0' \
    "period $period" > "$work/beach.txt"
  run beach
  case $period in
    *0.5*) expected='1,1000,1000,500000,500000,0,-600000000,500000,' ;;
    *) expected='1,,,0,0,0,-600000000,0,0,0,0,0,0,0$' ;;
  esac
  grep -q "^$expected" "$work/beach.csv" ||
    { echo "beach: expected $expected, but got $(sed -n 2p "$work/beach.csv")" >&2; exit 1; }
done

# Runs a year with a meter of snow, after these lines of a scenario, and expects this much ice.
expect_meters() {
  printf "$1width 1000\nperiod 1 1 0\n" > "$work/small.txt"
  run small
  awk -F, -v meters="$2" 'END { exit $4 != meters * 1e6 }' "$work/small.csv" ||
    { echo "$1: expected $2 m of ice" >&2; exit 1; }
}

# The bed has every cell that fits, even if dividing its length comes out just short.
expect_meters 'cell_length 0.1\npoint 0 0 0\npoint 0.3 0 0\n' 3
expect_meters 'cell_length 0.1\npoint 0 0 0\npoint 0.299 0 0\n' 2

# Points may be closer together than cells, and a file may have tabs and Windows line ends.
expect_meters 'cell_length 1000\npoint 0 0 9\npoint 1 0 5\npoint 2 0 0\npoint 2000 0 0\n' 2
expect_meters 'cell_length\t1000\r\npoint 0 0 0\r\n\r\npoint 2000 0 0\r\n' 2

fails 2 'usage' "$glacier"
fails 1 'missing.txt' "$glacier" "$work/missing.txt"
if [ -w /dev/full ]; then
  fails 1 "couldn't write the table" "$glacier" "$work/bare.txt" > /dev/full
fi

# The years before one that's refused have their warning too.
printf 'cell_length 1000\nwidth 1000\npoint 0 0 99\npoint 1000 0 99\nperiod 1 0 0\nperiod 1 1e5 0\n' \
  > "$work/buried.txt"
fails 1 "by the bed's end in year 1," "$glacier" "$work/buried.txt" > /dev/null
grep -q 'the ice in cell 0 would be over 100 km thick' "$work/error"

# Edits the basin scenario with a sed command, and expects it to be refused with a message.
refused() {
  sed "$1" scenarios/basin.txt > "$work/bad.txt"
  fails 1 "$2" "$glacier" "$work/bad.txt" > /dev/null
}

refused 's/^width/breadth/' 'bad.txt:5: unknown name'
refused 's/^width.*/width 60km/' 'bad.txt:5: expected a number'
refused 's/110000/10000/' 'bad.txt:10: the points must start at 0 and run toward the sea'
refused 's/1300/0.5/' 'the years must be a whole number'
refused '/^period/d' 'a scenario needs'
refused 's/^cell_length.*/cell_length 0.01/' 'too few or too many cells'
refused '/^width/d' 'the width must be above 0'
refused 's/0\.55/-100001/' 'bad.txt:17: the snowfall must be'
refused 's/^width.*/width/' 'bad.txt:5: unknown name, or the wrong count'
refused 's/^width.*/width 1 2/' 'bad.txt:5: unknown name, or the wrong count'
refused 's/^width.*/width nan/' 'bad.txt:5: expected a number'
refused 's/^period.*/& 1/' 'bad.txt:18: too many numbers'
refused '/^point  *0 /d' 'bad.txt:8: the points must start at 0'
refused 's/110000/40000/' 'bad.txt:10: the points must start at 0 and run toward the sea'
refused 's/1300/0/' 'the years must be a whole number'
refused 's/1300/1.5/' 'the years must be a whole number'
refused 's/1300/2147483648/' 'the years must be a whole number'
refused 's/^period/spin_up/' 'bad.txt:18: there can be only one spin_up'
refused 's/^cell_length.*/cell_length 500000/' 'too few or too many cells'

scenario plain "$plain"
run plain

{ cat "$work/plain.txt"; echo 'width 20000'; } > "$work/bad.txt"
refused_at bad 6 'this setting was already given'
{ cat "$work/plain.txt"; echo 'period 3 0.5 -1'; } > "$work/bad.txt"
refused_at bad 6 'the ocean melt must be from 0 to 100 km a year'
sed 's/-600 0/-600 -50/' "$work/plain.txt" > "$work/bad.txt"
refused_at bad 4 'the thickness must be from 0 to 100 km'

# A negative snowfall takes ice, and raises the sea under snow.
scenario thaw "$on_land" 'period 2 0.5 1' 'period 3 -1 1'
run thaw
expect_warning thaw 'year 1'
awk -F, '$5 == "-4000000" && $9 == "0.000202372" { years = years $1 } END { exit years != 345 }' \
  "$work/thaw.csv" || { echo "thaw: expected years 3 to 5 to lose a meter each" >&2; exit 1; }

scenario thaw "$on_land" 'period 2 0.5 1' 'period 3 -100001 1'
refused_at thaw 6 'the snowfall must be from -100 km to 100 km a year'
scenario thaw "$on_land" 'period 2 0.5 1' 'period 3 -1 -1'
refused_at thaw 6 'the ocean melt must be from 0 to 100 km a year'

# A spin-up can melt all of the ice, and the first year then starts from bare land.
scenario thaw "$on_land" 'period 2 0.5 1' 'spin_up 2 -40 0'
run thaw
grep -q '^1,,4000,2000000,2000000,' "$work/thaw.csv"

mark=$(printf '\357\273\277')  # A UTF-8 byte-order mark.
{ printf %s "$mark"; cat "$work/plain.txt"; } > "$work/marked.txt"
run marked
cmp "$work/plain.csv" "$work/marked.csv"

# The rest try each line of a scenario that has every kind of line.
full=hosts/c/test_output.txt
last=$(grep -c '' $full)

# Any setting is refused the second time, wherever that is and whatever either line says.
for at in $(awk '{ sub(/#.*/, "") } NF == 2 { print NR }' $full); do
  for again in "$(sed -n ${at}p $full)" "$(awk -v at=$at 'NR == at { print $1, 0 }' $full)"; do
    { echo "$again"; cat $full; } > "$work/bad.txt"
    refused_at bad $((at + 1)) 'this setting was already given'
    { cat $full; echo "$again"; } > "$work/bad.txt"
    refused_at bad $((last + 1)) 'this setting was already given'
  done
done

# Any amount of ice is refused on its own line, just if it's outside 0 to 100 km, or for a snowfall,
# -100 km to 100 km. With a good one, reading goes on to a bad line at the file's end.
awk '
  $1 == "point" { print NR, 4, "thickness" }
  $1 == "spin_up" || $1 == "period" { print NR, 3, "snowfall"; print NR, 4, "ocean melt" }
' $full | while read -r at field name; do
  for amount in -1e300 -100000.0000001 -100000 -50 -1e-9 -0 0 1e-9 100000 100000.0000001 1e300; do
    awk -v at=$at -v field=$field -v amount=$amount '
      NR == at { $field = amount "" } { print } END { print "nonsense" }
    ' $full > "$work/bad.txt"
    case $name:$amount in
      *:-0 | *:0 | *:1e-9 | *:100000 | snowfall:-100000 | snowfall:-50 | snowfall:-1e-9)
        refused_at bad $((last + 1)) 'unknown name' ;;
      snowfall:*) refused_at bad $at 'the snowfall must be from -100 km to 100 km' ;;
      *) refused_at bad $at "the $name must be from 0 to 100 km" ;;
    esac
  done
done

# A byte-order mark is ignored before any kind of first line, and nowhere else.
for first in '# A comment.' '' ' softness 1e-17'; do
  { echo "$mark$first"; cat "$work/plain.txt"; } > "$work/marked.txt"
  run marked
  cmp "$work/plain.csv" "$work/marked.csv"
done
for at in 2 3 4 5; do
  sed "${at}s/^/$mark/" "$work/plain.txt" > "$work/bad.txt"
  refused_at bad $at 'unknown name'
done
