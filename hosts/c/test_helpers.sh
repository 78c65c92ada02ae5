# What the caller's tests share. Each script of tests is run from the project's top. Its arguments
# are the paths of the caller, and of the program that's built from test_output.c.
set -eu

glacier=$1
test_output=$2
work=$(mktemp -d)
trap 'rm -r "$work"' EXIT

# ---- Running tests ----

# Runs each of the script's functions whose name begins with test_, with an empty folder as `work`.
run_tests() {
  for test in $(sed -n 's/^\(test_[^ (]*\) *().*/\1/p' "$0"); do
    (
      trap '[ $? = 0 ] || echo "$0: $test failed" >&2' EXIT
      work=$work/$test
      mkdir "$work"
      $test
    )
  done
}

# Ends the tests with a message.
fail() {
  echo "$*" >&2
  exit 1
}

expect_equal() { [ "$1" = "$2" ] || fail "expected \"$2\", but got \"$1\""; }

# ---- Scenarios ----

# These are valleys for a scenario to begin with. Each has a glacier and no climate.
valley='cell_length 1000
width 20000'

# Four cells of ice that's coming afloat.
marine="$valley
point 0 -300 600
point 4000 -600 0"

# Four cells of ice on level land.
on_land="$valley
point 0 100 60
point 4000 100 60"

# A little ice on a hill by the sea.
coast="$valley
point 0 500 100
point 3000 200 0
point 4000 -100 0
point 9000 -600 0"

# One cell of ice that a wall of rock keeps still.
walled="$valley
point 0 100 50
point 500 100 50
point 1500 5000 0
point 2000 5000 0"

# These two are whole scenarios, of five lines each. The second never has any ice.
plain="$marine
period 3 0.5 1"

bare='cell_length 1
width 1
point 0 0 0
point 1 0 0
period 1 0 0'

# scenario NAME LINES... writes NAME.txt. The other helpers know a scenario by that name.
scenario() {
  scenario_path=$work/$1.txt
  shift
  printf '%s\n' "$@" > "$scenario_path"
}

without_study() { grep -Ev '^(usual|stop_in) ' "$1"; }

# Prints a small scenario for a seed. Its bed ends level and bare, under the sea.
draw_scenario() {
  awk -v seed="$1" '
    function draw(low, high) {
      seed = seed * 48271 % 2147483647
      return low + seed % (high - low + 1)
    }
    BEGIN {
      print "cell_length 1000\nwidth", draw(5000, 60000), "\ncalving_thickness", draw(20, 300)
      for (i = 0; i < 4; i++) print "point", 3000 * i, draw(-700, 200), draw(0, 700)
      bed = draw(-700, -1)
      print "point 10000", bed, 0, "\npoint", 1000 * draw(11, 13), bed, 0
      if (draw(0, 1)) print "spin_up", draw(1, 20), draw(0, 3), draw(0, 20)
      for (i = 0; i < 2; i++) print "period", draw(1, 30), draw(0, 3), draw(0, 20)
    }'
}

# ---- Runs and refusals ----

# run NAME [PLOT] expects the caller to succeed, and keeps its table and messages in NAME.csv and
# NAME.log.
run() {
  "$glacier" "$work/$1.txt" ${2:+"$2"} > "$work/$1.csv" 2> "$work/$1.log" ||
    fail "$1: got status $? and: $(cat "$work/$1.log")"
}

# Does the same, and draws NAME.svg.
plot() { run "$1" "$work/$1.svg"; }

# Expects a run's only message to be a warning that ice first left by the bed's end at this time.
expect_warning() {
  [ "$(grep -c '' "$work/$1.log")" = 1 ] &&
    grep -q "in $2, so the result depends on where the bed ends" "$work/$1.log" ||
    fail "$1: expected one warning about $2, but got: $(cat "$work/$1.log")"
}

expect_no_warning() { cmp /dev/null "$work/$1.log"; }

# Expects a command, which follows the first two arguments, to end with this status and message.
fails() {
  expected=$1 message=$2 status=0
  shift 2
  "$@" 2> "$work/error" || status=$?
  if [ $status != "$expected" ] || ! grep -q "$message" "$work/error"; then
    fail "expected \"$message\", but got status $status and: $(cat "$work/error")"
  fi
}

# Expects a scenario to be refused at this line, with this message and no table.
refused_at() {
  fails 1 "$work/$1.txt:$2: $3" "$glacier" "$work/$1.txt" > "$work/refused.csv"
  cmp /dev/null "$work/refused.csv"
}

# ---- Tables ----

rows() { sed 1d "$work/$1.csv"; }

# columns NAME HEADINGS... prints just those columns of a table's rows, in that order.
columns() {
  table_path=$work/$1.csv
  shift
  awk -F, -v headings="$*" '
    BEGIN { count = split(headings, wanted, " ") }
    NR == 1 { for (i = 1; i <= NF; i++) column[$i] = i; next }
    { for (i = 1; i <= count; i++) printf "%s%s", $column[wanted[i]], i < count ? "," : "\n" }
  ' "$table_path"
}

# expect_cells NAME YEAR HEADING CELLS expects a year's row to have these cells, from the column
# with that heading on.
expect_cells() {
  from=$(head -1 "$work/$1.csv" | tr , '\n' | grep -nx "$3" | cut -d: -f1)
  cells=$(grep "^$2," "$work/$1.csv" | cut -d, -f"$from"-)
  case $cells, in
    "$4",*) ;;
    *) fail "$1: expected $4 from $3 on in year $2, but got $cells" ;;
  esac
}

# ---- Plots ----

read_plot() { awk -f hosts/c/read_plot.awk "$work/$1.svg"; }

# drawn NAME CHART KIND prints a line for each such thing in a plot. read_plot.awk has the names.
drawn() { read_plot "$1" | sed -n "s/^$2 $3 //p"; }

# Expects a plot to have been finished, and to have only real numbers.
expect_whole_plot() {
  grep -q '</svg>' "$work/$1.svg" || fail "$1: the plot is unfinished"
  if grep -Ew 'nan|inf' "$work/$1.svg"; then fail "$1: the plot has a bad number"; fi
}
