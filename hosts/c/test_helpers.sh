# What the caller's tests share. They set `glacier` to its path, and keep their files in `work`.
work=$(mktemp -d)
trap 'rm -r "$work"' EXIT

# Runs the caller with the arguments after the first, which names its table and its messages.
run() {
  run_name=$1
  shift
  "$glacier" "$@" > "$work/$run_name.csv" 2> "$work/$run_name.log" ||
    { echo "$run_name: got status $? and: $(cat "$work/$run_name.log")" >&2; exit 1; }
}

# Expects a run's only message to be a warning that ice first left by the bed's end at this time.
expect_warning() {
  [ "$(grep -c '' "$work/$1.log")" = 1 ] &&
    grep -q "in $2, so the result depends on where the bed ends" "$work/$1.log" ||
    { echo "$1: expected one warning about $2, but got: $(cat "$work/$1.log")" >&2; exit 1; }
}

# Expects a run of this scenario to have given the same table as one with 100 km more of level bed.
expect_same_on_longer_bed() {
  awk '{ print } $1 == "point" { end = $2; bed = $3 } END { print "point", end + 1e5, bed, 0 }' \
    "$2" > "$work/longer.txt"
  run longer "$work/longer.txt"
  cmp "$work/$1.csv" "$work/longer.csv" || { cat "$2" >&2; exit 1; }
}

without_study() { grep -Ev '^(usual|stop_in) ' "$1"; }

# Prints a small scenario for a seed. Its bed ends level and bare, under the sea.
draw_scenario() {
  awk -v seed="$1" '
    function draw(low, high) {
      seed = seed * 48271 % 2147483647
      return low + seed % (high - low + 1)
    }
    BEGIN {
      print "cell_length 1000\nwidth", draw(5000, 60000), "\ncalving_thickness", draw(20, 300)
      for (i = 0; i < 4; i++) print "point", 3000 * i, draw(-700, 200), draw(0, 700)
      bed = draw(-700, -1)
      print "point 10000", bed, 0, "\npoint", 1000 * draw(11, 13), bed, 0
      if (draw(0, 1)) print "spin_up", draw(1, 20), draw(0, 3), draw(0, 20)
      for (i = 0; i < 2; i++) print "period", draw(1, 30), draw(0, 3), draw(0, 20)
    }'
}

# Expects a command, which follows the first two arguments, to end with this status and message.
fails() {
  expected=$1 message=$2 status=0
  shift 2
  "$@" 2> "$work/error" || status=$?
  if [ $status != "$expected" ] || ! grep -q "$message" "$work/error"; then
    echo "expected \"$message\", but got status $status and: $(cat "$work/error")" >&2
    exit 1
  fi
}

# Expects a file to be refused at this line, with this message and no table.
refused_at() {
  fails 1 "$1:$2: $3" "$glacier" "$1" > "$work/refused.csv"
  cmp /dev/null "$work/refused.csv"
}
