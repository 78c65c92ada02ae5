#!/bin/sh
# Tests the caller's studies. It takes the same arguments as test_caller.sh.
set -eu

glacier=$1
test_output=$2
. hosts/c/test_helpers.sh

# Expects a year's row of a table to have these cells, from the column with this heading on.
expect_cells() {
  from=$(head -1 "$work/$1.csv" | tr , '\n' | grep -nx "$3" | cut -d: -f1)
  cells=$(grep "^$2," "$work/$1.csv" | cut -d, -f"$from"-)
  case $cells, in
    "$4",*) ;;
    *) echo "$1: expected $4 from $3 on in year $2, but got $cells" >&2; exit 1 ;;
  esac
}

# The basin with more snow in its warm period has all four parts.
{ sed 's/0.55  *30$/0.8 30/' scenarios/basin.txt; echo 'usual 0.55 1.2'; } > "$work/snowy.txt"
run snowy "$work/snowy.txt"
expect_cells snowy 200 sea_so_far_mm 3.19145,0,0.000431806,3.93319,-0.573955,-0.168212

# With no melt, the usual run's shelf reaches the bed's end, though the real one never does.
{ cat scenarios/basin.txt; echo 'usual 0.55 0'; } > "$work/cold.txt"
run cold "$work/cold.txt"
expect_warning cold 'year 995'
awk -F, 'NR > 1 && $14 != 0 { exit 1 }' "$work/cold.csv"

# Each of a study's answers is put in the right place.
{ echo 'usual 0.6 3'; cat hosts/c/test_output.txt; } > "$work/output.txt"
run output "$work/output.txt" "$work/output.svg"
"$test_output" "$work/output.csv" "$work/output.svg" study

printf 'cell_length 1000\nwidth 20000\npoint 0 -300 600\npoint 4000 -600 0\nperiod 3 0.5 1\n' \
  > "$work/plain.txt"

# A plot with a study may replace one without, or one with, and either may replace it.
run plain "$work/plain.txt" "$work/plain.svg"
cp "$work/plain.svg" "$work/replaced.svg"
for name in output output plain; do
  run replaced "$work/$name.txt" "$work/replaced.svg"
  cmp "$work/$name.svg" "$work/replaced.svg"
done

# Writes bad.txt, which is plain.txt's five lines and then these.
plain_with() {
  { cat "$work/plain.txt"; printf '%s\n' "$@"; } > "$work/bad.txt"
}

plain_with 'usual 0.5 1' 'usual 0.5 1'
refused_at "$work/bad.txt" 7 'there can be only one usual'
for line in 'usual' 'usual 1' 'usual 1 1 1'; do
  plain_with "$line"
  refused_at "$work/bad.txt" 6 'unknown name, or the wrong count'
done

# The usual amounts have a period's limits. With good ones, reading goes on to the next line.
for amount in -1e300 -1e-9 100000.0000001; do
  plain_with "usual $amount 1"
  refused_at "$work/bad.txt" 6 'the snowfall must be from 0 to 100 km'
  plain_with "usual 1 $amount"
  refused_at "$work/bad.txt" 6 'the ocean melt must be from 0 to 100 km'
done
for amount in 0 100000; do
  plain_with "usual $amount $amount" nonsense
  refused_at "$work/bad.txt" 7 'unknown name'
done

# A year that only the usual run refuses still ends the table. A wall of rock keeps this ice still.
printf 'cell_length 1000\nwidth 20000\n' > "$work/walled.txt"
printf 'point %s\n' '0 100 50' '500 100 50' '1500 5000 0' '2000 5000 0' >> "$work/walled.txt"
{ cat "$work/walled.txt"; printf 'usual 100000 0\nperiod 3 2 0\n'; } > "$work/bad.txt"
fails 1 'in run 2, with the usual climate, the ice in cell 0 would be over 100 km thick' \
  "$glacier" "$work/bad.txt" > "$work/refused.csv"
[ "$(grep -c '' "$work/refused.csv")" = 1 ]
