#!/bin/sh
# Tests the caller's studies.
. hosts/c/test_helpers.sh

# The supplied scenarios don't warn, and their studies only add columns.
for name in basin slope; do
  cp scenarios/$name.txt "$work"
  run $name
  cmp /dev/null "$work/$name.log"
  without_study scenarios/$name.txt > "$work/alone.txt"
  run alone
  cut -d, -f1-14 "$work/$name.csv" | cmp - "$work/alone.csv"
done

added=blame_drift_mm,blame_ocean_mm,blame_snowfall_mm,blame_both_mm,locked_in_mm,locked_in_line_m
[ "$(head -1 "$work/basin.csv" | cut -d, -f15-)" = $added ]
expect_cells basin 1500 blame_drift_mm 0.00107646,11.2534,0,0
expect_cells basin 120 locked_in_mm 1.69295,161147
expect_cells basin 140 locked_in_mm 9.86244,93438
expect_cells basin 141 locked_in_mm ,
expect_cells basin 200 locked_in_mm 11.2545,79358
expect_cells slope 140 locked_in_mm 2.05338,157193

# These are README.md's rises so far and locked in, for years 120, 130, 140 and 200.
for case in 'basin: 0.3 1.7 0.6 4.4 0.8 9.9 3.9 11.3' 'slope: 0.3 1.6 0.6 1.9 0.8 2.1 2.1 2.9'; do
  rises=$(awk -F, '$1 ~ /^(1[234]|20)0$/ { printf " %.1f %.1f", $13, $19 }' "$work/${case%:*}.csv")
  [ "$rises" = "${case#*:}" ] || { echo "expected $case, but got$rises" >&2; exit 1; }
done

# The basin with more snow in its warm period has all four parts.
sed 's/0.55  *30$/0.8 30/; /^stop_in/d' scenarios/basin.txt > "$work/snowy.txt"
run snowy
expect_cells snowy 200 sea_so_far_mm 3.19144,0,0.000423583,3.93318,-0.571485,-0.170681

# A warm ocean pushes back a shallow glacier and gets the blame, however near its shelf is to the bed.
for years in 3000 2999; do
  printf '%s\n' 'cell_length 2000' 'width 2000' 'point 0 600 0' 'point 10000 -50 0' \
    'point 100000 -250 0' "spin_up $years 0.3 1" 'period 200 0.3 10' 'usual 0.3 1' \
    > "$work/shallow.txt"
  run shallow
  awk -F, '
    $1 == 1 { first = $2 }
    END { exit !(0 < first && first < 29000 && $2 == 28000 && ($16 / 0.0045 - 1)^2 < 0.01) }
  ' "$work/shallow.csv" || { echo "shallow: the ocean's melt was escaped" >&2; exit 1; }
done

# With no melt, the usual run's shelf reaches the bed's end, though the real one never does.
scenario cold "$(without_study scenarios/basin.txt)" 'usual 0.55 0'
run cold
expect_warning cold 'year 995'
awk -F, 'NF != 18 || NR > 1 && $14 != 0 { exit 1 }' "$work/cold.csv"

# An outlook counts in the year when it's taken.
echo 'stop_in 50 50 1' >> "$work/cold.txt"
run cold
expect_warning cold 'year 50'

# Each of a study's answers is put in the right place.
{ echo 'usual 0.6 3'; cat hosts/c/test_output.txt; echo 'stop_in 2 9 3'; } > "$work/output.txt"
plot output
"$test_output" "$work/output.csv" "$work/output.svg" study

scenario plain "$plain"

# A plot with a study may replace one without, or one with, and either may replace it.
plot plain
cp "$work/plain.svg" "$work/replaced.svg"
for name in output output plain; do
  run $name "$work/replaced.svg"
  cmp "$work/$name.svg" "$work/replaced.svg"
done

# A year that only the usual run refuses still ends the table. A wall of rock keeps this ice still.
scenario bad "$walled" 'usual 100000 0' 'period 3 2 0'
fails 1 'in run 2, with the usual climate, the ice in cell 0 would be over 100 km thick' \
  "$glacier" "$work/bad.txt" > "$work/refused.csv"
[ "$(grep -c '' "$work/refused.csv")" = 1 ]

# So does an outlook that's refused, though all four runs have been fine so far. Here 60 km of snow
# overtops the wall.
scenario bad "$walled" 'usual 60000 0' 'period 3 2 0' 'stop_in 1 1 1'
fails 1 'in the outlook from year 1, the ice moves too fast for cells this short' \
  "$glacier" "$work/bad.txt" > "$work/refused.csv"
[ "$(grep -c '' "$work/refused.csv")" = 1 ]

# The usual snowfall may be negative. The first cell loses a meter a year to it, and really two.
scenario thaw "$walled" 'usual -1 0' 'period 3 -2 0' 'stop_in 1 1 1'
run thaw
expect_cells thaw 3 blame_drift_mm 0.000151779,0,0.000151779,0
expect_cells thaw 1 locked_in_mm 0.000202372

# Expects stops.txt to have a rise locked in for just these years, and 20 cells in every row.
expect_stops() {
  run stops
  years=$(awk -F, 'NF != 20 || NR > 1 && $19 $20 != "" { printf " %s", $1 }' "$work/stops.csv")
  [ "$years" = " $1" ] || { echo "expected outlooks in $1, but got$years" >&2; exit 1; }
}

scenario stops "$marine" 'stop_in 1 3 2' 'period 3 0.5 1' 'usual 0.5 1'
expect_stops '1 3'
for year in 1 3; do expect_cells stops $year locked_in_mm 0.00714757,568; done

# The last year may be in any period, and a step may pass it by any amount.
for case in '1 5 1:1 2 3 4 5' '2 5 2:2 4' '2 3 1:2 3' '5 5 1:5' '3 5 1e300:3' '1e0 4.0 +3:1 4'; do
  scenario stops "$marine" "stop_in ${case%:*}" 'period 3 0.5 1' 'usual 0.5 1' 'period 2 0.5 1'
  expect_stops "${case#*:}"
done

# Ice on land has a rise locked in and no line. Its mark is in the frame, far from the rise so far.
scenario stops "$walled" 'usual 9 0' 'period 3 0 0' 'stop_in 1 1 1'
plot stops
grep -qx '1,.*,-0.00182135,' "$work/stops.csv"
awk -F"'" '/^<circle/ { marks += 600 < $8 && $8 < 750 } END { exit marks != 1 }' "$work/stops.svg"

# On drawn scenarios, a study leaves the old columns alone. It warns at the first time that any of
# its runs would if it were made by itself, where an outlook's run counts in its own year.
for seed in $(seq 100); do
  draw_scenario $seed > "$work/real.txt"
  snow=$((seed % 4)) melt=$((seed % 21))
  stop=$(awk '$1 == "period" { print $2; exit }' "$work/real.txt")
  { cat "$work/real.txt"; echo "usual $snow $melt"; echo "stop_in $stop $stop 1"; } > "$work/all.txt"
  run all
  run real
  cut -d, -f1-14 "$work/all.csv" | cmp - "$work/real.csv"

  for change in "\$3 = $snow; \$4 = $melt" "\$3 = $snow" "\$4 = $melt"; do
    awk '$1 == "period" { '"$change"' } { print }' "$work/real.txt" > "$work/other.txt"
    run other
    cat "$work/other.log" >> "$work/real.log"
  done

  awk -v snow=$snow -v melt=$melt '$1 == "period" && seen++ { $3 = snow; $4 = melt } { print }' \
    "$work/real.txt" > "$work/stopped.txt"
  run stopped
  expect_cells all $stop locked_in_mm "$(awk -F, 'END { print $13 "," $2 }' "$work/stopped.csv")"
  if [ -s "$work/stopped.log" ]; then echo "in year $stop," >> "$work/real.log"; fi

  when=$(sed 's/the spin-up/year 0/; s/.*in year \([0-9]*\),.*/\1/' "$work/real.log" |
    sort -n | head -1)
  case $when in
    '') cmp /dev/null "$work/all.log" ;;
    0) expect_warning all 'the spin-up' ;;
    *) expect_warning all "year $when" ;;
  esac
done
