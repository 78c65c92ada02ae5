#!/bin/sh
# Tests what the caller draws, and where it will write a plot.
. hosts/c/test_helpers.sh

# ---- The whole page ----

test_a_plot_is_whole_even_with_no_ice_to_draw() {
  scenario bare "$bare"
  plot bare
  expect_whole_plot bare
}

# The page's height is how the caller knows an earlier plot, so it mustn't change.
test_each_chart_has_its_place_on_the_page() {
  scenario plain "$plain"
  scenario study "$plain" 'usual 0.5 1'
  plot plain
  plot study
  charts='70 40 800 280, 70 385 800 150, 70 600 800 150,'
  expect_equal "$(rectangles plain)" "900 790, $charts"
  expect_equal "$(rectangles study)" "900 1005, $charts 70 815 800 150,"
}

# Prints the page's width and height in pixels, and then each frame's left, top, width and height.
rectangles() {
  sed -n "/^<rect/ { s/ fill.*/,/; s/[^0-9 ,]//g; p; }" "$work/$1.svg" | xargs
}

# Snow falls on two hills from year 3, and a year later their ice meets over the sea between them.
# So the plot has no ice or grounding line at first, then two outlines, and then one for each year.
test_five_periods_are_outlined_and_years_with_no_line_leave_a_gap() {
  scenario hills 'cell_length 1000' 'width 1000' 'point 0 90 0' 'point 1500 -30 0' \
    'point 3000 90 0' "$(printf 'period 1 %s 0\n' 0 0 9 1 1 1 1 1 1)"
  plot hills
  expect_equal "$(drawn hills profile label | xargs)" 'year 1 year 3 year 5 year 7 year 9'
  expect_equal "$(drawn hills profile line | wc -l)" $((2 + 3))
  expect_equal "$(drawn hills grounding_line line | wc -w)" 7
}

# ---- The ends of the rock and the ice ----

test_the_rock_runs_level_to_both_edges_and_the_ice_to_the_head() {
  scenario coast "$coast" 'period 20 0.5 1'
  plot coast
  expect_shape coast rock '0.0,-[0-9]* 0.0,450 0.5,450 .* 8.5,-550 9.0,-550 9.0,-[0-9]*'
  expect_shape coast ice '0.0,520 0.5,520 .* 0.5,450 0.0,450'
  expect_shape coast line '0.0,520 0.5,520 .* 0.5,450 0.0,450'
}

# Expects the profile to have a shape of this kind that fits a pattern. Its vertices are in km and
# m, to the nearest 10 m.
expect_shape() {
  shapes=$(drawn "$1" profile "$2" | awk -F'[ ,]' '{
    for (i = 1; i < NF; i += 2) printf "%.1f,%.0f0%s", $i, $(i + 1) / 10, i + 1 < NF ? " " : "\n"
  }')
  echo "$shapes" | grep -qx "$3" || fail "$1: expected $2 like $3, but got $shapes"
}

test_no_bed_gets_a_false_slope_at_either_end() {
  for seed in $(seq 50); do
    scenario drawn "$(draw_scenario $seed)"
    plot drawn
    has_right_ends drawn || fail "seed $seed: the plot has the wrong shape at an end"
  done
}

# Says whether the rock spans the profile and leaves its floor only at the frame, nothing slopes
# beyond the end cells' centers, and ice reaches the left edge just if it's in the first cell. The
# cells have to be 1 km long.
has_right_ends() {
  read_plot "$1" | awk -F'[ ,]' '
    function is_at_edge(i) { return x[i] == left || x[i] == right }
    $1 != "profile" { exit }
    $2 == "frame" {
      left = $3; floor = $4; right = $5
      rounding = (right - left) / 8000  # This is a tenth of a pixel.
      first_center = 0.5 + rounding
    }
    $2 == "rock" || $2 == "ice" || $2 == "line" {
      count = NF / 2 - 1
      for (i = 1; i <= count; i++) { x[i] = $(2 * i + 1); y[i] = $(2 * i + 2) }
      for (i = 2; i <= count; i++)
        if ((is_at_edge(i - 1) || is_at_edge(i)) && x[i] != x[i - 1] && y[i] != y[i - 1]) wrong = 1
      if (x[1] < first_center && (x[1] != left || x[count] != ($2 == "rock" ? right : left))) wrong = 1
      if (x[1] == left && x[2] > first_center) wrong = 1
      rocks += $2 == "rock" && y[1] == floor && y[count] == floor
    }
    END { exit wrong || rocks != 1 }'
}

# ---- Warm years ----

# expect_shaded NAME SPANS expects each chart over time to shade just these spans of years. There
# are two such charts, or three in a study.
expect_shaded() {
  plot "$1"
  charts='grounding_line sea_level'
  if grep -q '^usual' "$work/$1.txt"; then charts="$charts blame"; fi
  expect_equal "$(read_plot "$1" | awk '$2 == "frame" { print $1 }' | xargs)" "profile $charts"
  for chart in $charts; do
    expect_equal "$(shaded_years "$1" $chart)" "$2"
  done
}

shaded_years() {
  drawn "$1" "$2" warm | awk -F'[ ,]' '
    function to_tenths(year) { return sprintf("%.1f", year) + 0 }
    { print to_tenths($1) "-" to_tenths($(NF - 1)) }' | xargs
}

test_a_negative_snowfall_is_shaded() {
  scenario thaw "$on_land" 'period 2 0.5 1' 'period 3 -1 1'
  expect_shaded thaw 2-5
}

test_warm_air_and_ocean_together_are_shaded_once_and_no_snow_at_all_is_not_warm() {
  scenario thaw "$on_land" 'period 2 0.5 1' 'period 1 -1 2' 'period 1 -0 1' 'period 1 0.5 2'
  expect_shaded thaw '2-3 4-5'
}

test_only_a_periods_own_snowfall_counts_however_slight() {
  scenario thaw "$on_land" 'period 2 0.5 1' 'period 2 0 1' 'period 1 -1e-9 1' 'spin_up 1 -1 1' \
    'usual -1 1'
  expect_shaded thaw 4-5
}

test_an_ocean_warmer_than_usual_is_shaded_even_if_no_period_is_cooler() {
  scenario coast "$coast" 'period 3 0.5 30' 'usual 0.5 1'
  expect_shaded coast 0-3
  scenario coast "$coast" 'period 3 0.5 30' 'usual 0.5 30'
  expect_shaded coast ''
  scenario coast "$coast" 'period 3 0.5 30'
  expect_shaded coast ''
  scenario coast "$coast" 'period 2 0.5 1' 'period 3 0.5 30' 'usual 0.5 1'
  expect_shaded coast 2-5
}

# The spin-up is cooler than any of these, and doesn't count.
test_the_shading_is_right_for_every_order_of_two_periods_melt_and_the_usual_one() {
  for usual in '' 1 2 3; do
    for first in 1 2 3; do
      for second in '0.5 1' '0.5 2' '0.5 3' '-1 1'; do
        scenario coast "$coast" 'spin_up 1 0 0' "period 1 0.5 $first" "period 1 $second" \
          ${usual:+"usual 0.5 $usual"}
        expect_shaded coast "$(warm_years coast)"
      done
    done
  done
}

# Prints the spans that should be shaded in a scenario whose periods each last a year. One is warm
# just if its snowfall is negative, or some climate in the plot has less ocean melt.
warm_years() {
  awk '
    $1 == "period" { snow[++periods] = $3; melt[periods] = $4; melts[$4] }
    $1 == "usual" { melts[$3] }
    END {
      for (i = 1; i <= periods; i++) {
        is_warm = snow[i] < 0
        for (other in melts) if (other + 0 < melt[i]) is_warm = 1
        if (is_warm) print i - 1 "-" i
      }
    }' "$work/$1.txt" | xargs
}

# ---- Where a plot may be written ----

test_a_plot_that_cannot_be_written_is_reported() {
  scenario bare "$bare"
  fails 1 'missing/plot.svg' "$glacier" "$work/bare.txt" "$work/missing/plot.svg" > /dev/null
  if [ -w /dev/full ]; then
    fails 1 '/dev/full' "$glacier" "$work/bare.txt" /dev/full > /dev/null
  fi
}

test_a_plot_replaces_only_an_empty_file_or_an_earlier_plot_by_any_of_its_names() {
  scenario bare "$bare"
  scenario basin "$(without_study scenarios/basin.txt)"
  plot bare
  plot basin
  expect_whole_plot basin
  : > "$work/empty"
  echo '<s' > "$work/short"
  echo '<svg><circle r="1"/></svg>' > "$work/drawing.svg"

  for name in empty basin.svg bare.txt basin.csv short drawing.svg; do
    for route in target symbolic.svg hard.svg; do
      folder=$(mktemp -d "$work/XXXXXX")
      cp "$work/$name" "$folder/target"
      ln -s target "$folder/symbolic.svg"
      ln "$folder/target" "$folder/hard.svg"
      case $name in
        empty | basin.svg) expected_status=0 expected_text=bare.svg ;;
        *) expected_status=1 expected_text=$name ;;
      esac
      status=0
      "$glacier" "$work/bare.txt" "$folder/$route" > /dev/null 2>&1 || status=$?
      cmp "$work/$expected_text" "$folder/target"
      [ $status = $expected_status ] || fail "$name as $route: got status $status"
    done
  done
}

test_a_plot_with_a_study_and_one_without_may_replace_each_other() {
  scenario plain "$plain"
  scenario study 'usual 0.6 3' "$(cat hosts/c/test_output.txt)" 'stop_in 2 9 3'
  plot plain
  plot study
  cp "$work/plain.svg" "$work/replaced.svg"
  for name in study study plain; do
    run $name "$work/replaced.svg"
    cmp "$work/$name.svg" "$work/replaced.svg"
  done
}

test_a_plot_does_not_replace_the_table_that_was_just_written() {
  scenario bare "$bare"
  run bare
  fails 1 "this isn't a plot" "$glacier" "$work/bare.txt" "$work/both" > "$work/both"
  cmp "$work/bare.csv" "$work/both"
}

# With two scenarios in a folder, `glacier *.txt` names the second as the plot.
test_a_plot_does_not_replace_a_second_scenario() {
  scenario bare "$bare"
  cp scenarios/slope.txt "$work/second.txt"
  fails 1 "second.txt: this isn't a plot" "$glacier" "$work/bare.txt" "$work/second.txt" > /dev/null
  cmp scenarios/slope.txt "$work/second.txt"
}

run_tests
