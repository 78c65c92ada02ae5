#!/bin/sh
# Tests the caller's studies and outlooks. test_scenario.sh tests the reading of their lines.
. hosts/c/test_helpers.sh

# Every table has these columns first. A study adds the blame, and stop_in adds two more.
ordinary_count=14
blame_headings=blame_drift_mm,blame_ocean_mm,blame_snowfall_mm,blame_both_mm
locked_in_headings=locked_in_mm,locked_in_line_m

# expect_only_added_columns STUDY PLAIN expects one table to begin with all of the other's columns.
expect_only_added_columns() { cut -d, -f1-$ordinary_count "$work/$1.csv" | cmp - "$work/$2.csv"; }

# Expects each line of a table to have this many cells after the ordinary ones.
expect_added_count() {
  expect_equal "$(awk -F, '{ print NF }' "$work/$1.csv" | uniq)" $((ordinary_count + $2))
}

# ---- The supplied scenarios ----

# Prints the rises so far and locked in, for the years that README.md shows.
rises_in_readme() {
  columns "$1" year sea_so_far_mm locked_in_mm |
    awk -F, '$1 ~ /^(120|130|140|200)$/ { printf "%.1f %.1f\n", $2, $3 }' | xargs
}

test_the_supplied_studies_only_add_columns_and_give_the_figures_in_the_readme() {
  for name in basin slope; do
    cp scenarios/$name.txt "$work"
    run $name
    expect_no_warning $name
    scenario alone "$(without_study scenarios/$name.txt)"
    run alone
    expect_only_added_columns $name alone
  done

  expect_equal "$(head -1 "$work/basin.csv")" \
    "$(head -1 "$work/alone.csv"),$blame_headings,$locked_in_headings"
  expect_cells basin 1500 blame_drift_mm 0.00107646,11.2534,0,0
  expect_cells basin 120 locked_in_mm 1.69295,161147
  expect_cells basin 140 locked_in_mm 9.86244,93438
  expect_cells basin 141 locked_in_mm ,
  expect_cells basin 200 locked_in_mm 11.2545,79358
  expect_cells slope 140 locked_in_mm 2.05338,157193
  expect_equal "$(rises_in_readme basin)" '0.3 1.7 0.6 4.4 0.8 9.9 3.9 11.3'
  expect_equal "$(rises_in_readme slope)" '0.3 1.6 0.6 1.9 0.8 2.1 2.1 2.9'
}

# ---- Blame ----

test_each_of_a_studys_answers_is_put_in_the_right_place() {
  scenario output 'usual 0.6 3' "$(cat hosts/c/test_output.txt)" 'stop_in 2 9 3'
  plot output
  "$test_output" "$work/output.csv" "$work/output.svg" study
}

test_the_basin_with_more_snow_in_its_warm_period_has_all_four_parts() {
  sed 's/0.55  *30$/0.8 30/; /^stop_in/d' scenarios/basin.txt > "$work/snowy.txt"
  run snowy
  expect_cells snowy 200 sea_so_far_mm 3.19144,0,0.000423583,3.93318,-0.571485,-0.170681
}

test_a_warm_ocean_pushes_back_a_shallow_glacier_however_near_its_shelf_is_to_the_bed() {
  for years in 3000 2999; do
    scenario shallow 'cell_length 2000' 'width 2000' 'point 0 600 0' 'point 10000 -50 0' \
      'point 100000 -250 0' "spin_up $years 0.3 1" 'period 200 0.3 10' 'usual 0.3 1'
    run shallow
    columns shallow grounding_line_m blame_ocean_mm | awk -F, '
      { line[NR] = $1; ocean[NR] = $2 }
      END { exit !(0 < line[1] && line[1] < 29000 && line[NR] == 28000 &&
                   (ocean[NR] / 0.0045 - 1)^2 < 0.01) }
    ' || fail "shallow: the ocean's melt was escaped"
  done
}

# The first cell loses a meter a year to it, and really two.
test_the_usual_snowfall_may_be_negative() {
  scenario thaw "$walled" 'usual -1 0' 'period 3 -2 0' 'stop_in 1 1 1'
  run thaw
  expect_cells thaw 3 blame_drift_mm 0.000151779,0,0.000151779,0
  expect_cells thaw 1 locked_in_mm 0.000202372
}

# ---- Outlooks ----

# Expects a scenario to have outlooks in just these years, and their columns in every row.
expect_outlooks_in() {
  run "$1"
  expect_added_count "$1" 6
  years=$(columns "$1" year locked_in_mm locked_in_line_m | grep -v ',,$' | cut -d, -f1 | xargs)
  expect_equal "$years" "$2"
}

test_an_outlook_is_taken_in_each_year_that_stop_in_names() {
  scenario stops "$marine" 'stop_in 1 3 2' 'period 3 0.5 1' 'usual 0.5 1'
  expect_outlooks_in stops '1 3'
  for year in 1 3; do expect_cells stops $year locked_in_mm 0.00714757,568; done
}

test_the_last_outlook_may_be_in_any_period_and_a_step_may_pass_it_by_any_amount() {
  for case in '1 5 1:1 2 3 4 5' '2 5 2:2 4' '2 3 1:2 3' '5 5 1:5' '3 5 1e300:3' '1e0 4.0 +3:1 4'; do
    scenario stops "$marine" "stop_in ${case%:*}" 'period 3 0.5 1' 'usual 0.5 1' 'period 2 0.5 1'
    expect_outlooks_in stops "${case#*:}"
  done
}

test_ice_on_land_has_a_rise_locked_in_and_no_line_and_its_mark_is_in_the_frame() {
  scenario stops "$walled" 'usual 9 0' 'period 3 0 0' 'stop_in 1 1 1'
  plot stops
  expect_equal "$(columns stops locked_in_mm locked_in_line_m | head -1)" '-0.00182135,'
  expect_equal "$(count_marks_in_frame stops)" 1
}

test_the_chart_makes_room_for_a_mark_that_is_far_from_the_rise_so_far() {
  scenario stops "$walled" 'usual 9 0' 'period 3 0.1 0' 'stop_in 1 1 1'
  plot stops
  expect_equal "$(count_marks_in_frame stops)" 1
}

count_marks_in_frame() {
  read_plot "$1" | awk -F'[ ,]' '
    $1 != "sea_level" { next }
    $2 == "frame" { low = $4; high = $6 }
    $2 == "mark" && low < $4 && $4 < high { marks++ }
    END { print marks + 0 }'
}

# ---- The bed's end ----

# With no melt, the usual run's shelf reaches the bed's end, though the real one never does.
test_any_run_gives_the_warning_and_an_outlook_counts_in_the_year_when_it_is_taken() {
  scenario cold "$(without_study scenarios/basin.txt)" 'usual 0.55 0'
  run cold
  expect_warning cold 'year 995'
  expect_added_count cold 4
  expect_equal "$(columns cold off_end_units | uniq)" 0

  echo 'stop_in 50 50 1' >> "$work/cold.txt"
  run cold
  expect_warning cold 'year 50'
}

# run_altered NAME FROM SNOWFALL MELT runs real.txt under another name, with these amounts in each
# period from that one on. An amount that's given as "real" is left as it is.
run_altered() {
  awk -v from="$2" -v snowfall="$3" -v melt="$4" '
    $1 == "period" && ++periods >= from {
      if (snowfall != "real") $3 = snowfall
      if (melt != "real") $4 = melt
    }
    { print }' "$work/real.txt" > "$work/$1.txt"
  run "$1"
}

# Prints the earliest time that any of these runs was warned of, if there is one.
earliest_warning() {
  for name in "$@"; do cat "$work/$name.log"; done |
    sed 's/the spin-up/year 0/; s/.*in year \([0-9]*\),.*/\1/' | sort -n |
    sed -n '1 { s/^/year /; s/year 0/the spin-up/; p; }'
}

# A study changes none of the ordinary columns, and locks in what a rerun gives. It warns at the
# first time that any of its runs would by itself, where an outlook's run counts in its own year.
test_a_study_of_a_drawn_scenario_agrees_with_its_runs_made_one_by_one() {
  for seed in $(seq 100); do
    scenario real "$(draw_scenario $seed)"
    snow=$((seed % 4)) melt=$((seed % 21))
    stop=$(awk '$1 == "period" { print $2; exit }' "$work/real.txt")
    scenario study "$(cat "$work/real.txt")" "usual $snow $melt" "stop_in $stop $stop 1"
    run study
    run real
    run_altered usual 1 $snow $melt
    run_altered real_melt 1 $snow real
    run_altered real_snowfall 1 real $melt
    run_altered stopped 2 $snow $melt

    expect_only_added_columns study real
    expect_cells study $stop locked_in_mm "$(columns stopped sea_so_far_mm grounding_line_m | tail -1)"

    if [ -s "$work/stopped.log" ]; then echo "in year $stop,"; fi > "$work/outlook.log"
    when=$(earliest_warning real usual real_melt real_snowfall outlook)
    if [ -n "$when" ]; then expect_warning study "$when"; else expect_no_warning study; fi
  done
}

# ---- Runs that end early ----

# Expects a scenario to be refused with this message, after its heading and before any row.
expect_refused_in_first_year() {
  fails 1 "$2" "$glacier" "$work/$1.txt" > "$work/$1.csv"
  expect_equal "$(grep -c '' "$work/$1.csv")" 1
}

test_a_year_that_only_the_usual_run_refuses_still_ends_the_table() {
  scenario bad "$walled" 'usual 100000 0' 'period 3 2 0'
  expect_refused_in_first_year bad \
    'in run 2, with the usual climate, the ice in cell 0 would be over 100 km thick'
}

# Here 60 km of snow overtops the wall.
test_an_outlook_that_is_refused_ends_the_table_though_all_four_runs_are_fine() {
  scenario bad "$walled" 'usual 60000 0' 'period 3 2 0' 'stop_in 1 1 1'
  expect_refused_in_first_year bad \
    'in the outlook from year 1, the ice moves too fast for cells this short'
}

run_tests
