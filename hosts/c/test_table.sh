#!/bin/sh
# Tests the caller's table and its warning, in runs that have no study.
. hosts/c/test_helpers.sh

ordinary_headings="year,grounding_line_m,front_m,ice_units,snow_units,melt_units,iceberg_units,\
above_flotation_units,sea_snow_mm,sea_flow_mm,sea_melt_mm,sea_icebergs_mm,sea_so_far_mm,\
off_end_units"

# ---- The supplied scenarios ----

# expect_history NAME CONDITION expects a table to have a row for each of its scenario's years, a
# ledger that balances in each, and an awk condition to hold. In that, `line` is each year's
# grounding line in km, and `sea` is the rise so far in mm. `nearest` and `furthest` bound the line
# over the whole run.
expect_history() {
  years=$(awk '$1 == "period" { years += $2 } END { print years }' "$work/$1.txt")
  columns "$1" year grounding_line_m sea_so_far_mm ice_units snow_units melt_units iceberg_units |
    awk -F, -v years="$years" '
      { year = $1; line[year] = $2 / 1000; sea[year] = $3; ice[year] = $4; change = $5 + $6 + $7 }
      NR > 1 && ice[year] != ice[year - 1] + change { unbalanced = 1 }
      NR == 1 || line[year] < nearest { nearest = line[year] }
      NR == 1 || line[year] > furthest { furthest = line[year] }
      END { exit unbalanced || NR != years || !('"$2"') }
    ' || fail "$1: expected $years years, a balanced ledger and $2"
}

# Runs a supplied scenario without its study. test_study.sh runs them whole, and checks that their
# studies change none of these columns.
run_supplied() {
  scenario "$1" "$(without_study "scenarios/$1.txt")"
  run "$1"
}

# Both glaciers are steady until the ocean warms in year 101. It cools again after year 200.
test_the_basin_goes_on_retreating_where_the_slope_turns_back() {
  for name in basin slope; do
    run_supplied $name
    expect_history $name '(line[100] - line[1])^2 < 0.01 && sea[100]^2 < 0.0001'
    expect_history $name 'line[200] < line[100] - 20 && sea[200] > 1'
  done
  expect_history basin 'line[1500] < line[200] - 40 && sea[1500] > sea[200] + 7'
  expect_history slope 'line[1500] > line[200] + 5 && sea[1500] < sea[500]'

  # These are the numbers in README.md, to within their last digit.
  expect_history basin '(line[100] - 169)^2 < 1 && (line[200] - 125)^2 < 1 && (line[1500] - 79)^2 < 1'
  expect_history slope '(line[100] - 169)^2 < 1 && (line[200] - 145)^2 < 1 && (line[1500] - 152)^2 < 1'
  expect_history basin '(sea[1500] - 11.3)^2 < 0.01'
  expect_history slope '(sea[1500] - 2.9)^2 < 0.01'
}

test_the_slope_recovers_only_in_part() {
  scenario slope "$(without_study scenarios/slope.txt | sed 's/1300/14800/')"
  run slope
  expect_history slope '(line[100] - 169.3)^2 < 0.01 && (line[15000] - 162.2)^2 < 0.01'
  expect_history slope 'line[14000] == line[15000] && (sea[15000] - 1.17)^2 < 0.0001'
}

test_the_basins_line_comes_back_if_its_cool_ocean_melts_a_little_less() {
  scenario basin "$(without_study scenarios/basin.txt | sed 's/ 1\.2$/ 1.0/')"
  run basin
  expect_history basin '(line[200] - 160)^2 < 1 && (line[1500] - 171)^2 < 1'
}

test_the_supplied_scenarios_differ_only_in_their_points() {
  expect_equal "$(grep -Ev '^(#|point)' scenarios/basin.txt)" \
    "$(grep -Ev '^(#|point)' scenarios/slope.txt)"
}

test_without_the_warming_neither_line_moves_far() {
  for name in basin slope; do
    scenario $name "$(without_study scenarios/$name.txt | sed 's/ 30$/ 1.2/')"
    run $name
    expect_history $name 'furthest - nearest < 5'
  done
}

test_the_supplied_shelves_end_by_themselves() {
  for name in basin slope; do
    run_supplied $name
    expect_no_warning $name
    expect_same_on_longer_bed $name
  done
}

# ---- The rows ----

test_the_small_scenario_in_the_readme_prints_what_is_shown() {
  scenario small "$(sed -n "/<<'END'$/,/^END$/p" README.md | sed '1d; $d')"
  run small
  expect_no_warning small
  expect_equal "$(grep -E '^(year|50|100),' "$work/small.csv" | cut -d, -f1-3)" \
    "$(sed -n '/^```csv$/,/^```$/p' README.md | sed '1d; $d')"
}

test_each_line_reaches_the_library_and_each_answer_is_put_in_the_right_place() {
  cp hosts/c/test_output.txt "$work/output.txt"
  plot output
  "$test_output" "$work/output.csv" "$work/output.svg"
}

test_with_no_ice_the_line_and_the_front_are_left_blank() {
  scenario bare "$bare"
  run bare
  expect_equal "$(rows bare)" '1,,,0,0,0,0,0,0,0,0,0,0,0'
}

test_a_shelf_that_nothing_holds_breaks_off_before_it_can_climb_a_beach_melt_or_gather_snow() {
  for period in '1000 0 0' '1 0 30' '1 0.5 0'; do
    scenario beach "$valley" 'point 0 10 0' 'point 500 10 0' 'point 1500 -600 300' \
      'point 2500 -600 300' 'point 3500 -600 0' 'point 9000 -600 0' "period $period"
    run beach
    case $period in
      *0.5*) expect_cells beach 1 year 1,1000,1000,500000,500000,0,-600000000,500000 ;;
      *) expect_equal "$(rows beach | head -1)" 1,,,0,0,0,-600000000,0,0,0,0,0,0,0 ;;
    esac
  done
}

test_a_negative_snowfall_takes_ice_and_raises_the_sea_under_snow() {
  scenario thaw "$on_land" 'period 2 0.5 1' 'period 3 -1 1'
  run thaw
  expect_warning thaw 'year 1'
  losing_a_meter=$(columns thaw year snow_units sea_snow_mm | sed -n 's/,-4000000,0\.000202372$//p')
  expect_equal "$(echo $losing_a_meter)" '3 4 5'
}

test_a_spin_up_can_melt_all_of_the_ice_and_leave_bare_land() {
  scenario thaw "$on_land" 'period 2 0.5 1' 'spin_up 2 -40 0'
  run thaw
  expect_cells thaw 1 year 1,,4000,2000000,2000000
}

# ---- The bed's end ----

# Expects a run to have given the same table as one with 100 km more of level bed.
expect_same_on_longer_bed() {
  awk '{ print } $1 == "point" { end = $2; bed = $3 } END { print "point", end + 1e5, bed, 0 }' \
    "$work/$1.txt" > "$work/longer.txt"
  run longer
  cmp "$work/$1.csv" "$work/longer.csv" || fail "$(cat "$work/$1.txt")"
}

test_a_bed_that_cuts_off_the_shelf_gets_a_warning_and_still_its_table_and_plot() {
  cp hosts/c/test_short_bed.txt "$work/short.txt"
  plot short
  expect_warning short 'the spin-up'
  expect_history short 'line[100] == 174.306 && line[1500] == 89.921 && (sea[1500] - 11.4)^2 < 0.01'
  expect_whole_plot short
}

# Prints when ice first left by the bed's end in a scenario that has been run, or else "never". That
# shows in a table once the spin-up is made a period.
first_time_off_end() {
  sed 's/^spin_up/period/' "$work/$1.txt" > "$work/whole.txt"
  run whole
  spin_up=$(($(rows whole | wc -l) - $(rows "$1" | wc -l)))
  columns whole year off_end_units | awk -F, -v spin_up=$spin_up '
    !when && $2 != 0 { when = $1 <= spin_up ? "the spin-up" : "year " $1 - spin_up }
    END { print when ? when : "never" }'
}

test_a_warning_names_the_first_time_and_without_one_the_beds_end_makes_no_difference() {
  for seed in $(seq 200); do
    scenario drawn "$(draw_scenario $seed)"
    run drawn
    when=$(first_time_off_end drawn)
    if [ "$when" = never ]; then
      expect_no_warning drawn
      expect_same_on_longer_bed drawn
    else
      expect_warning drawn "$when"
    fi
    echo "$when" >> "$work/times"
  done

  for when in never 'the spin-up' year; do
    [ "$(grep -c "$when" "$work/times")" -ge 20 ] || fail "too few runs of: $when"
  done
}

# ---- Runs that end early ----

too_thick='the ice in cell 0 would be over 100 km thick'

test_a_refused_year_ends_the_table_and_leaves_an_earlier_plot_as_it_was() {
  scenario walled "$walled" 'period 2 0 0'
  plot walled
  expect_whole_plot walled
  cp "$work/walled.svg" "$work/earlier.svg"

  echo 'period 1 100000 0' >> "$work/walled.txt"
  fails 1 "^$too_thick$" "$glacier" "$work/walled.txt" "$work/walled.svg" > "$work/refused.csv"
  expect_equal "$(cat "$work/refused.csv")" "$ordinary_headings
1,,1000,50000000,0,0,0,50000000,0,0,0,0,0,0
2,,1000,50000000,0,0,0,50000000,0,0,0,0,0,0"
  cmp "$work/earlier.svg" "$work/walled.svg"

  # A study also says which run it was.
  echo 'usual 0 0' >> "$work/walled.txt"
  fails 1 "^in run 1, with the real climate, $too_thick$" \
    "$glacier" "$work/walled.txt" "$work/walled.svg" > /dev/null
  cmp "$work/earlier.svg" "$work/walled.svg"
}

test_a_refused_spin_up_prints_not_even_the_heading() {
  scenario walled "$walled" 'spin_up 1 100000 0' 'period 2 0 0'
  fails 1 "^$too_thick$" "$glacier" "$work/walled.txt" > "$work/refused.csv"
  cmp /dev/null "$work/refused.csv"
}

test_the_years_before_one_that_is_refused_have_their_warning_too() {
  scenario buried 'cell_length 1000' 'width 1000' 'point 0 0 99' 'point 1000 0 99' 'period 1 0 0' \
    'period 1 1e5 0'
  fails 1 "by the bed's end in year 1," "$glacier" "$work/buried.txt" > /dev/null
  grep -q "$too_thick" "$work/error"
}

test_a_table_that_cannot_be_written_is_reported() {
  scenario bare "$bare"
  if [ -w /dev/full ]; then
    fails 1 "couldn't write the table" "$glacier" "$work/bare.txt" > /dev/full
  fi
}

run_tests
