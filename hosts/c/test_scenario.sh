#!/bin/sh
# Tests how the caller reads a scenario file, and which files it refuses.
. hosts/c/test_helpers.sh

# This has every kind of line but a study's.
full=hosts/c/test_output.txt
full_lines=$(grep -c '' $full)

# ---- The file ----

test_the_caller_needs_a_file_that_it_can_read() {
  fails 2 'usage' "$glacier"
  fails 1 'missing.txt' "$glacier" "$work/missing.txt"
}

# Expects a bare bed at sea level, given by these lines, to have this many cells. It counts them by
# the ice that a meter of snow leaves.
expect_cell_count() {
  printf "$1width 1000\nperiod 1 1 0\n" > "$work/small.txt"
  run small
  expect_cells small 1 ice_units $(($2 * 1000000))
}

test_a_file_may_have_tabs_and_windows_line_ends() {
  expect_cell_count 'cell_length\t1000\r\npoint 0 0 0\r\n\r\npoint 2000 0 0\r\n' 2
}

test_a_byte_order_mark_is_ignored_before_any_kind_of_first_line_and_nowhere_else() {
  mark=$(printf '\357\273\277')
  scenario plain "$plain"
  run plain
  for start in '' '# A comment.\n' '\n' ' softness 1e-17\n'; do
    printf "$mark$start%s\n" "$plain" > "$work/marked.txt"
    run marked
    cmp "$work/plain.csv" "$work/marked.csv"
  done

  for at in 2 3 4 5; do
    scenario bad "$(echo "$plain" | sed "${at}s/^/$mark/")"
    refused_at bad $at 'unknown name'
  done
}

# Edits the basin scenario with a sed command, and expects it to be refused with a message.
edit_is_refused() {
  sed "$1" scenarios/basin.txt > "$work/bad.txt"
  fails 1 "$2" "$glacier" "$work/bad.txt" > /dev/null
}

test_a_line_needs_a_known_name_and_the_right_numbers() {
  edit_is_refused 's/^width/breadth/' 'bad.txt:5: unknown name'
  edit_is_refused 's/^width.*/width/' 'bad.txt:5: unknown name, or the wrong count'
  edit_is_refused 's/^width.*/width 1 2/' 'bad.txt:5: unknown name, or the wrong count'
  edit_is_refused 's/^width.*/width 60km/' 'bad.txt:5: expected a number'
  edit_is_refused 's/^width.*/width nan/' 'bad.txt:5: expected a number'
  edit_is_refused 's/^period.*/& 1/' 'bad.txt:18: too many numbers'
}

test_a_scenario_needs_a_width_and_a_period() {
  edit_is_refused '/^width/d' 'the width must be above 0'
  edit_is_refused '/^period/d' 'a scenario needs'
}

# ---- Settings ----

test_any_setting_is_refused_the_second_time_wherever_that_is_and_whatever_it_says() {
  scenario bad "$plain" 'width 20000'
  refused_at bad 6 'this setting was already given'

  for at in $(awk '{ sub(/#.*/, "") } NF == 2 { print NR }' $full); do
    for again in "$(sed -n ${at}p $full)" "$(awk -v at=$at 'NR == at { print $1, 0 }' $full)"; do
      scenario bad "$again" "$(cat $full)"
      refused_at bad $((at + 1)) 'this setting was already given'
      scenario bad "$(cat $full)" "$again"
      refused_at bad $((full_lines + 1)) 'this setting was already given'
    done
  done
}

# ---- The bed ----

test_the_points_run_from_the_head_toward_the_sea() {
  edit_is_refused '/^point  *0 /d' 'bad.txt:8: the points must start at 0'
  edit_is_refused 's/110000/10000/' 'bad.txt:10: the points must start at 0 and run toward the sea'
  edit_is_refused 's/110000/40000/' 'bad.txt:10: the points must start at 0 and run toward the sea'
}

test_the_bed_has_every_cell_that_fits_even_if_dividing_its_length_comes_out_just_short() {
  expect_cell_count 'cell_length 0.1\npoint 0 0 0\npoint 0.3 0 0\n' 3
  expect_cell_count 'cell_length 0.1\npoint 0 0 0\npoint 0.299 0 0\n' 2
}

test_points_may_be_closer_together_than_cells() {
  expect_cell_count 'cell_length 1000\npoint 0 0 9\npoint 1 0 5\npoint 2 0 0\npoint 2000 0 0\n' 2
}

test_a_bed_has_from_one_cell_to_a_million() {
  edit_is_refused 's/^cell_length.*/cell_length 0.01/' 'too few or too many cells'
  edit_is_refused 's/^cell_length.*/cell_length 500000/' 'too few or too many cells'
}

# ---- Periods and amounts of ice ----

test_a_periods_years_are_a_whole_number_that_fits_an_int() {
  for years in 0 0.5 1.5 2147483648; do
    edit_is_refused "s/1300/$years/" 'the years must be a whole number'
  done
}

test_there_is_only_one_spin_up() {
  edit_is_refused 's/^period/spin_up/' 'bad.txt:18: there can be only one spin_up'
}

test_a_bad_amount_is_refused_with_its_line_and_its_limits() {
  edit_is_refused 's/0\.55/-100001/' 'bad.txt:17: the snowfall must be'
  scenario bad "$on_land" 'period 2 0.5 1' 'period 3 -100001 1'
  refused_at bad 6 'the snowfall must be from -100 km to 100 km a year'
  scenario bad "$on_land" 'period 2 0.5 1' 'period 3 -1 -1'
  refused_at bad 6 'the ocean melt must be from 0 to 100 km a year'
  scenario bad "$plain" 'period 3 0.5 -1'
  refused_at bad 6 'the ocean melt must be from 0 to 100 km a year'
  scenario bad "$(echo "$plain" | sed 's/-600 0/-600 -50/')"
  refused_at bad 4 'the thickness must be from 0 to 100 km'
}

# Prints the line, the field and the name of each amount of ice in the full scenario.
amounts_of_ice() {
  awk '
    $1 == "point" { print NR, 4, "thickness" }
    $1 == "spin_up" || $1 == "period" { print NR, 3, "snowfall"; print NR, 4, "ocean melt" }
  ' $full
}

# with_field LINE FIELD TEXT prints the full scenario with that one field replaced.
with_field() {
  awk -v at="$1" -v field="$2" -v text="$3" 'NR == at { $field = text "" } { print }' $full
}

# With a good amount, reading goes on to a bad line at the file's end.
test_any_amount_is_refused_just_if_it_is_outside_its_limits() {
  amounts_of_ice | while read -r at field name; do
    for amount in -1e300 -100000.0000001 -100000 -50 -1e-9 -0 0 1e-9 100000 100000.0000001 1e300; do
      scenario bad "$(with_field $at $field $amount)" nonsense
      case $name:$amount in
        *:-0 | *:0 | *:1e-9 | *:100000 | snowfall:-100000 | snowfall:-50 | snowfall:-1e-9)
          refused_at bad $((full_lines + 1)) 'unknown name' ;;
        snowfall:*) refused_at bad $at 'the snowfall must be from -100 km to 100 km' ;;
        *) refused_at bad $at "the $name must be from 0 to 100 km" ;;
      esac
    done
  done
}

# ---- A study's lines ----

test_there_is_one_usual_line_with_two_numbers() {
  scenario bad "$plain" 'usual 0.5 1' 'usual 0.5 1'
  refused_at bad 7 'there can be only one usual'
  for line in 'usual' 'usual 1' 'usual 1 1 1'; do
    scenario bad "$plain" "$line"
    refused_at bad 6 'unknown name, or the wrong count'
  done
}

# With good amounts, reading goes on to the next line.
test_the_usual_amounts_have_a_periods_limits() {
  for amount in -1e300 -100000.0000001 100000.0000001; do
    scenario bad "$plain" "usual $amount 1"
    refused_at bad 6 'the snowfall must be from -100 km to 100 km'
  done
  for amount in -1e300 -1e-9 100000.0000001; do
    scenario bad "$plain" "usual 1 $amount"
    refused_at bad 6 'the ocean melt must be from 0 to 100 km'
  done
  for amounts in '0 0' '100000 100000' '-1e-9 1' '-100000 1'; do
    scenario bad "$plain" "usual $amounts" nonsense
    refused_at bad 7 'unknown name'
  done
}

test_there_is_one_stop_in_line_and_it_needs_one_usual_line() {
  scenario bad "$marine" 'stop_in 1 3 2' 'period 3 0.5 1'
  refused_at bad 5 'stop_in needs a usual line'
  for name_and_numbers in 'usual 0.5 1' 'stop_in 1 3 2'; do
    scenario bad "$marine" 'stop_in 1 3 2' 'period 3 0.5 1' 'usual 0.5 1' "$name_and_numbers"
    refused_at bad 8 "there can be only one ${name_and_numbers%% *}"
  done
}

test_stop_in_is_checked_only_once_the_rest_of_the_file_is_found_good() {
  scenario bad "$walled" 'stop_in 1 1 1' 'period 2 0 0' nonsense
  refused_at bad 9 'unknown name'
  scenario bad "$walled" 'stop_in 1 1 1' 'period 2 0 0'
  refused_at bad 7 'stop_in needs a usual line'

  scenario bad "$walled" 'stop_in 1 1 1'
  fails 1 'bad.txt: a scenario needs a cell_length above 0, two points and a period$' \
    "$glacier" "$work/bad.txt" > "$work/refused.csv"
  cmp /dev/null "$work/refused.csv"
}

# The spin-up's years aren't among them.
test_stop_in_needs_whole_numbers_within_the_scenarios_years() {
  for case in '1 4 2:the last year is after' '1 1e300 1:the last year is after' \
    '2 1 1:the first year must' '0 3 1:the first year must' '-1e300 3 1:the first year must' \
    '1 3 0:the step must' '1 3 -1:the step must' '1 3:unknown name' '1 3 inf:expected a number' \
    '1.5 3 1:.* whole numbers' '1 2.5 1:.* whole numbers' '1 3 1.5:.* whole numbers'; do
    scenario bad "$marine" "stop_in ${case%:*}" 'period 3 0.5 1' 'usual 0.5 1' 'spin_up 9 0.5 1'
    refused_at bad 5 "${case#*:}"
  done
}

run_tests
