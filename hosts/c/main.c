// Runs a scenario file, prints a line of CSV for each year, and may draw a plot.
#include "glacier.h"
#include "plot.h"
#include "scenario.h"

#include <inttypes.h>
#include <stdio.h>
#include <stdlib.h>

static void refuse(glacier_Text message) {
  fprintf(stderr, "%.*s\n", (int)message.size, message.data);
  glacier_drop_Text(&message);
  exit(1);
}

static glacier_Glacier make_glacier(const Scenario *scenario) {
  glacier_F64Slice bed = {scenario->bed, scenario->cells};
  glacier_F64Slice thickness = {scenario->thickness, scenario->cells};
  glacier_GlacierOrProblem made = glacier_Glacier_new(&scenario->settings, bed, thickness);
  if (made.kind == glacier_GlacierOrProblem_failed) refuse(glacier_Problem_message(&made.failed));
  return made.ok;
}

// The library takes a climate for each cell. A scenario has the same one everywhere.
typedef struct {
  double *memory;  // This holds both slices, and has to be freed.
  glacier_F64Slice snowfall, melt;
} Amounts;

static Amounts spread(size_t cells, Climate climate) {
  double *snowfall = resize(NULL, 2 * cells, sizeof(double)), *melt = snowfall + cells;
  for (size_t i = 0; i < cells; i++) {
    snowfall[i] = climate.snowfall;
    melt[i] = climate.ocean_melt;
  }
  return (Amounts){snowfall, {snowfall, cells}, {melt, cells}};
}

static glacier_Year advance(glacier_Glacier *glacier, size_t cells, Climate climate) {
  Amounts amounts = spread(cells, climate);
  glacier_YearOrProblem year = glacier_Glacier_advance(glacier, amounts.snowfall, amounts.melt);
  free(amounts.memory);
  if (year.kind == glacier_YearOrProblem_failed) refuse(glacier_Problem_message(&year.failed));
  return year.ok;
}

static glacier_Study make_study(const glacier_Glacier *start, const Scenario *scenario) {
  Amounts usual = spread(scenario->cells, scenario->usual);
  glacier_StudyOrProblem made = glacier_Study_new(start, usual.snowfall, usual.melt);
  free(usual.memory);
  if (made.kind == glacier_StudyOrProblem_failed) refuse(glacier_Problem_message(&made.failed));
  return made.ok;
}

static glacier_StudyYear advance_study(glacier_Study *study, size_t cells, Climate climate) {
  Amounts real = spread(cells, climate);
  glacier_StudyYearOrRunProblem year = glacier_Study_advance(study, real.snowfall, real.melt);
  free(real.memory);
  if (year.kind == glacier_StudyYearOrRunProblem_failed)
    refuse(glacier_RunProblem_message(&year.failed));
  return year.ok;
}

// What's kept of an outlook. It's all zeros in a year that has none.
typedef struct {
  glacier_F64OrNone rise, grounding_line;
  bool has_ice_off_end;
} LockedIn;

// Looks from the end of this year to the scenario's last, if the scenario asks for that.
static LockedIn take_outlook(const glacier_Study *study, const Scenario *scenario, size_t year) {
  if (!has_outlook_in(scenario, year)) return (LockedIn){0};

  glacier_OutlookOrProblem outlook = glacier_Study_outlook(study, scenario->years - year);
  if (outlook.kind == glacier_OutlookOrProblem_failed) {
    fprintf(stderr, "in the outlook from year %zu, ", year);
    refuse(glacier_Problem_message(&outlook.failed));
  }

  LockedIn locked_in = {.rise = {true, outlook.ok.change.millimeters},
                        .grounding_line = outlook.ok.profile.grounding_line,
                        .has_ice_off_end = outlook.ok.has_ice_off_end};
  glacier_drop_Outlook(&outlook.ok);
  return locked_in;
}

// Warns the first time that ice leaves by the bed's end. The spin-up's years are all numbered 0.
static void warn_of_bed_end(size_t number, bool has_ice_off_end) {
  static bool has_warned;
  if (has_warned || !has_ice_off_end) return;
  has_warned = true;

  char when[32] = "the spin-up";
  if (number > 0) snprintf(when, sizeof when, "year %zu", number);
  fflush(stdout);  // If both go to one file, the warning mustn't split a row of the table.
  fprintf(stderr, "warning: ice left by the bed's end in %s, so the result depends on where the "
                  "bed ends\n", when);
}

// Replaces the scenario's rough sketch of the ice with what that settles into.
static void spin_up(Scenario *scenario) {
  glacier_Glacier glacier = make_glacier(scenario);
  for (int i = 0; i < scenario->spin_up.years; i++) {
    glacier_Year year = advance(&glacier, scenario->cells, scenario->spin_up.climate);
    warn_of_bed_end(0, year.off_end_units != 0);
    glacier_drop_Year(&year);
  }

  glacier_Profile settled = glacier_Glacier_profile(&glacier);
  for (size_t i = 0; i < scenario->cells; i++)
    scenario->thickness[i] = settled.points.data[i].thickness;
  glacier_drop_Profile(&settled);
  glacier_drop_Glacier(&glacier);
}

static const char heading[] =
    "year,grounding_line_m,front_m,ice_units,snow_units,melt_units,iceberg_units,"
    "above_flotation_units,sea_snow_mm,sea_flow_mm,sea_melt_mm,sea_icebergs_mm,sea_so_far_mm,"
    "off_end_units";
static const char blame_heading[] = ",blame_drift_mm,blame_ocean_mm,blame_snowfall_mm,blame_both_mm";
static const char locked_in_heading[] = ",locked_in_mm,locked_in_line_m";

static void print_distance(glacier_F64OrNone distance) {
  putchar(',');
  if (distance.is_some) printf("%.0f", distance.value);
}

static void print_year(size_t number, const glacier_Year *year) {
  glacier_Ledger ice = year->ice;
  glacier_SeaLevel sea = year->sea_level;
  printf("%zu", number);
  print_distance(year->profile.grounding_line);
  print_distance(year->profile.front);
  printf(",%" PRId64 ",%" PRId64 ",%" PRId64 ",%" PRId64 ",%" PRId64, ice.closing, ice.snow,
         ice.melt, ice.icebergs, year->above_flotation.closing);
  printf(",%g,%g,%g,%g,%g", sea.snow, sea.flow, sea.melt, sea.icebergs, year->sea_level_so_far);
  printf(",%" PRId64, year->off_end_units);
}

static void print_blame(glacier_Blame blame) {
  printf(",%g,%g,%g,%g", blame.drift.millimeters, blame.ocean.millimeters,
         blame.snowfall.millimeters, blame.both.millimeters);
}

static void print_locked_in(LockedIn locked_in) {
  putchar(',');
  if (locked_in.rise.is_some) printf("%g", locked_in.rise.value);
  print_distance(locked_in.grounding_line);
}

// Returns the year's number.
static size_t add_sample(History *history, const glacier_Year *year) {
  history->samples[history->years] =
      (Sample){year->profile.grounding_line, year->ice_lost_so_far, year->sea_level_so_far};
  return ++history->years;
}

// This and the next function run the year after those in the history, print its row and add it to
// the history. They return its profile, which is all that a year owns.
static glacier_Profile run_year(glacier_Glacier *glacier, const Scenario *scenario, Climate climate,
                                History *history) {
  glacier_Year year = advance(glacier, scenario->cells, climate);
  size_t number = add_sample(history, &year);
  print_year(number, &year);
  putchar('\n');
  warn_of_bed_end(number, year.off_end_units != 0);
  return year.profile;
}

static glacier_Profile run_study_year(glacier_Study *study, const Scenario *scenario,
                                      Climate climate, History *history) {
  glacier_StudyYear year = advance_study(study, scenario->cells, climate);
  size_t number = add_sample(history, &year.real);
  LockedIn locked_in = take_outlook(study, scenario, number);
  history->findings[number - 1] = (Finding){year.blame, locked_in.rise};
  print_year(number, &year.real);
  print_blame(year.blame);
  if (scenario->has_outlooks) print_locked_in(locked_in);
  putchar('\n');
  warn_of_bed_end(number, year.has_ice_off_end || locked_in.has_ice_off_end);
  return year.real.profile;
}

// Runs the scenario's periods, and prints each year.
static History run(const Scenario *scenario) {
  glacier_Glacier glacier = make_glacier(scenario);
  glacier_Study study;
  if (scenario->has_study) study = make_study(&glacier, scenario);

  History history = {.profiles = resize(NULL, scenario->period_count, sizeof(glacier_Profile))};
  printf("%s%s%s\n", heading, scenario->has_study ? blame_heading : "",
         scenario->has_outlooks ? locked_in_heading : "");
  for (size_t index = 0; index < scenario->period_count; index++) {
    Period period = scenario->periods[index];
    size_t end = history.years + period.years;
    history.samples = resize(history.samples, end, sizeof(Sample));
    if (scenario->has_study) history.findings = resize(history.findings, end, sizeof(Finding));
    for (int i = 0; i < period.years; i++) {
      if (i > 0) glacier_drop_Profile(&history.profiles[index]);  // Only the last one is kept.
      history.profiles[index] = scenario->has_study
                                    ? run_study_year(&study, scenario, period.climate, &history)
                                    : run_year(&glacier, scenario, period.climate, &history);
    }
  }

  if (scenario->has_study) glacier_drop_Study(&study);
  glacier_drop_Glacier(&glacier);
  return history;
}

int main(int argc, char **argv) {
  if (argc != 2 && argc != 3) {
    fputs("usage: glacier SCENARIO [PLOT.svg]\n", stderr);
    return 2;
  }

  Scenario scenario = read_scenario(argv[1]);
  spin_up(&scenario);
  History history = run(&scenario);

  int status = 0;
  if (fflush(stdout) != 0 || ferror(stdout)) {
    fputs("couldn't write the table\n", stderr);
    status = 1;
  }
  if (argc == 3 && holds_other_work(argv[2])) {
    fprintf(stderr, "%s: this isn't a plot, so it wasn't replaced\n", argv[2]);
    status = 1;
  } else if (argc == 3 && !write_plot(argv[2], &scenario, &history)) {
    perror(argv[2]);
    status = 1;
  }

  for (size_t i = 0; i < scenario.period_count; i++) glacier_drop_Profile(&history.profiles[i]);
  free(history.profiles);
  free(history.findings);
  free(history.samples);
  free_scenario(&scenario);
  return status;
}
