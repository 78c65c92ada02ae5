// Runs a scenario file, prints a line of CSV for each year, and may draw a plot.
#include "glacier.h"
#include "plot.h"
#include "scenario.h"

#include <inttypes.h>
#include <math.h>
#include <stdarg.h>
#include <stdio.h>
#include <stdlib.h>
#include <string.h>

static void refuse(glacier_Text message) {
  fprintf(stderr, "%.*s\n", (int)message.size, message.data);
  glacier_drop_Text(&message);
  exit(1);
}

static glacier_Glacier make_glacier(const Scenario *scenario) {
  glacier_F64Slice bed = {scenario->bed, scenario->cells};
  glacier_F64Slice thickness = {scenario->thickness, scenario->cells};
  glacier_GlacierOrProblem made = glacier_Glacier_new(&scenario->settings, bed, thickness);
  if (made.kind == glacier_GlacierOrProblem_failed) refuse(glacier_Problem_message(&made.failed));
  return made.ok;
}

// The library takes a climate for each cell. A scenario has the same one everywhere.
typedef struct {
  double *memory;  // This holds both slices, and has to be freed.
  glacier_F64Slice snowfall, melt;
} Amounts;

static Amounts spread(size_t cells, Climate climate) {
  double *snowfall = resize(NULL, 2 * cells, sizeof(double)), *melt = snowfall + cells;
  for (size_t i = 0; i < cells; i++) {
    snowfall[i] = climate.snowfall;
    melt[i] = climate.ocean_melt;
  }
  return (Amounts){snowfall, {snowfall, cells}, {melt, cells}};
}

static glacier_Year advance_glacier(glacier_Glacier *glacier, Amounts climate) {
  glacier_YearOrProblem year = glacier_Glacier_advance(glacier, climate.snowfall, climate.melt);
  if (year.kind == glacier_YearOrProblem_failed) refuse(glacier_Problem_message(&year.failed));
  return year.ok;
}

static glacier_Study make_study(const Scenario *scenario) {
  glacier_Glacier start = make_glacier(scenario);
  Amounts usual = spread(scenario->cells, scenario->usual);
  glacier_StudyOrProblem made = glacier_Study_new(&start, usual.snowfall, usual.melt);
  free(usual.memory);
  glacier_drop_Glacier(&start);
  if (made.kind == glacier_StudyOrProblem_failed) refuse(glacier_Problem_message(&made.failed));
  return made.ok;
}

static glacier_StudyYear advance_study(glacier_Study *study, Amounts climate) {
  glacier_StudyYearOrRunProblem year = glacier_Study_advance(study, climate.snowfall, climate.melt);
  if (year.kind == glacier_StudyYearOrRunProblem_failed)
    refuse(glacier_RunProblem_message(&year.failed));
  return year.ok;
}

// What a scenario's periods are run on: a study if it has one, and otherwise a plain glacier.
typedef struct {
  bool is_study;
  union {
    glacier_Glacier glacier;
    glacier_Study study;
  };
} Model;

static Model make_model(const Scenario *scenario) {
  if (scenario->has_study) return (Model){.is_study = true, .study = make_study(scenario)};
  return (Model){.glacier = make_glacier(scenario)};
}

static void drop_model(Model *model) {
  if (model->is_study) glacier_drop_Study(&model->study);
  else glacier_drop_Glacier(&model->glacier);
}

// All that comes of one year. The table, the warning and the plot each take what they need from it.
typedef struct {
  glacier_Year year;
  glacier_Blame blame;                          // This is all zeros with no study.
  glacier_F64OrNone locked_in, locked_in_line;  // These are none in a year with no outlook.
  bool has_ice_off_end;                         // In any of the year's runs, or in its outlook.
} Results;

static Results advance(Model *model, Amounts climate) {
  if (model->is_study) {
    glacier_StudyYear year = advance_study(&model->study, climate);
    return (Results){.year = year.real, .blame = year.blame, .has_ice_off_end = year.has_ice_off_end};
  }

  glacier_Year year = advance_glacier(&model->glacier, climate);
  return (Results){.year = year, .has_ice_off_end = year.off_end_units != 0};
}

// Looks from the end of the year with this number to the scenario's last.
static void add_outlook(Results *results, const glacier_Study *study, const Scenario *scenario,
                        size_t number) {
  glacier_OutlookOrProblem outlook = glacier_Study_outlook(study, scenario->years - number);
  if (outlook.kind == glacier_OutlookOrProblem_failed) {
    fprintf(stderr, "in the outlook from year %zu, ", number);
    refuse(glacier_Problem_message(&outlook.failed));
  }

  results->locked_in = (glacier_F64OrNone){true, outlook.ok.change.millimeters};
  results->locked_in_line = outlook.ok.profile.grounding_line;
  results->has_ice_off_end |= outlook.ok.has_ice_off_end;
  glacier_drop_Outlook(&outlook.ok);
}

// Warns that ice has left by the bed's end, unless that has been said already. `when` and what
// follows it are as for printf.
__attribute__((format(printf, 2, 3)))
static void warn_of_bed_end(bool *has_warned, const char *when, ...) {
  if (*has_warned) return;
  *has_warned = true;

  char text[32];
  va_list arguments;
  va_start(arguments, when);
  vsnprintf(text, sizeof text, when, arguments);
  va_end(arguments);

  fflush(stdout);  // If both go to one file, the warning mustn't split a row of the table.
  fprintf(stderr, "warning: ice left by the bed's end in %s, so the result depends on where the "
                  "bed ends\n", text);
}

// Replaces the scenario's rough sketch of the ice with what that settles into.
static void spin_up(Scenario *scenario, bool *has_warned) {
  glacier_Glacier glacier = make_glacier(scenario);
  Amounts climate = spread(scenario->cells, scenario->spin_up.climate);
  for (int i = 0; i < scenario->spin_up.years; i++) {
    glacier_Year year = advance_glacier(&glacier, climate);
    if (year.off_end_units != 0) warn_of_bed_end(has_warned, "the spin-up");
    glacier_drop_Year(&year);
  }
  free(climate.memory);

  glacier_Profile settled = glacier_Glacier_profile(&glacier);
  for (size_t i = 0; i < scenario->cells; i++)
    scenario->thickness[i] = settled.points.data[i].thickness;
  glacier_drop_Profile(&settled);
  glacier_drop_Glacier(&glacier);
}

static void print_heading(const Scenario *scenario) {
  printf("year,grounding_line_m,front_m,ice_units,snow_units,melt_units,iceberg_units,"
         "above_flotation_units,sea_snow_mm,sea_flow_mm,sea_melt_mm,sea_icebergs_mm,sea_so_far_mm,"
         "off_end_units");
  if (scenario->has_study) printf(",blame_drift_mm,blame_ocean_mm,blame_snowfall_mm,blame_both_mm");
  if (scenario->has_outlooks) printf(",locked_in_mm,locked_in_line_m");
  putchar('\n');
}

static void print_distance(glacier_F64OrNone distance) {
  putchar(',');
  if (distance.is_some) printf("%.0f", distance.value);
}

static void print_ordinary_columns(size_t number, const glacier_Year *year) {
  glacier_Ledger ice = year->ice;
  glacier_SeaLevel sea = year->sea_level;
  printf("%zu", number);
  print_distance(year->profile.grounding_line);
  print_distance(year->profile.front);
  printf(",%" PRId64 ",%" PRId64 ",%" PRId64 ",%" PRId64 ",%" PRId64, ice.closing, ice.snow,
         ice.melt, ice.icebergs, year->above_flotation.closing);
  printf(",%g,%g,%g,%g,%g", sea.snow, sea.flow, sea.melt, sea.icebergs, year->sea_level_so_far);
  printf(",%" PRId64, year->off_end_units);
}

static void print_blame(glacier_Blame blame) {
  printf(",%g,%g,%g,%g", blame.drift.millimeters, blame.ocean.millimeters,
         blame.snowfall.millimeters, blame.both.millimeters);
}

static void print_locked_in(const Results *results) {
  putchar(',');
  if (results->locked_in.is_some) printf("%g", results->locked_in.value);
  print_distance(results->locked_in_line);
}

static void print_row(const Scenario *scenario, size_t number, const Results *results) {
  print_ordinary_columns(number, &results->year);
  if (scenario->has_study) print_blame(results->blame);
  if (scenario->has_outlooks) print_locked_in(results);
  putchar('\n');
}

static History make_history(const Scenario *scenario) {
  return (History){.figures_per_year = scenario->has_study ? figure_count : drift_mm,
                   .profiles = resize(NULL, scenario->period_count, sizeof(glacier_Profile))};
}

static void make_room_for_years(History *history, size_t more) {
  size_t count = (history->years + more) * history->figures_per_year;
  history->figures = resize(history->figures, count, sizeof(double));
}

static double or_nan(glacier_F64OrNone number) { return number.is_some ? number.value : NAN; }

static void add_to_history(History *history, const Results *results) {
  double figures[figure_count] = {
      [grounding_line_km] = or_nan(results->year.profile.grounding_line) / 1000,
      [ice_lost_mm] = results->year.ice_lost_so_far,
      [sea_level_mm] = results->year.sea_level_so_far,
      [drift_mm] = results->blame.drift.millimeters,
      [ocean_mm] = results->blame.ocean.millimeters,
      [snowfall_mm] = results->blame.snowfall.millimeters,
      [both_mm] = results->blame.both.millimeters,
      [locked_in_mm] = or_nan(results->locked_in)};
  size_t count = history->figures_per_year;
  memcpy(&history->figures[history->years++ * count], figures, count * sizeof(double));
}

// Runs the year after those in the history, prints its row and adds it to the history. Returns its
// profile, which is all that a year owns.
static glacier_Profile run_year(Model *model, const Scenario *scenario, Amounts climate,
                                History *history, bool *has_warned) {
  size_t number = history->years + 1;
  Results results = advance(model, climate);
  if (has_outlook_in(scenario, number)) add_outlook(&results, &model->study, scenario, number);

  print_row(scenario, number, &results);
  if (results.has_ice_off_end) warn_of_bed_end(has_warned, "year %zu", number);
  add_to_history(history, &results);
  return results.year.profile;
}

// Runs the scenario's periods, and prints their table.
static History run(const Scenario *scenario, bool *has_warned) {
  Model model = make_model(scenario);
  History history = make_history(scenario);
  print_heading(scenario);
  for (size_t index = 0; index < scenario->period_count; index++) {
    Period period = scenario->periods[index];
    make_room_for_years(&history, period.years);
    Amounts climate = spread(scenario->cells, period.climate);
    for (int i = 0; i < period.years; i++) {
      if (i > 0) glacier_drop_Profile(&history.profiles[index]);  // Only the last one is kept.
      history.profiles[index] = run_year(&model, scenario, climate, &history, has_warned);
    }
    free(climate.memory);
  }

  drop_model(&model);
  return history;
}

int main(int argc, char **argv) {
  if (argc != 2 && argc != 3) {
    fputs("usage: glacier SCENARIO [PLOT.svg]\n", stderr);
    return 2;
  }

  Scenario scenario = read_scenario(argv[1]);
  bool has_warned = false;
  spin_up(&scenario, &has_warned);
  History history = run(&scenario, &has_warned);

  int status = 0;
  if (fflush(stdout) != 0 || ferror(stdout)) {
    fputs("couldn't write the table\n", stderr);
    status = 1;
  }
  if (argc == 3 && holds_other_work(argv[2])) {
    fprintf(stderr, "%s: this isn't a plot, so it wasn't replaced\n", argv[2]);
    status = 1;
  } else if (argc == 3 && !write_plot(argv[2], &scenario, &history)) {
    perror(argv[2]);
    status = 1;
  }

  for (size_t i = 0; i < scenario.period_count; i++) glacier_drop_Profile(&history.profiles[i]);
  free(history.profiles);
  free(history.figures);
  free_scenario(&scenario);
  return status;
}
