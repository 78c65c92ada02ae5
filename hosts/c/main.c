// Runs a scenario file, and prints a line of CSV for each year.
#include "glacier.h"
#include "scenario.h"

#include <inttypes.h>
#include <stdio.h>
#include <stdlib.h>

static void refuse(const glacier_Problem *problem) {
  glacier_Text message = glacier_Problem_message(problem);
  fprintf(stderr, "%.*s\n", (int)message.size, message.data);
  glacier_drop_Text(&message);
  exit(1);
}

static glacier_Glacier make_glacier(const Scenario *scenario) {
  glacier_F64Slice bed = {scenario->bed, scenario->cells};
  glacier_F64Slice thickness = {scenario->thickness, scenario->cells};
  glacier_GlacierOrProblem made = glacier_Glacier_new(&scenario->settings, bed, thickness);
  if (made.kind == glacier_GlacierOrProblem_failed) refuse(&made.failed);
  return made.ok;
}

// The library takes a climate for each cell. A scenario has the same one everywhere.
static glacier_Year advance(glacier_Glacier *glacier, size_t cells, Period period) {
  double *snowfall = resize(NULL, 2 * cells, sizeof(double)), *melt = snowfall + cells;
  for (size_t i = 0; i < cells; i++) {
    snowfall[i] = period.snowfall;
    melt[i] = period.ocean_melt;
  }

  glacier_YearOrProblem year = glacier_Glacier_advance(glacier, (glacier_F64Slice){snowfall, cells},
                                                       (glacier_F64Slice){melt, cells});
  free(snowfall);
  if (year.kind == glacier_YearOrProblem_failed) refuse(&year.failed);
  return year.ok;
}

// Replaces the scenario's rough sketch of the ice with what that settles into.
static void spin_up(Scenario *scenario) {
  glacier_Glacier glacier = make_glacier(scenario);
  for (int i = 0; i < scenario->spin_up.years; i++) {
    glacier_Year year = advance(&glacier, scenario->cells, scenario->spin_up);
    glacier_drop_Year(&year);
  }

  glacier_Profile settled = glacier_Glacier_profile(&glacier);
  for (size_t i = 0; i < scenario->cells; i++)
    scenario->thickness[i] = settled.points.data[i].thickness;
  glacier_drop_Profile(&settled);
  glacier_drop_Glacier(&glacier);
}

static const char heading[] =
    "year,grounding_line_m,front_m,ice_units,snow_units,melt_units,iceberg_units,"
    "above_flotation_units,sea_snow_mm,sea_flow_mm,sea_melt_mm,sea_icebergs_mm,sea_so_far_mm";

static void print_distance(glacier_F64OrNone distance) {
  putchar(',');
  if (distance.is_some) printf("%.0f", distance.value);
}

static void print_year(long number, const glacier_Year *year) {
  glacier_Ledger ice = year->ice;
  glacier_SeaLevel sea = year->sea_level;
  printf("%ld", number);
  print_distance(year->profile.grounding_line);
  print_distance(year->profile.front);
  printf(",%" PRId64 ",%" PRId64 ",%" PRId64 ",%" PRId64 ",%" PRId64, ice.closing, ice.snow,
         ice.melt, ice.icebergs, year->above_flotation.closing);
  printf(",%g,%g,%g,%g,%g\n", sea.snow, sea.flow, sea.melt, sea.icebergs, year->sea_level_so_far);
}

int main(int argc, char **argv) {
  if (argc != 2) {
    fputs("usage: glacier SCENARIO\n", stderr);
    return 2;
  }

  Scenario scenario = read_scenario(argv[1]);
  spin_up(&scenario);
  glacier_Glacier glacier = make_glacier(&scenario);

  puts(heading);
  long number = 0;
  for (size_t period = 0; period < scenario.period_count; period++) {
    for (int i = 0; i < scenario.periods[period].years; i++) {
      glacier_Year year = advance(&glacier, scenario.cells, scenario.periods[period]);
      print_year(++number, &year);
      glacier_drop_Year(&year);
    }
  }

  glacier_drop_Glacier(&glacier);
  free_scenario(&scenario);
  if (fflush(stdout) != 0 || ferror(stdout)) {
    fputs("couldn't write the table\n", stderr);
    return 1;
  }
  return 0;
}
