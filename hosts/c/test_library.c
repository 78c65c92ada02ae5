// Tests the library through its C header.
#include "check.h"
#include "glacier.h"

#include <math.h>
#include <stdlib.h>
#include <string.h>

static glacier_F64Slice slice(const double *data, size_t size) {
  return (glacier_F64Slice){data, size};
}

static glacier_Glacier make(glacier_Settings settings, const double *bed, const double *ice,
                            size_t cells) {
  glacier_GlacierOrProblem made =
      glacier_Glacier_new(&settings, slice(bed, cells), slice(ice, cells));
  CHECK(made.kind == glacier_GlacierOrProblem_ok);
  return made.ok;
}

// Checks each point against the rules, and returns the units of ice in all of them.
static int64_t audit(const glacier_Profile *profile) {
  int64_t units = 0;
  for (size_t i = 0; i < profile->points.size; i++) {
    glacier_Point point = profile->points.data[i];
    bool is_too_thin = point.ice_units * 917 < llround(-point.bed * 1e6) * 1028;
    CHECK(point.thickness >= 0 && llround(point.thickness * 1e6) == point.ice_units);
    CHECK((point.cover == glacier_Cover_floating) == (point.ice_units > 0 && is_too_thin));
    CHECK(point.base >= point.bed && isfinite(point.speed));
    units += point.ice_units;
  }
  return units;
}

// Runs some years, checks each one's ledger against its profile, and returns the last ledger.
static glacier_Ledger run(glacier_Glacier *glacier, const double *snow, const double *melt,
                          size_t cells, int years) {
  glacier_Profile first = glacier_Glacier_profile(glacier);
  int64_t units = audit(&first);
  glacier_drop_Profile(&first);

  glacier_Ledger ledger = {0};
  for (int i = 0; i < years; i++) {
    glacier_YearOrProblem year =
        glacier_Glacier_advance(glacier, slice(snow, cells), slice(melt, cells));
    CHECK(year.kind == glacier_YearOrProblem_ok);
    ledger = year.ok.ice;
    units += ledger.snow + ledger.melt + ledger.icebergs;
    CHECK(audit(&year.ok.profile) == units && ledger.closing == units);
    CHECK(ledger.icebergs <= year.ok.off_end_units && year.ok.off_end_units <= 0);
    glacier_drop_Year(&year.ok);
  }
  return ledger;
}

static void test_a_glacier_grows_from_snow_until_it_sheds_icebergs(void) {
  enum { cells = 60 };
  double bed[cells], ice[cells] = {0}, snow[cells], melt[cells];
  for (int i = 0; i < cells; i++) {
    bed[i] = 600 - 25 * i + 80 * sin(i);
    snow[i] = 2 - i / 31.0;
    melt[i] = i / 7.0;
  }

  glacier_Glacier glacier = make(glacier_default_settings(1000, 20000), bed, ice, cells);
  glacier_Ledger last = run(&glacier, snow, melt, cells, 2000);
  CHECK(last.snow > 0 && last.melt < 0 && last.icebergs < 0);
  glacier_drop_Glacier(&glacier);
}

static void test_a_refusal_names_its_cell_and_leaves_the_glacier_usable(void) {
  double bed[] = {10, 5}, zeros[] = {0, 0}, snow[] = {1, 1}, bad_melt[] = {0, NAN};
  glacier_Glacier glacier = make(glacier_default_settings(1000, 20000), bed, zeros, 2);
  glacier_YearOrProblem year =
      glacier_Glacier_advance(&glacier, slice(snow, 2), slice(bad_melt, 2));
  CHECK(year.kind == glacier_YearOrProblem_failed);
  CHECK(year.failed.kind == glacier_Problem_bad_ocean_melt && year.failed.bad_ocean_melt == 1);

  const char *expected = "the ocean melt in cell 1 must be from 0 to 100 km a year";
  glacier_Text message = glacier_Problem_message(&year.failed);
  CHECK(message.size == strlen(expected) && memcmp(message.data, expected, message.size) == 0);
  glacier_drop_Text(&message);

  CHECK(run(&glacier, snow, zeros, 2, 1).closing == 2000000);
  glacier_drop_Glacier(&glacier);
}

static void test_running_out_of_memory_under_try_loses_every_glacier_on_that_heap(void) {
  enum { cells = 1000 };
  static double zeros[cells];
  glacier_F64Slice none = slice(zeros, cells);
  glacier_Settings settings = glacier_default_settings(1000, 20000);
  glacier_Glacier elsewhere = make(settings, zeros, zeros, cells);

  glacier_Heap heap = {0};
  glacier_Glacier one, other;
  CHECK(glacier_TRY(&heap, one = make(settings, zeros, zeros, cells)) == glacier_RETURNED);
  CHECK(glacier_TRY(&heap, other = make(settings, zeros, zeros, cells)) == glacier_RETURNED);

  heap.limit = heap.size + 1000;
  CHECK(glacier_TRY(&heap, glacier_Glacier_advance(&one, none, none)) == glacier_OUT_OF_MEMORY);
  CHECK(heap.size == 0);
  CHECK(glacier_TRY(&heap, glacier_Glacier_profile(&other)) == glacier_HEAP_LOST);

  CHECK(run(&elsewhere, zeros, zeros, cells, 1).closing == 0);
  glacier_drop_Glacier(&elsewhere);
}

static void test_the_largest_glacier_is_counted_exactly(void) {
  enum { cells = 1000000 };
  static double bed[cells], zeros[cells], snow[cells];
  for (int i = 0; i < cells; i++) bed[i] = snow[i] = 100000;

  glacier_Glacier glacier = make(glacier_default_settings(1000, 20000), bed, zeros, cells);
  CHECK(run(&glacier, snow, zeros, cells, 1).closing == INT64_C(100000000000000000));
  glacier_drop_Glacier(&glacier);
}

static void test_the_largest_negative_snowfall_is_counted_exactly(void) {
  enum { cells = 1000000 };
  static double bed[cells], ice[cells], snow[cells], zeros[cells];
  for (int i = 0; i < cells; i++) {
    ice[i] = 100000;
    snow[i] = -100000;
  }

  // A wall of rock keeps the rest of the ice still.
  bed[cells - 1] = 100000;
  ice[cells - 1] = 0;

  glacier_Glacier glacier = make(glacier_default_settings(1000, 20000), bed, ice, cells);
  glacier_Ledger ledger = run(&glacier, snow, zeros, cells, 1);
  CHECK(ledger.snow == -INT64_C(99999900000000000) && ledger.closing == 0);
  glacier_drop_Glacier(&glacier);
}

static void test_the_largest_study_is_counted_exactly(void) {
  enum { cells = 1000000 };
  static double most[cells], zeros[cells];
  for (int i = 0; i < cells; i++) most[i] = 100000;

  // The study outlives the glacier that it's made from.
  glacier_Glacier glacier = make(glacier_default_settings(1000, 20000), most, zeros, cells);
  glacier_StudyOrProblem study = glacier_Study_new(&glacier, slice(most, cells), slice(zeros, cells));
  glacier_drop_Glacier(&glacier);
  CHECK(study.kind == glacier_StudyOrProblem_ok);

  const int64_t full = INT64_C(100000000000000000);
  glacier_StudyYearOrRunProblem year =
      glacier_Study_advance(&study.ok, slice(zeros, cells), slice(most, cells));
  CHECK(year.kind == glacier_StudyYearOrRunProblem_ok);
  glacier_Blame blame = year.ok.blame;
  CHECK(blame.drift.units == full && blame.snowfall.units == -full);
  CHECK(blame.ocean.units == 0 && blame.both.units == 0 && blame.total.units == 0);
  glacier_drop_StudyYear(&year.ok);

  glacier_OutlookOrProblem outlook = glacier_Study_outlook(&study.ok, 1);
  CHECK(outlook.kind == glacier_OutlookOrProblem_ok);
  CHECK(outlook.ok.change.units == full && audit(&outlook.ok.profile) == full);
  glacier_drop_Outlook(&outlook.ok);
  glacier_drop_Study(&study.ok);
}

// The bed and the ice at a distance from the head. Between two, they follow straight lines.
typedef struct {
  double distance, bed, ice;
} Station;

enum { stations = 6 };

// Cuts a glacier into this many cells, and returns the speed of its fastest ice.
static double top_speed(const Station shape[stations], double width, int cells) {
  static double bed[glacier_max_cells], ice[glacier_max_cells];
  double cell_length = shape[stations - 1].distance / cells;
  for (int i = 0; i < cells; i++) {
    double center = (i + 0.5) * cell_length;
    while (shape[1].distance < center) shape++;
    double part = (center - shape->distance) / (shape[1].distance - shape->distance);
    bed[i] = shape->bed + part * (shape[1].bed - shape->bed);
    ice[i] = shape->ice + part * (shape[1].ice - shape->ice);
  }

  glacier_Glacier glacier = make(glacier_default_settings(cell_length, width), bed, ice, cells);
  glacier_Profile profile = glacier_Glacier_profile(&glacier);
  double top = 0;
  for (int i = 0; i < cells; i++) top = fmax(top, fabs(profile.points.data[i].speed));
  glacier_drop_Profile(&profile);
  glacier_drop_Glacier(&glacier);
  return top;
}

static void check_finer_cells(const Station shape[stations], double width, int cells) {
  CHECK(fabs(top_speed(shape, width, cells) / top_speed(shape, width, cells / 2) - 1) < 0.02);
}

static void test_a_pinned_shelf_and_the_basin_flow_alike_in_very_short_cells(void) {
  Station pinned[] = {{0, 0, 1500},       {50e3, -500, 600},  {60e3, -900, 450},
                      {140e3, -900, 400}, {150e3, -300, 400}, {160e3, -900, 250}};
  check_finer_cells(pinned, 4e7, 10000);

  Station basin[] = {{0, 400, 1100},     {40e3, 0, 1450},    {110e3, -850, 2050},
                     {160e3, -550, 850}, {175e3, -625, 550}, {260e3, -1000, 0}};
  check_finer_cells(basin, 60000, glacier_max_cells);
}

static double sloping_bed(double distance) { return -100 - 0.004 * distance; }

// Finds where a meter of snow a year equals the flux over an unconfined grounding line, by the
// boundary layer theory of Schoof (2007).
static double schoof_grounding_line(glacier_Settings settings) {
  double factor = settings.softness * pow(917 * 9.81, 4) * pow(1 - 917.0 / 1028, 3) /
                  (64 * settings.friction);
  double distance = 20000;
  while (pow(factor, 0.75) * pow(-sloping_bed(distance) * 1028 / 917, 4.75) < distance)
    distance += 10;
  return distance;
}

static void test_the_grounding_line_settles_where_theory_puts_it(double start) {
  enum { cells = 240 };
  glacier_Settings settings = glacier_default_settings(500, 40000000);
  double bed[cells], ice[cells], snow[cells], melt[cells] = {0};
  for (int i = 0; i < cells; i++) {
    double distance = (i + 0.5) * settings.cell_length;
    bed[i] = sloping_bed(distance);
    ice[i] = distance < start ? -bed[i] * 1028 / 917 + 3 * sqrt(start - distance) : 0;
    snow[i] = 1;
  }

  glacier_Glacier glacier = make(settings, bed, ice, cells);
  run(&glacier, snow, melt, cells, 4000);
  glacier_Profile profile = glacier_Glacier_profile(&glacier);
  CHECK(profile.grounding_line.is_some);
  CHECK(fabs(profile.grounding_line.value / schoof_grounding_line(settings) - 1) < 0.02);
  glacier_drop_Profile(&profile);
  glacier_drop_Glacier(&glacier);
}

// Each power of ten in the range is as likely as any other.
static double draw(double low, double high) { return low * pow(high / low, drand48()); }

static void test_ragged_ice_on_a_rough_bed_keeps_the_rules(int seed) {
  enum { cells = 40 };
  srand48(seed);
  glacier_Settings settings = {.cell_length = draw(100, 20000), .width = draw(500, 4e7),
                               .softness = draw(1e-19, 1e-16), .friction = draw(1e3, 1e5),
                               .calving_thickness = draw(1, 500)};
  double roughness = draw(0.001, 0.05) * settings.cell_length, height = 2000 * drand48() - 1000;
  double thickest = draw(1, 2000), bed[cells], ice[cells], snow[cells], melt[cells];
  for (int i = 0; i < cells; i++) {
    height += (drand48() - 0.55) * roughness * draw(1, 20);
    bed[i] = height;
    ice[i] = drand48() < 0.2 ? 0 : draw(seed % 2 ? 1e-6 : thickest / 2, thickest);
    snow[i] = draw(1e-5, 10);
    melt[i] = draw(0.01, 200);
  }

  glacier_Glacier glacier = make(settings, bed, ice, cells);
  run(&glacier, snow, melt, cells, 100);

  // Then the air warms, and melts the top of about half of the cells.
  for (int i = 0; i < cells; i++)
    if (drand48() < 0.5) snow[i] = -draw(1e-5, 200);
  run(&glacier, snow, melt, cells, 50);
  glacier_drop_Glacier(&glacier);
}

static void test_any_smooth_glacier_flows_alike_in_shorter_cells(int seed) {
  srand48(seed);
  Station shape[stations];
  double distance = 0;
  for (int i = 0; i < stations; i++, distance += draw(5000, 50000))
    shape[i] = (Station){distance, 200 - 1200 * drand48(), draw(200, 1000)};

  double width = draw(5000, 4e7);
  check_finer_cells(shape, width, draw(8000, 200000));
}

int main(void) {
  test_a_glacier_grows_from_snow_until_it_sheds_icebergs();
  test_a_refusal_names_its_cell_and_leaves_the_glacier_usable();
  test_running_out_of_memory_under_try_loses_every_glacier_on_that_heap();
  test_the_largest_glacier_is_counted_exactly();
  test_the_largest_negative_snowfall_is_counted_exactly();
  test_the_largest_study_is_counted_exactly();
  test_a_pinned_shelf_and_the_basin_flow_alike_in_very_short_cells();
  test_the_grounding_line_settles_where_theory_puts_it(30000);
  test_the_grounding_line_settles_where_theory_puts_it(90000);
  for (int seed = 0; seed < 1000; seed++) test_ragged_ice_on_a_rough_bed_keeps_the_rules(seed);
  for (int seed = 0; seed < 70; seed++) test_any_smooth_glacier_flows_alike_in_shorter_cells(seed);
  test_any_smooth_glacier_flows_alike_in_shorter_cells(224);  // This takes over 200 rounds.
  return 0;
}
