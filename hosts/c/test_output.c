// Checks what the caller wrote for test_output.txt against the same run, made straight through the
// library. It shares no code with the caller, and finds each number as a reader would.
#include "check.h"
#include "glacier.h"

#include <math.h>
#include <string.h>

enum { cells = 10, years = 9 };

// The scenario's points at the center of each cell. Its last 400 m don't fill one.
static const double bed[cells] = {25, -125, -275, -425, -525, -575, -625, -675, -575, -325};
static const double sketch[cells] = {687.5, 662.5, 637.5, 612.5, 562.5,
                                     487.5, 412.5, 337.5, 325,   375};

// What the library returned for each year, starting at 1.
static glacier_Year expected[years + 1];

static glacier_Glacier make(const double *ice) {
  glacier_Settings settings = {.cell_length = 1000, .width = 15000, .softness = 2e-17,
                               .friction = 30000, .calving_thickness = 330};
  glacier_GlacierOrProblem made = glacier_Glacier_new(&settings, (glacier_F64Slice){bed, cells},
                                                      (glacier_F64Slice){ice, cells});
  CHECK(made.kind == glacier_GlacierOrProblem_ok);
  return made.ok;
}

static glacier_Year advance(glacier_Glacier *glacier, double snowfall, double ocean_melt) {
  double snow[cells], melt[cells];
  for (int i = 0; i < cells; i++) snow[i] = snowfall, melt[i] = ocean_melt;
  glacier_YearOrProblem year = glacier_Glacier_advance(glacier, (glacier_F64Slice){snow, cells},
                                                       (glacier_F64Slice){melt, cells});
  CHECK(year.kind == glacier_YearOrProblem_ok);
  return year.ok;
}

static void run_by_hand(void) {
  glacier_Glacier glacier = make(sketch);
  double settled[cells];
  for (int year = 1; year <= 2; year++) {
    glacier_Year unreported = advance(&glacier, 0.75, 1);
    for (int i = 0; i < cells; i++) settled[i] = unreported.profile.points.data[i].thickness;
    glacier_drop_Year(&unreported);
  }
  glacier_drop_Glacier(&glacier);

  glacier = make(settled);
  for (int year = 1; year <= 3; year++) expected[year] = advance(&glacier, 0.5, 2);
  for (int year = 4; year <= 7; year++) expected[year] = advance(&glacier, 0.25, 40);
  for (int year = 8; year <= 9; year++) expected[year] = advance(&glacier, 1.5, 2);
  glacier_drop_Glacier(&glacier);
}

// Returns a file's text, which lasts until the next call.
static const char *read_file(const char *path) {
  static char text[1 << 16];
  FILE *file = fopen(path, "r");
  CHECK(file);
  text[fread(text, 1, sizeof text - 1, file)] = '\0';
  CHECK(feof(file));
  fclose(file);
  return text;
}

// Returns the text that follows the first `mark`.
static const char *after(const char *text, const char *mark) {
  const char *found = strstr(text, mark);
  if (!found) fprintf(stderr, "couldn't find \"%s\"\n", mark);
  CHECK(found);
  return found + strlen(mark);
}

static void check_cell(const char *table, int year, const char *heading, double value,
                       double rounding) {
  const char *cell = table;
  for (int i = 0; i < year; i++) cell = after(cell, "\n");
  for (const char *at = table, *end = after(table, heading); at < end; at++)
    if (*at == ',') cell = after(cell, ",");

  char *end;
  bool is_right = fabs(strtod(cell, &end) - value) <= rounding && end > cell;
  if (!is_right) fprintf(stderr, "year %d's %s should be %.17g\n", year, heading, value);
  CHECK(is_right);
}

// Millimeters are printed to six figures.
static void check_millimeters(const char *table, int year, const char *heading, double value) {
  check_cell(table, year, heading, value, 5e-6 * fabs(value));
}

static void test_each_number_is_under_its_own_heading(const char *table) {
  for (int number = 1; number <= years; number++) {
    const glacier_Year *year = &expected[number];
    check_cell(table, number, "year", number, 0);
    check_cell(table, number, "grounding_line_m", year->profile.grounding_line.value, 0.5);
    check_cell(table, number, "front_m", year->profile.front.value, 0.5);
    check_cell(table, number, "ice_units", year->ice.closing, 0);
    check_cell(table, number, "snow_units", year->ice.snow, 0);
    check_cell(table, number, "melt_units", year->ice.melt, 0);
    check_cell(table, number, "iceberg_units", year->ice.icebergs, 0);
    check_cell(table, number, "above_flotation_units", year->above_flotation.closing, 0);
    check_millimeters(table, number, "sea_snow_mm", year->sea_level.snow);
    check_millimeters(table, number, "sea_flow_mm", year->sea_level.flow);
    check_millimeters(table, number, "sea_melt_mm", year->sea_level.melt);
    check_millimeters(table, number, "sea_icebergs_mm", year->sea_level.icebergs);
    check_millimeters(table, number, "sea_so_far_mm", year->sea_level_so_far);
  }

  for (int line = 0; line <= years; line++) table = after(table, "\n");
  CHECK(*table == '\0');
}

int main(int argc, char **argv) {
  CHECK(argc == 2);
  run_by_hand();

  // Otherwise two of the causes could change places unnoticed.
  glacier_SeaLevel sea = expected[4].sea_level;
  CHECK(sea.snow < 0 && sea.melt == 0 && 0 < sea.icebergs && sea.icebergs < sea.flow);

  test_each_number_is_under_its_own_heading(read_file(argv[1]));
  return 0;
}
