// Checks what the caller wrote for test_output.txt against the same run, made straight through the
// library. It shares no code with the caller, and finds each number as a reader would.
#include "check.h"
#include "glacier.h"

#include <math.h>
#include <string.h>

enum { cells = 10, years = 9 };

// The scenario's points at the center of each cell. Its last 400 m don't fill one.
static const double bed[cells] = {25, -125, -275, -425, -525, -575, -625, -675, -575, -325};
static const double sketch[cells] = {687.5, 662.5, 637.5, 612.5, 562.5,
                                     487.5, 412.5, 337.5, 325,   375};

// What the library returned for each year, starting at 1.
static glacier_Year expected[years + 1];

// With the line `usual 0.6 3`, these are each year's four parts of the blame, in millimeters.
enum { drift, ocean, snowfall, both, parts };
static double expected_blame[years + 1][parts];

// With `stop_in 2 9 3` too, these are the ends of the runs whose usual climate returns after a year.
enum { first_stop = 2, stop_step = 3 };
static glacier_Year expected_outlook[years + 1];

static glacier_Glacier make(const double *ice) {
  glacier_Settings settings = {.cell_length = 1000, .width = 15000, .softness = 2e-17,
                               .friction = 30000, .calving_thickness = 330};
  glacier_GlacierOrProblem made = glacier_Glacier_new(&settings, (glacier_F64Slice){bed, cells},
                                                      (glacier_F64Slice){ice, cells});
  CHECK(made.kind == glacier_GlacierOrProblem_ok);
  return made.ok;
}

static glacier_Year advance(glacier_Glacier *glacier, double snowfall, double ocean_melt) {
  double snow[cells], melt[cells];
  for (int i = 0; i < cells; i++) snow[i] = snowfall, melt[i] = ocean_melt;
  glacier_YearOrProblem year = glacier_Glacier_advance(glacier, (glacier_F64Slice){snow, cells},
                                                       (glacier_F64Slice){melt, cells});
  CHECK(year.kind == glacier_YearOrProblem_ok);
  return year.ok;
}

static double real_snowfall(int year) { return year <= 3 ? 0.5 : year <= 7 ? 0.25 : 1.5; }
static double real_melt(int year) { return 4 <= year && year <= 7 ? 40 : 2; }

static double rise_after(glacier_Glacier *glacier, double snowfall, double ocean_melt) {
  glacier_Year year = advance(glacier, snowfall, ocean_melt);
  double rise = year.sea_level_so_far;
  glacier_drop_Year(&year);
  return rise;
}

// This uses plain glaciers, and not the library's study.
static void study_by_hand(const double *settled) {
  glacier_Glacier usual = make(settled), melted = make(settled), snowed = make(settled);
  for (int year = 1; year <= years; year++) {
    double *blame = expected_blame[year];
    blame[drift] = rise_after(&usual, 0.6, 3);
    blame[ocean] = rise_after(&melted, 0.6, real_melt(year)) - blame[drift];
    blame[snowfall] = rise_after(&snowed, real_snowfall(year), 3) - blame[drift];
    blame[both] = expected[year].sea_level_so_far - blame[drift] - blame[ocean] - blame[snowfall];
  }
  glacier_drop_Glacier(&usual);
  glacier_drop_Glacier(&melted);
  glacier_drop_Glacier(&snowed);
}

static void look_out_by_hand(const double *settled, int stop) {
  glacier_Glacier glacier = make(settled);
  for (int year = 1; year <= stop; year++) rise_after(&glacier, real_snowfall(year), real_melt(year));
  for (int year = stop + 1; year < years; year++) rise_after(&glacier, 0.6, 3);
  expected_outlook[stop] = advance(&glacier, 0.6, 3);
  glacier_drop_Glacier(&glacier);
}

static void run_by_hand(void) {
  glacier_Glacier glacier = make(sketch);
  double settled[cells];
  for (int year = 1; year <= 2; year++) {
    glacier_Year unreported = advance(&glacier, 0.75, 1);
    for (int i = 0; i < cells; i++) settled[i] = unreported.profile.points.data[i].thickness;
    glacier_drop_Year(&unreported);
  }
  glacier_drop_Glacier(&glacier);

  glacier = make(settled);
  for (int year = 1; year <= years; year++)
    expected[year] = advance(&glacier, real_snowfall(year), real_melt(year));
  glacier_drop_Glacier(&glacier);
  study_by_hand(settled);
  for (int stop = first_stop; stop < years; stop += stop_step) look_out_by_hand(settled, stop);
}

// Returns a file's text, which lasts until the next call.
static const char *read_file(const char *path) {
  static char text[1 << 16];
  FILE *file = fopen(path, "r");
  CHECK(file);
  text[fread(text, 1, sizeof text - 1, file)] = '\0';
  CHECK(feof(file));
  fclose(file);
  return text;
}

// Returns the text that follows the first `mark`.
static const char *after(const char *text, const char *mark) {
  const char *found = strstr(text, mark);
  if (!found) fprintf(stderr, "couldn't find \"%s\"\n", mark);
  CHECK(found);
  return found + strlen(mark);
}

static void check_cell(const char *table, int year, const char *heading, double value,
                       double rounding) {
  const char *cell = table;
  for (int i = 0; i < year; i++) cell = after(cell, "\n");
  for (const char *at = table, *end = after(table, heading); at < end; at++)
    if (*at == ',') cell = after(cell, ",");

  char *end;
  bool is_right = fabs(strtod(cell, &end) - value) <= rounding && end > cell;
  if (!is_right) fprintf(stderr, "year %d's %s should be %.17g\n", year, heading, value);
  CHECK(is_right);
}

// Millimeters are printed to six figures.
static void check_millimeters(const char *table, int year, const char *heading, double value) {
  check_cell(table, year, heading, value, 5e-6 * fabs(value));
}

static void test_each_number_is_under_its_own_heading(const char *table) {
  for (int number = 1; number <= years; number++) {
    const glacier_Year *year = &expected[number];
    check_cell(table, number, "year", number, 0);
    check_cell(table, number, "grounding_line_m", year->profile.grounding_line.value, 0.5);
    check_cell(table, number, "front_m", year->profile.front.value, 0.5);
    check_cell(table, number, "ice_units", year->ice.closing, 0);
    check_cell(table, number, "snow_units", year->ice.snow, 0);
    check_cell(table, number, "melt_units", year->ice.melt, 0);
    check_cell(table, number, "iceberg_units", year->ice.icebergs, 0);
    check_cell(table, number, "above_flotation_units", year->above_flotation.closing, 0);
    check_millimeters(table, number, "sea_snow_mm", year->sea_level.snow);
    check_millimeters(table, number, "sea_flow_mm", year->sea_level.flow);
    check_millimeters(table, number, "sea_melt_mm", year->sea_level.melt);
    check_millimeters(table, number, "sea_icebergs_mm", year->sea_level.icebergs);
    check_millimeters(table, number, "sea_so_far_mm", year->sea_level_so_far);
    check_cell(table, number, "off_end_units", year->off_end_units, 0);
  }

  for (int line = 0; line <= years; line++) table = after(table, "\n");
  CHECK(*table == '\0');
}

static void test_each_part_of_the_blame_is_under_its_own_heading(const char *table) {
  const char *headings[] = {"blame_drift_mm", "blame_ocean_mm", "blame_snowfall_mm", "blame_both_mm"};
  for (int year = 1; year <= years; year++)
    for (int part = 0; part < parts; part++)
      check_millimeters(table, year, headings[part], expected_blame[year][part]);
}

static void test_each_outlook_is_in_its_own_row(const char *table) {
  for (int stop = first_stop; stop < years; stop += stop_step) {
    const glacier_Year *end = &expected_outlook[stop];
    check_millimeters(table, stop, "locked_in_mm", end->sea_level_so_far);
    check_cell(table, stop, "locked_in_line_m", end->profile.grounding_line.value, 0.5);
  }
}

// Two labeled ticks, which give the place on the page of any value.
typedef struct {
  double values[2], places[2];
} Axis;

typedef struct {
  const char *svg;  // Everything after its axes.
  Axis x, y;
  double top, height;
} Chart;

typedef struct {
  double x, y;
} Vertex;

// Keeps the first tick and the last.
static void add_tick(Axis *axis, double value, double place) {
  int end = axis->places[0] != 0;
  axis->values[end] = value;
  axis->places[end] = place;
}

static double place_of(Axis axis, double value) {
  double part = (value - axis.values[0]) / (axis.values[1] - axis.values[0]);
  return axis.places[0] + part * (axis.places[1] - axis.places[0]);
}

static Chart find_chart(const char *svg, const char *title) {
  Chart chart = {.svg = after(after(svg, title), "\n")};
  const char *tick = "<text x='%lf' y='%lf' text-anchor='%7[a-z]' fill='#555'>%lf";
  char anchor[8];
  for (double x, y, value; sscanf(chart.svg, tick, &x, &y, anchor, &value) == 4;) {
    if (!strcmp(anchor, "middle")) add_tick(&chart.x, value, x);
    else add_tick(&chart.y, value, y - 4);  // A label's baseline is just below its tick.
    chart.svg = after(chart.svg, "\n");
  }
  CHECK(chart.x.places[0] < chart.x.places[1] && chart.y.places[0] > chart.y.places[1]);
  const char *frame = "<rect x='%*f' y='%lf' width='%*f' height='%lf'";
  CHECK(sscanf(chart.svg, frame, &chart.top, &chart.height) == 2);
  return chart;
}

// Returns where a label's color begins, with its #.
static const char *color_of(Chart chart, const char *label) {
  return after(chart.svg, label) - strlen(label) - strlen("#123456'>");
}

// Returns the first line in the chart that has the same color as this label.
static const char *line_labeled(Chart chart, const char *label) {
  char line[32];
  snprintf(line, sizeof line, "<polyline stroke='%.7s'", color_of(chart, label));
  return after(chart.svg, line);
}

// Reads up to `limit` of a line's vertices, as places on the page, and returns how many it has.
static int read_line(const char *line, Vertex *vertices, int limit) {
  const char *at = after(line, "points='");
  int count = 0;
  for (; *at != '\''; at = after(at, " "), count++)
    CHECK(count < limit && sscanf(at, "%lf,%lf", &vertices[count].x, &vertices[count].y) == 2);
  return count;
}

// The ticks and the vertices are both rounded to a tenth of a pixel.
static bool is_at(Axis axis, double place, double value) {
  return fabs(place - place_of(axis, value)) < 0.25;
}

static bool shows(Chart chart, Vertex vertex, double x, double y) {
  bool is_in_frame = chart.top <= vertex.y && vertex.y <= chart.top + chart.height;
  return is_in_frame && is_at(chart.x, vertex.x, x) && is_at(chart.y, vertex.y, y);
}

// Only the second period is warm.
static void check_warm_years(Chart chart) {
  Vertex corners[4];
  const char *band = after(chart.svg, "fill='#fde3d0'"), *another = strstr(band, "fill='#fde3d0'");
  CHECK(read_line(band, corners, 4) == 4);
  CHECK(is_at(chart.x, corners[0].x, 3) && is_at(chart.x, corners[3].x, 7));
  CHECK(!another || another > after(band, "<rect"));  // That's in the next chart.
}

static void test_the_plot_separates_the_ice_that_raises_the_sea(const char *svg) {
  Chart chart = find_chart(svg, "Ice lost in mm of sea level, by year");
  Vertex all[years], part[years];
  CHECK(read_line(line_labeled(chart, "all of it"), all, years) == years);
  CHECK(read_line(line_labeled(chart, "the part that raises the sea"), part, years) == years);
  for (int year = 1; year <= years; year++) {
    CHECK(shows(chart, all[year - 1], year, expected[year].ice_lost_so_far));
    CHECK(shows(chart, part[year - 1], year, expected[year].sea_level_so_far));
  }
  check_warm_years(chart);
}

static void test_the_plot_marks_each_locked_in_rise(const char *svg) {
  Chart chart = find_chart(svg, "Ice lost in mm of sea level, by year");
  char mark[32];
  snprintf(mark, sizeof mark, "<circle fill='%.7s'", color_of(chart, "locked in"));

  const char *at = chart.svg;
  for (int stop = first_stop; stop < years; stop += stop_step) {
    at = after(at, mark);
    Vertex center = {atof(after(at, "cx='")), atof(after(at, "cy='"))};
    CHECK(shows(chart, center, stop, expected_outlook[stop].sea_level_so_far));
  }
  CHECK(!strstr(at, "<circle"));
}

static void test_the_plot_shows_each_part_of_the_blame(const char *svg) {
  Chart chart = find_chart(svg, "What's to blame for the rise in mm, by year");
  const char *labels[] = {"drift", "ocean", "snowfall", "both"};
  for (int part = 0; part < parts; part++) {
    Vertex line[years];
    CHECK(read_line(line_labeled(chart, labels[part]), line, years) == years);
    for (int year = 1; year <= years; year++)
      CHECK(shows(chart, line[year - 1], year, expected_blame[year][part]));
  }
  check_warm_years(chart);

  // It has a place of its own on the page, with room for its title and its years.
  Chart above = find_chart(svg, "Ice lost in mm of sea level, by year");
  CHECK(above.top + above.height + 50 < chart.top);
  CHECK(chart.top + chart.height + 25 < atof(after(svg, "height='")));
}

static void test_the_plot_follows_the_grounding_line(const char *svg) {
  Chart chart = find_chart(svg, "Where the ice lifts off the bed in km, by year");
  Vertex line[years];
  CHECK(read_line(after(chart.svg, "<polyline stroke='#"), line, years) == years);
  for (int year = 1; year <= years; year++)
    CHECK(shows(chart, line[year - 1], year, expected[year].profile.grounding_line.value / 1000));
  check_warm_years(chart);
}

// An outline runs from the head toward the sea along the surface, and back along the base.
static void test_the_plot_outlines_the_ice(const char *svg, const char *label, int year) {
  Chart chart = find_chart(svg, "Height in m, by km from the head");
  Vertex outline[2 * cells + 2];
  int count = read_line(line_labeled(chart, label), outline, 2 * cells + 2);
  CHECK(count == 2 * expected[year].profile.front.value / 1000 + 2);

  const glacier_Point *points = expected[year].profile.points.data;
  CHECK(shows(chart, outline[0], 0, points[0].surface));
  CHECK(shows(chart, outline[count - 1], 0, points[0].base));
  for (int i = 0; i < count / 2 - 1; i++) {
    CHECK(shows(chart, outline[i + 1], i + 0.5, points[i].surface));
    CHECK(shows(chart, outline[count - 2 - i], i + 0.5, points[i].base));
  }
}

static void test_the_plot_shows_the_bed_and_the_sea(const char *svg) {
  Chart chart = find_chart(svg, "Height in m, by km from the head");
  Vertex rock[cells + 4], water[4];
  CHECK(read_line(after(chart.svg, "fill='#b5a48f'"), rock, cells + 4) == cells + 4);
  for (int i = 0; i < cells; i++) CHECK(shows(chart, rock[i + 2], i + 0.5, bed[i]));
  CHECK(shows(chart, rock[1], 0, bed[0]) && shows(chart, rock[cells + 2], cells, bed[cells - 1]));

  CHECK(read_line(after(chart.svg, "fill='#a9cfe6'"), water, 4) == 4);
  CHECK(shows(chart, water[1], 0, 0) && shows(chart, water[2], cells, 0));
}

// The arguments are the table, the plot, and the word "study" if the scenario had both such lines.
int main(int argc, char **argv) {
  CHECK(argc == 3 || argc == 4);
  bool has_study = argc == 4;
  run_by_hand();

  // Otherwise two of the causes could change places unnoticed.
  glacier_SeaLevel sea = expected[4].sea_level;
  CHECK(sea.snow < 0 && sea.melt == 0 && 0 < sea.icebergs && sea.icebergs < sea.flow);

  const char *table = read_file(argv[1]);
  test_each_number_is_under_its_own_heading(table);
  if (has_study) {
    test_each_part_of_the_blame_is_under_its_own_heading(table);
    test_each_outlook_is_in_its_own_row(table);
  }

  const char *svg = read_file(argv[2]);
  test_the_plot_separates_the_ice_that_raises_the_sea(svg);
  test_the_plot_follows_the_grounding_line(svg);
  test_the_plot_outlines_the_ice(svg, "year 3", 3);
  test_the_plot_outlines_the_ice(svg, "year 7", 7);
  test_the_plot_outlines_the_ice(svg, "year 9", 9);
  test_the_plot_shows_the_bed_and_the_sea(svg);
  if (has_study) {
    test_the_plot_shows_each_part_of_the_blame(svg);
    test_the_plot_marks_each_locked_in_rise(svg);
  } else {
    CHECK(!strstr(svg, "blame") && !strstr(svg, "locked in"));
  }
  return 0;
}
