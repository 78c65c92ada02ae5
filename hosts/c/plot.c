#include "plot.h"

#include <math.h>
#include <stdio.h>
#include <string.h>
#include <sys/stat.h>

enum { left = 70, width = 800 };

typedef struct {
  double low, high;
} Range;

// A chart's place on the page, and the values that it spans.
typedef struct {
  FILE *file;
  double top, height;
  Range x, y;
} Chart;

// A NAN leaves the range as it is.
static void widen(Range *range, double value) {
  *range = (Range){fmin(range->low, value), fmax(range->high, value)};
}

static double page_x(const Chart *chart, double x) {
  return left + width * (x - chart->x.low) / (chart->x.high - chart->x.low);
}

static double page_y(const Chart *chart, double y) {
  return chart->top + chart->height * (chart->y.high - y) / (chart->y.high - chart->y.low);
}

static void vertex(const Chart *chart, double x, double y) {
  fprintf(chart->file, "%.1f,%.1f ", page_x(chart, x), page_y(chart, y));
}

static void begin_line(const Chart *chart, const char *stroke, const char *fill) {
  fprintf(chart->file, "<polyline stroke='%s' stroke-width='1.5' fill='%s' points='", stroke, fill);
}

static void end_line(const Chart *chart) { fputs("'/>\n", chart->file); }

static void label(const Chart *chart, double x, double y, const char *anchor, const char *color,
                  const char *text) {
  fprintf(chart->file, "<text x='%.1f' y='%.1f' text-anchor='%s' fill='%s'>%s</text>\n", x, y,
          anchor, color, text);
}

// Returns a round step that cuts the range into a few parts.
static double tick_step(Range range) {
  double rough = (range.high - range.low) / 4, power = pow(10, floor(log10(rough)));
  return power * (rough >= 5 * power ? 5 : rough >= 2 * power ? 2 : 1);
}

// Adds a margin to the chart's range, and draws its title and axes.
static void draw_frame(Chart *chart, const char *title) {
  if (chart->y.low > chart->y.high) chart->y = (Range){0, 0};
  double margin = fmax(0.06 * (chart->y.high - chart->y.low), 0.001 * fabs(chart->y.high));
  if (margin == 0) margin = 1;
  chart->y = (Range){chart->y.low - margin, chart->y.high + margin};

  char text[32];
  label(chart, left, chart->top - 12, "start", "black", title);
  for (double step = tick_step(chart->x), i = 0; i * step <= chart->x.high; i++) {
    snprintf(text, sizeof text, "%g", i * step);
    label(chart, page_x(chart, i * step), chart->top + chart->height + 18, "middle", "#555", text);
  }
  for (double step = tick_step(chart->y), i = floor(chart->y.low / step) + 1;
       i * step <= chart->y.high; i++) {
    snprintf(text, sizeof text, "%g", i * step);
    label(chart, left - 8, page_y(chart, i * step) + 4, "end", "#555", text);
  }
  fprintf(chart->file, "<rect x='%d' y='%g' width='%d' height='%g' fill='none' stroke='#aaa'/>\n",
          left, chart->top, width, chart->height);
}

// Fills the chart from its bottom up to `y`.
static void shade(const Chart *chart, Range x, double y, const char *color) {
  begin_line(chart, "none", color);
  vertex(chart, x.low, chart->y.low);
  vertex(chart, x.low, y);
  vertex(chart, x.high, y);
  vertex(chart, x.high, chart->y.low);
  end_line(chart);
}

// Shades the periods with a negative snowfall, or with more ocean melt than the coolest climate
// has. A study's usual climate is one of those.
static void shade_warm_periods(const Chart *chart, const Scenario *scenario) {
  double coolest = scenario->has_study ? scenario->usual.ocean_melt : INFINITY, start = 0;
  for (size_t i = 0; i < scenario->period_count; i++)
    coolest = fmin(coolest, scenario->periods[i].climate.ocean_melt);
  for (size_t i = 0; i < scenario->period_count; i++) {
    Range years = {start, start + scenario->periods[i].years};
    Climate climate = scenario->periods[i].climate;
    if (climate.snowfall < 0 || climate.ocean_melt > coolest)
      shade(chart, years, chart->y.high, "#fde3d0");
    start = years.high;
  }
}

// Outlines each unbroken body of ice. The head is an ice divide, so ice there runs level to it.
static void draw_ice(const Chart *chart, glacier_PointList points, const char *stroke,
                     const char *fill) {
  for (size_t start = 0, end; start < points.size; start = end + 1) {
    for (end = start; end < points.size && points.data[end].ice_units > 0;) end++;
    if (end == start) continue;
    begin_line(chart, stroke, fill);
    if (start == 0) vertex(chart, 0, points.data[0].surface);
    for (size_t i = start; i < end; i++)
      vertex(chart, points.data[i].distance / 1000, points.data[i].surface);
    for (size_t i = end; i-- > start;)
      vertex(chart, points.data[i].distance / 1000, points.data[i].base);
    if (start == 0) vertex(chart, 0, points.data[0].base);
    end_line(chart);
  }
}

static void draw_profiles(FILE *file, const Scenario *scenario, const History *history) {
  Chart chart = {file, 40, 280, {0, scenario->cells * scenario->settings.cell_length / 1000}, {0, 0}};
  for (size_t i = 0; i < scenario->cells; i++) {
    widen(&chart.y, scenario->bed[i]);
    for (size_t period = 0; period < scenario->period_count; period++)
      widen(&chart.y, history->profiles[period].points.data[i].surface);
  }
  draw_frame(&chart, "Height in m, by km from the head");
  shade(&chart, chart.x, 0, "#a9cfe6");

  glacier_PointList last = history->profiles[scenario->period_count - 1].points;
  draw_ice(&chart, last, "none", "#eef5fb");
  begin_line(&chart, "none", "#b5a48f");
  vertex(&chart, 0, chart.y.low);
  vertex(&chart, 0, last.data[0].bed);
  for (size_t i = 0; i < last.size; i++)
    vertex(&chart, last.data[i].distance / 1000, last.data[i].bed);
  vertex(&chart, chart.x.high, last.data[last.size - 1].bed);
  vertex(&chart, chart.x.high, chart.y.low);
  end_line(&chart);

  // With more periods than colors, an even spread of them is drawn.
  static const char *const colors[] = {"#777777", "#d55e00", "#0060a0", "#00875f", "#a8508a"};
  size_t count = fmin(scenario->period_count, sizeof colors / sizeof *colors);
  for (size_t i = 0; i < count; i++) {
    size_t period = i == 0 ? 0 : i * (scenario->period_count - 1) / (count - 1), year = 0;
    for (size_t earlier = 0; earlier <= period; earlier++) year += scenario->periods[earlier].years;

    char text[32];
    snprintf(text, sizeof text, "year %zu", year);
    label(&chart, left + width - 12, chart.top + 22 + 18 * i, "end", colors[i], text);
    draw_ice(&chart, history->profiles[period].points, colors[i], "none");
  }
}

// Years count from 1.
static double figure_in(const History *history, size_t year, Figure figure) {
  return history->figures[(year - 1) * history->figures_per_year + figure];
}

static void make_room_for(Chart *chart, const History *history, Figure figure) {
  for (size_t year = 1; year <= history->years; year++)
    widen(&chart->y, figure_in(history, year, figure));
}

// Years that lack the figure leave a gap.
static void draw_figure(const Chart *chart, const History *history, Figure figure,
                        const char *color) {
  for (size_t year = 1; year <= history->years; year++) {
    if (isnan(figure_in(history, year, figure))) continue;
    begin_line(chart, color, "none");
    for (; year <= history->years && !isnan(figure_in(history, year, figure)); year++)
      vertex(chart, year, figure_in(history, year, figure));
    end_line(chart);
  }
}

static void draw_grounding_line(FILE *file, const Scenario *scenario, const History *history) {
  Chart chart = {file, 385, 150, {0, history->years}, {INFINITY, -INFINITY}};
  make_room_for(&chart, history, grounding_line_km);
  draw_frame(&chart, "Where the ice lifts off the bed in km, by year. Warm years are shaded.");
  shade_warm_periods(&chart, scenario);
  draw_figure(&chart, history, grounding_line_km, "#0060a0");
}

static void mark_locked_in(const Chart *chart, const History *history) {
  const char *color = "#d55e00";
  label(chart, left + width - 310, chart->top - 12, "end", color, "locked in");
  for (size_t year = 1; year <= history->years; year++) {
    double rise = figure_in(history, year, locked_in_mm);
    if (!isnan(rise))
      fprintf(chart->file, "<circle fill='%s' r='2.5' cx='%.1f' cy='%.1f'/>\n", color,
              page_x(chart, year), page_y(chart, rise));
  }
}

static void draw_sea_level(FILE *file, const Scenario *scenario, const History *history) {
  Chart chart = {file, 600, 150, {0, history->years}, {0, 0}};
  make_room_for(&chart, history, ice_lost_mm);
  make_room_for(&chart, history, sea_level_mm);
  if (scenario->has_outlooks) make_room_for(&chart, history, locked_in_mm);
  draw_frame(&chart, "Ice lost in mm of sea level, by year");
  shade_warm_periods(&chart, scenario);

  label(&chart, left + width - 220, chart.top - 12, "end", "#777777", "all of it");
  draw_figure(&chart, history, ice_lost_mm, "#777777");
  label(&chart, left + width, chart.top - 12, "end", "#0060a0", "the part that raises the sea");
  draw_figure(&chart, history, sea_level_mm, "#0060a0");
  if (scenario->has_outlooks) mark_locked_in(&chart, history);
}

static void draw_blame(FILE *file, const Scenario *scenario, const History *history) {
  enum { part_count = 4 };
  static const struct {
    Figure figure;
    const char *name, *color;
  } parts[part_count] = {{drift_mm, "drift", "#777777"},
                         {ocean_mm, "ocean", "#d55e00"},
                         {snowfall_mm, "snowfall", "#00875f"},
                         {both_mm, "both", "#a8508a"}};

  Chart chart = {file, 815, 150, {0, history->years}, {0, 0}};
  for (int i = 0; i < part_count; i++) make_room_for(&chart, history, parts[i].figure);
  draw_frame(&chart, "What's to blame for the rise in mm, by year");
  shade_warm_periods(&chart, scenario);
  for (int i = 0; i < part_count; i++) {
    label(&chart, left + width - 260 + 80 * i, chart.top - 12, "middle", parts[i].color,
          parts[i].name);
    draw_figure(&chart, history, parts[i].figure, parts[i].color);
  }
}

// A study's page is taller, to make room for its chart.
enum { plain_height = 790, study_height = 1005 };

// How a plot begins, which also tells it from any other file.
typedef struct {
  char text[100];
} Opening;

static Opening opening_for(int height) {
  Opening opening;
  snprintf(opening.text, sizeof opening.text,
           "<svg xmlns='http://www.w3.org/2000/svg' width='900' height='%d' font-family='sans-serif'",
           height);
  return opening;
}

static bool opens_plot(const char *start, int height) {
  Opening opening = opening_for(height);
  return !strncmp(start, opening.text, strlen(opening.text));
}

bool holds_other_work(const char *path) {
  struct stat info;
  if (stat(path, &info) != 0 || !S_ISREG(info.st_mode) || info.st_size == 0) return false;

  FILE *file = fopen(path, "r");
  if (!file) return true;
  char start[sizeof(Opening)];
  bool is_plot = fgets(start, sizeof start, file) &&
                 (opens_plot(start, plain_height) || opens_plot(start, study_height));
  fclose(file);
  return !is_plot;
}

bool write_plot(const char *path, const Scenario *scenario, const History *history) {
  FILE *file = fopen(path, "w");
  if (!file) return false;

  int height = scenario->has_study ? study_height : plain_height;
  fprintf(file, "%s font-size='14'>\n", opening_for(height).text);
  fprintf(file, "<rect width='900' height='%d' fill='white'/>\n", height);
  draw_profiles(file, scenario, history);
  draw_grounding_line(file, scenario, history);
  draw_sea_level(file, scenario, history);
  if (scenario->has_study) draw_blame(file, scenario, history);
  fputs("</svg>\n", file);

  bool is_written = !ferror(file);
  return fclose(file) == 0 && is_written;
}
