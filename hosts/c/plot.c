#include "plot.h"

#include <math.h>
#include <stdio.h>
#include <string.h>
#include <sys/stat.h>

// The page, in pixels. The charts are stacked, with a gap for one's axis and the next one's title.
enum {
  left = 70,
  width = 800,
  page_width = left + width + 30,

  page_margin = 40,
  gap = 65,
  profile_height = 280,
  time_chart_height = 150,

  profile_top = page_margin,
  grounding_line_top = profile_top + profile_height + gap,
  sea_level_top = grounding_line_top + time_chart_height + gap,
  blame_top = sea_level_top + time_chart_height + gap,

  // An earlier plot is known by its page's size. If that changes, it will no longer be replaced.
  plain_page_height = sea_level_top + time_chart_height + page_margin,
  study_page_height = blame_top + time_chart_height + page_margin,
};

typedef struct {
  double low, high;
} Range;

// A chart's place on the page, and the values that it spans.
typedef struct {
  FILE *file;
  double top, height;
  Range x, y;
} Chart;

// A NAN leaves the range as it is.
static void widen(Range *range, double value) {
  *range = (Range){fmin(range->low, value), fmax(range->high, value)};
}

static double page_x(const Chart *chart, double x) {
  return left + width * (x - chart->x.low) / (chart->x.high - chart->x.low);
}

static double page_y(const Chart *chart, double y) {
  return chart->top + chart->height * (chart->y.high - y) / (chart->y.high - chart->y.low);
}

static void vertex(const Chart *chart, double x, double y) {
  fprintf(chart->file, "%.1f,%.1f ", page_x(chart, x), page_y(chart, y));
}

static void begin_line(const Chart *chart, const char *stroke, const char *fill) {
  fprintf(chart->file, "<polyline stroke='%s' stroke-width='1.5' fill='%s' points='", stroke, fill);
}

static void end_line(const Chart *chart) { fputs("'/>\n", chart->file); }

static void label(const Chart *chart, double x, double y, const char *anchor, const char *color,
                  const char *text) {
  fprintf(chart->file, "<text x='%.1f' y='%.1f' text-anchor='%s' fill='%s'>%s</text>\n", x, y,
          anchor, color, text);
}

// Returns a round step that cuts the range into a few parts.
static double tick_step(Range range) {
  double rough = (range.high - range.low) / 4, power = pow(10, floor(log10(rough)));
  return power * (rough >= 5 * power ? 5 : rough >= 2 * power ? 2 : 1);
}

// Adds a margin to the chart's range, and draws its title and axes.
static void draw_frame(Chart *chart, const char *title) {
  if (chart->y.low > chart->y.high) chart->y = (Range){0, 0};
  double margin = fmax(0.06 * (chart->y.high - chart->y.low), 0.001 * fabs(chart->y.high));
  if (margin == 0) margin = 1;
  chart->y = (Range){chart->y.low - margin, chart->y.high + margin};

  char text[32];
  label(chart, left, chart->top - 12, "start", "black", title);
  for (double step = tick_step(chart->x), i = 0; i * step <= chart->x.high; i++) {
    snprintf(text, sizeof text, "%g", i * step);
    label(chart, page_x(chart, i * step), chart->top + chart->height + 18, "middle", "#555", text);
  }
  for (double step = tick_step(chart->y), i = floor(chart->y.low / step) + 1;
       i * step <= chart->y.high; i++) {
    snprintf(text, sizeof text, "%g", i * step);
    label(chart, left - 8, page_y(chart, i * step) + 4, "end", "#555", text);
  }
  fprintf(chart->file, "<rect x='%d' y='%g' width='%d' height='%g' fill='none' stroke='#aaa'/>\n",
          left, chart->top, width, chart->height);
}

// Fills the chart from its bottom up to `y`.
static void shade(const Chart *chart, Range x, double y, const char *color) {
  begin_line(chart, "none", color);
  vertex(chart, x.low, chart->y.low);
  vertex(chart, x.low, y);
  vertex(chart, x.high, y);
  vertex(chart, x.high, chart->y.low);
  end_line(chart);
}

// Shades the periods with a negative snowfall, or with more ocean melt than the coolest climate
// has. A study's usual climate is one of those.
static void shade_warm_periods(const Chart *chart, const Scenario *scenario) {
  double coolest = scenario->has_study ? scenario->usual.ocean_melt : INFINITY, start = 0;
  for (size_t i = 0; i < scenario->period_count; i++)
    coolest = fmin(coolest, scenario->periods[i].climate.ocean_melt);
  for (size_t i = 0; i < scenario->period_count; i++) {
    Range years = {start, start + scenario->periods[i].years};
    Climate climate = scenario->periods[i].climate;
    if (climate.snowfall < 0 || climate.ocean_melt > coolest)
      shade(chart, years, chart->y.high, "#fde3d0");
    start = years.high;
  }
}

// Outlines each unbroken body of ice. The head is an ice divide, so ice there runs level to it.
static void draw_ice(const Chart *chart, glacier_PointList points, const char *stroke,
                     const char *fill) {
  for (size_t start = 0, end; start < points.size; start = end + 1) {
    for (end = start; end < points.size && points.data[end].ice_units > 0;) end++;
    if (end == start) continue;
    begin_line(chart, stroke, fill);
    if (start == 0) vertex(chart, 0, points.data[0].surface);
    for (size_t i = start; i < end; i++)
      vertex(chart, points.data[i].distance / 1000, points.data[i].surface);
    for (size_t i = end; i-- > start;)
      vertex(chart, points.data[i].distance / 1000, points.data[i].base);
    if (start == 0) vertex(chart, 0, points.data[0].base);
    end_line(chart);
  }
}

static void draw_rock(const Chart *chart, glacier_PointList points) {
  begin_line(chart, "none", "#b5a48f");
  vertex(chart, 0, chart->y.low);
  vertex(chart, 0, points.data[0].bed);
  for (size_t i = 0; i < points.size; i++)
    vertex(chart, points.data[i].distance / 1000, points.data[i].bed);
  vertex(chart, chart->x.high, points.data[points.size - 1].bed);
  vertex(chart, chart->x.high, chart->y.low);
  end_line(chart);
}

static size_t last_year_of(const Scenario *scenario, size_t period) {
  size_t year = 0;
  for (size_t i = 0; i <= period; i++) year += scenario->periods[i].years;
  return year;
}

// Outlines the ice at each period's end. With more periods than colors, an even spread is drawn.
static void outline_periods(const Chart *chart, const Scenario *scenario, const History *history) {
  static const char *const colors[] = {"#777777", "#d55e00", "#0060a0", "#00875f", "#a8508a"};
  size_t count = fmin(scenario->period_count, sizeof colors / sizeof *colors);
  for (size_t i = 0; i < count; i++) {
    size_t period = i == 0 ? 0 : i * (scenario->period_count - 1) / (count - 1);
    char text[32];
    snprintf(text, sizeof text, "year %zu", last_year_of(scenario, period));
    label(chart, left + width - 12, chart->top + 22 + 18 * i, "end", colors[i], text);
    draw_ice(chart, history->profiles[period].points, colors[i], "none");
  }
}

// Returns a range that takes in sea level, the bed and every period's ice.
static Range range_of_heights(const Scenario *scenario, const History *history) {
  Range heights = {0, 0};
  for (size_t i = 0; i < scenario->cells; i++) {
    widen(&heights, scenario->bed[i]);
    for (size_t period = 0; period < scenario->period_count; period++)
      widen(&heights, history->profiles[period].points.data[i].surface);
  }
  return heights;
}

static void draw_profiles(FILE *file, const Scenario *scenario, const History *history) {
  Range kilometers = {0, scenario->cells * scenario->settings.cell_length / 1000};
  Chart chart = {file, profile_top, profile_height, kilometers, range_of_heights(scenario, history)};
  draw_frame(&chart, "Height in m, by km from the head");

  glacier_PointList last = history->profiles[scenario->period_count - 1].points;
  shade(&chart, chart.x, 0, "#a9cfe6");  // The sea.
  draw_ice(&chart, last, "none", "#eef5fb");
  draw_rock(&chart, last);
  outline_periods(&chart, scenario, history);
}

static Chart time_chart(FILE *file, double top, const History *history) {
  return (Chart){file, top, time_chart_height, {0, history->years}, {0, 0}};
}

// Years count from 1.
static double figure_in(const History *history, size_t year, Figure figure) {
  return history->figures[(year - 1) * history->figures_per_year + figure];
}

static void make_room_for(Chart *chart, const History *history, Figure figure) {
  for (size_t year = 1; year <= history->years; year++)
    widen(&chart->y, figure_in(history, year, figure));
}

// Years that lack the figure leave a gap.
static void draw_figure(const Chart *chart, const History *history, Figure figure,
                        const char *color) {
  for (size_t year = 1; year <= history->years; year++) {
    if (isnan(figure_in(history, year, figure))) continue;
    begin_line(chart, color, "none");
    for (; year <= history->years && !isnan(figure_in(history, year, figure)); year++)
      vertex(chart, year, figure_in(history, year, figure));
    end_line(chart);
  }
}

static void draw_grounding_line(FILE *file, const Scenario *scenario, const History *history) {
  Chart chart = time_chart(file, grounding_line_top, history);
  chart.y = (Range){INFINITY, -INFINITY};  // This chart alone needn't show zero.
  make_room_for(&chart, history, grounding_line_km);
  draw_frame(&chart, "Where the ice lifts off the bed in km, by year. Warm years are shaded.");
  shade_warm_periods(&chart, scenario);
  draw_figure(&chart, history, grounding_line_km, "#0060a0");
}

static void mark_locked_in(const Chart *chart, const History *history) {
  const char *color = "#d55e00";
  label(chart, left + width - 310, chart->top - 12, "end", color, "locked in");
  for (size_t year = 1; year <= history->years; year++) {
    double rise = figure_in(history, year, locked_in_mm);
    if (!isnan(rise))
      fprintf(chart->file, "<circle fill='%s' r='2.5' cx='%.1f' cy='%.1f'/>\n", color,
              page_x(chart, year), page_y(chart, rise));
  }
}

static void draw_sea_level(FILE *file, const Scenario *scenario, const History *history) {
  Chart chart = time_chart(file, sea_level_top, history);
  make_room_for(&chart, history, ice_lost_mm);
  make_room_for(&chart, history, sea_level_mm);
  if (scenario->has_outlooks) make_room_for(&chart, history, locked_in_mm);
  draw_frame(&chart, "Ice lost in mm of sea level, by year");
  shade_warm_periods(&chart, scenario);

  label(&chart, left + width - 220, chart.top - 12, "end", "#777777", "all of it");
  draw_figure(&chart, history, ice_lost_mm, "#777777");
  label(&chart, left + width, chart.top - 12, "end", "#0060a0", "the part that raises the sea");
  draw_figure(&chart, history, sea_level_mm, "#0060a0");
  if (scenario->has_outlooks) mark_locked_in(&chart, history);
}

static void draw_blame(FILE *file, const Scenario *scenario, const History *history) {
  enum { part_count = 4 };
  static const struct {
    Figure figure;
    const char *name, *color;
  } parts[part_count] = {{drift_mm, "drift", "#777777"},
                         {ocean_mm, "ocean", "#d55e00"},
                         {snowfall_mm, "snowfall", "#00875f"},
                         {both_mm, "both", "#a8508a"}};

  Chart chart = time_chart(file, blame_top, history);
  for (int i = 0; i < part_count; i++) make_room_for(&chart, history, parts[i].figure);
  draw_frame(&chart, "What's to blame for the rise in mm, by year");
  shade_warm_periods(&chart, scenario);
  for (int i = 0; i < part_count; i++) {
    label(&chart, left + width - 260 + 80 * i, chart.top - 12, "middle", parts[i].color,
          parts[i].name);
    draw_figure(&chart, history, parts[i].figure, parts[i].color);
  }
}

// How a plot begins, which also tells it from any other file.
typedef struct {
  char text[100];
} Opening;

static Opening opening_for(int height) {
  Opening opening;
  snprintf(opening.text, sizeof opening.text,
           "<svg xmlns='http://www.w3.org/2000/svg' width='%d' height='%d' font-family='sans-serif'",
           page_width, height);
  return opening;
}

static bool opens_plot(const char *start, int height) {
  Opening opening = opening_for(height);
  return !strncmp(start, opening.text, strlen(opening.text));
}

bool holds_other_work(const char *path) {
  struct stat info;
  if (stat(path, &info) != 0 || !S_ISREG(info.st_mode) || info.st_size == 0) return false;

  FILE *file = fopen(path, "r");
  if (!file) return true;
  char start[sizeof(Opening)];
  bool is_plot = fgets(start, sizeof start, file) &&
                 (opens_plot(start, plain_page_height) || opens_plot(start, study_page_height));
  fclose(file);
  return !is_plot;
}

bool write_plot(const char *path, const Scenario *scenario, const History *history) {
  FILE *file = fopen(path, "w");
  if (!file) return false;

  int height = scenario->has_study ? study_page_height : plain_page_height;
  fprintf(file, "%s font-size='14'>\n", opening_for(height).text);
  fprintf(file, "<rect width='%d' height='%d' fill='white'/>\n", page_width, height);
  draw_profiles(file, scenario, history);
  draw_grounding_line(file, scenario, history);
  draw_sea_level(file, scenario, history);
  if (scenario->has_study) draw_blame(file, scenario, history);
  fputs("</svg>\n", file);

  bool is_written = !ferror(file);
  return fclose(file) == 0 && is_written;
}
