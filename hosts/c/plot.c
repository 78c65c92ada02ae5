#include "plot.h"

#include <math.h>
#include <stdio.h>
#include <string.h>
#include <sys/stat.h>

enum { left = 70, width = 800 };

typedef struct {
  double low, high;
} Range;

// A chart's place on the page, and the values that it spans.
typedef struct {
  FILE *file;
  double top, height;
  Range x, y;
} Chart;

static void widen(Range *range, double value) {
  *range = (Range){fmin(range->low, value), fmax(range->high, value)};
}

static double page_x(const Chart *chart, double x) {
  return left + width * (x - chart->x.low) / (chart->x.high - chart->x.low);
}

static double page_y(const Chart *chart, double y) {
  return chart->top + chart->height * (chart->y.high - y) / (chart->y.high - chart->y.low);
}

static void vertex(const Chart *chart, double x, double y) {
  fprintf(chart->file, "%.1f,%.1f ", page_x(chart, x), page_y(chart, y));
}

static void begin_line(const Chart *chart, const char *stroke, const char *fill) {
  fprintf(chart->file, "<polyline stroke='%s' stroke-width='1.5' fill='%s' points='", stroke, fill);
}

static void end_line(const Chart *chart) { fputs("'/>\n", chart->file); }

static void label(const Chart *chart, double x, double y, const char *anchor, const char *color,
                  const char *text) {
  fprintf(chart->file, "<text x='%.1f' y='%.1f' text-anchor='%s' fill='%s'>%s</text>\n", x, y,
          anchor, color, text);
}

// Returns a round step that cuts the range into a few parts.
static double tick_step(Range range) {
  double rough = (range.high - range.low) / 4, power = pow(10, floor(log10(rough)));
  return power * (rough >= 5 * power ? 5 : rough >= 2 * power ? 2 : 1);
}

// Adds a margin to the chart's range, and draws its title and axes.
static void draw_frame(Chart *chart, const char *title) {
  if (chart->y.low > chart->y.high) chart->y = (Range){0, 0};
  double margin = fmax(0.06 * (chart->y.high - chart->y.low), 0.001 * fabs(chart->y.high));
  if (margin == 0) margin = 1;
  chart->y = (Range){chart->y.low - margin, chart->y.high + margin};

  char text[32];
  label(chart, left, chart->top - 12, "start", "black", title);
  for (double step = tick_step(chart->x), i = 0; i * step <= chart->x.high; i++) {
    snprintf(text, sizeof text, "%g", i * step);
    label(chart, page_x(chart, i * step), chart->top + chart->height + 18, "middle", "#555", text);
  }
  for (double step = tick_step(chart->y), i = floor(chart->y.low / step) + 1;
       i * step <= chart->y.high; i++) {
    snprintf(text, sizeof text, "%g", i * step);
    label(chart, left - 8, page_y(chart, i * step) + 4, "end", "#555", text);
  }
  fprintf(chart->file, "<rect x='%d' y='%g' width='%d' height='%g' fill='none' stroke='#aaa'/>\n",
          left, chart->top, width, chart->height);
}

// Fills the chart from its bottom up to `y`.
static void shade(const Chart *chart, Range x, double y, const char *color) {
  begin_line(chart, "none", color);
  vertex(chart, x.low, chart->y.low);
  vertex(chart, x.low, y);
  vertex(chart, x.high, y);
  vertex(chart, x.high, chart->y.low);
  end_line(chart);
}

// Shades the periods with a negative snowfall, or with more ocean melt than the coolest climate
// has. A study's usual climate is one of those.
static void shade_warm_periods(const Chart *chart, const Scenario *scenario) {
  double coolest = scenario->has_study ? scenario->usual.ocean_melt : INFINITY, start = 0;
  for (size_t i = 0; i < scenario->period_count; i++)
    coolest = fmin(coolest, scenario->periods[i].climate.ocean_melt);
  for (size_t i = 0; i < scenario->period_count; i++) {
    Range years = {start, start + scenario->periods[i].years};
    Climate climate = scenario->periods[i].climate;
    if (climate.snowfall < 0 || climate.ocean_melt > coolest)
      shade(chart, years, chart->y.high, "#fde3d0");
    start = years.high;
  }
}

// Outlines each unbroken body of ice. The head is an ice divide, so ice there runs level to it.
static void draw_ice(const Chart *chart, glacier_PointList points, const char *stroke,
                     const char *fill) {
  for (size_t start = 0, end; start < points.size; start = end + 1) {
    for (end = start; end < points.size && points.data[end].ice_units > 0;) end++;
    if (end == start) continue;
    begin_line(chart, stroke, fill);
    if (start == 0) vertex(chart, 0, points.data[0].surface);
    for (size_t i = start; i < end; i++)
      vertex(chart, points.data[i].distance / 1000, points.data[i].surface);
    for (size_t i = end; i-- > start;)
      vertex(chart, points.data[i].distance / 1000, points.data[i].base);
    if (start == 0) vertex(chart, 0, points.data[0].base);
    end_line(chart);
  }
}

static void draw_profiles(FILE *file, const Scenario *scenario, const History *history) {
  Chart chart = {file, 40, 280, {0, scenario->cells * scenario->settings.cell_length / 1000}, {0, 0}};
  for (size_t i = 0; i < scenario->cells; i++) {
    widen(&chart.y, scenario->bed[i]);
    for (size_t period = 0; period < scenario->period_count; period++)
      widen(&chart.y, history->profiles[period].points.data[i].surface);
  }
  draw_frame(&chart, "Height in m, by km from the head");
  shade(&chart, chart.x, 0, "#a9cfe6");

  glacier_PointList last = history->profiles[scenario->period_count - 1].points;
  draw_ice(&chart, last, "none", "#eef5fb");
  begin_line(&chart, "none", "#b5a48f");
  vertex(&chart, 0, chart.y.low);
  vertex(&chart, 0, last.data[0].bed);
  for (size_t i = 0; i < last.size; i++)
    vertex(&chart, last.data[i].distance / 1000, last.data[i].bed);
  vertex(&chart, chart.x.high, last.data[last.size - 1].bed);
  vertex(&chart, chart.x.high, chart.y.low);
  end_line(&chart);

  // With more periods than colors, an even spread of them is drawn.
  static const char *const colors[] = {"#777777", "#d55e00", "#0060a0", "#00875f", "#a8508a"};
  size_t count = fmin(scenario->period_count, sizeof colors / sizeof *colors);
  for (size_t i = 0; i < count; i++) {
    size_t period = i == 0 ? 0 : i * (scenario->period_count - 1) / (count - 1), year = 0;
    for (size_t earlier = 0; earlier <= period; earlier++) year += scenario->periods[earlier].years;

    char text[32];
    snprintf(text, sizeof text, "year %zu", year);
    label(&chart, left + width - 12, chart.top + 22 + 18 * i, "end", colors[i], text);
    draw_ice(&chart, history->profiles[period].points, colors[i], "none");
  }
}

static void draw_grounding_line(FILE *file, const Scenario *scenario, const History *history) {
  const Sample *samples = history->samples;
  Chart chart = {file, 385, 150, {0, history->years}, {INFINITY, -INFINITY}};
  for (size_t i = 0; i < history->years; i++)
    if (samples[i].grounding_line.is_some) widen(&chart.y, samples[i].grounding_line.value / 1000);
  draw_frame(&chart, "Where the ice lifts off the bed in km, by year. Warm years are shaded.");
  shade_warm_periods(&chart, scenario);

  // Years with no grounding line leave a gap.
  for (size_t i = 0; i < history->years; i++) {
    if (!samples[i].grounding_line.is_some) continue;
    begin_line(&chart, "#0060a0", "none");
    for (; i < history->years && samples[i].grounding_line.is_some; i++)
      vertex(&chart, i + 1, samples[i].grounding_line.value / 1000);
    end_line(&chart);
  }
}

static void mark_locked_in(const Chart *chart, const History *history) {
  const char *color = "#d55e00";
  label(chart, left + width - 310, chart->top - 12, "end", color, "locked in");
  for (size_t i = 0; i < history->years; i++) {
    glacier_F64OrNone rise = history->findings[i].locked_in;
    if (rise.is_some)
      fprintf(chart->file, "<circle fill='%s' r='2.5' cx='%.1f' cy='%.1f'/>\n", color,
              page_x(chart, i + 1), page_y(chart, rise.value));
  }
}

static void draw_sea_level(FILE *file, const Scenario *scenario, const History *history) {
  Chart chart = {file, 600, 150, {0, history->years}, {0, 0}};
  for (size_t i = 0; i < history->years; i++) {
    widen(&chart.y, history->samples[i].ice_lost);
    widen(&chart.y, history->samples[i].sea_level);
    if (scenario->has_outlooks && history->findings[i].locked_in.is_some)
      widen(&chart.y, history->findings[i].locked_in.value);
  }
  draw_frame(&chart, "Ice lost in mm of sea level, by year");
  shade_warm_periods(&chart, scenario);

  label(&chart, left + width - 220, chart.top - 12, "end", "#777777", "all of it");
  begin_line(&chart, "#777777", "none");
  for (size_t i = 0; i < history->years; i++) vertex(&chart, i + 1, history->samples[i].ice_lost);
  end_line(&chart);

  label(&chart, left + width, chart.top - 12, "end", "#0060a0", "the part that raises the sea");
  begin_line(&chart, "#0060a0", "none");
  for (size_t i = 0; i < history->years; i++) vertex(&chart, i + 1, history->samples[i].sea_level);
  end_line(&chart);

  if (scenario->has_outlooks) mark_locked_in(&chart, history);
}

enum { parts = 4 };

static double blamed_on(glacier_Blame blame, int part) {
  glacier_Effect effects[parts] = {blame.drift, blame.ocean, blame.snowfall, blame.both};
  return effects[part].millimeters;
}

static void draw_blame(FILE *file, const Scenario *scenario, const History *history) {
  Chart chart = {file, 815, 150, {0, history->years}, {0, 0}};
  for (size_t i = 0; i < history->years; i++)
    for (int part = 0; part < parts; part++)
      widen(&chart.y, blamed_on(history->findings[i].blame, part));
  draw_frame(&chart, "What's to blame for the rise in mm, by year");
  shade_warm_periods(&chart, scenario);

  static const char *const names[parts] = {"drift", "ocean", "snowfall", "both"};
  static const char *const colors[parts] = {"#777777", "#d55e00", "#00875f", "#a8508a"};
  for (int part = 0; part < parts; part++) {
    label(&chart, left + width - 260 + 80 * part, chart.top - 12, "middle", colors[part],
          names[part]);
    begin_line(&chart, colors[part], "none");
    for (size_t i = 0; i < history->years; i++)
      vertex(&chart, i + 1, blamed_on(history->findings[i].blame, part));
    end_line(&chart);
  }
}

// A study's page is taller, to make room for its chart.
enum { plain_height = 790, study_height = 1005 };

// How a plot begins, which also tells it from any other file.
typedef struct {
  char text[100];
} Opening;

static Opening opening_for(int height) {
  Opening opening;
  snprintf(opening.text, sizeof opening.text,
           "<svg xmlns='http://www.w3.org/2000/svg' width='900' height='%d' font-family='sans-serif'",
           height);
  return opening;
}

static bool opens_plot(const char *start, int height) {
  Opening opening = opening_for(height);
  return !strncmp(start, opening.text, strlen(opening.text));
}

bool holds_other_work(const char *path) {
  struct stat info;
  if (stat(path, &info) != 0 || !S_ISREG(info.st_mode) || info.st_size == 0) return false;

  FILE *file = fopen(path, "r");
  if (!file) return true;
  char start[sizeof(Opening)];
  bool is_plot = fgets(start, sizeof start, file) &&
                 (opens_plot(start, plain_height) || opens_plot(start, study_height));
  fclose(file);
  return !is_plot;
}

bool write_plot(const char *path, const Scenario *scenario, const History *history) {
  FILE *file = fopen(path, "w");
  if (!file) return false;

  int height = scenario->has_study ? study_height : plain_height;
  fprintf(file, "%s font-size='14'>\n", opening_for(height).text);
  fprintf(file, "<rect width='900' height='%d' fill='white'/>\n", height);
  draw_profiles(file, scenario, history);
  draw_grounding_line(file, scenario, history);
  draw_sea_level(file, scenario, history);
  if (scenario->has_study) draw_blame(file, scenario, history);
  fputs("</svg>\n", file);

  bool is_written = !ferror(file);
  return fclose(file) == 0 && is_written;
}
