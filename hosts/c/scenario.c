#include "scenario.h"

#include <limits.h>
#include <math.h>
#include <stdio.h>
#include <stdlib.h>
#include <string.h>

static const char blanks[] = " \t\r\n";
static const char byte_order_mark[] = "\xEF\xBB\xBF";

// A place where the bed and the ice are given. Between two, they follow straight lines.
typedef struct {
  double distance, bed, thickness;
} Station;

typedef struct {
  const char *name;
  double *value;
  bool is_given;
} Setting;

typedef struct {
  Scenario scenario;
  Setting *settings;  // The last has no name.
  size_t station_count;
  Station *stations;
  long line_number, stops_line_number;
} Draft;

void *resize(void *items, size_t count, size_t item_size) {
  items = realloc(items, count * item_size);
  if (items) return items;
  fputs("out of memory\n", stderr);
  exit(1);
}

// The library has the same limits, but it sees only cells' centers, and only one year at a time.
static bool is_amount_of_ice(double meters) { return 0 <= meters && meters <= 100000; }

static bool is_whole(double number) { return number == floor(number); }

// This and the functions up to lay_out_cells return what's wrong, or NULL.
static const char *set_once(Setting *setting, double value) {
  if (setting->is_given) return "this setting was already given";
  setting->is_given = true;
  *setting->value = value;
  return NULL;
}

static const char *add_station(Draft *draft, Station station) {
  size_t count = draft->station_count;
  if (count == 0 ? station.distance != 0 : station.distance <= draft->stations[count - 1].distance)
    return "the points must start at 0 and run toward the sea";
  if (!is_amount_of_ice(station.thickness)) return "the thickness must be from 0 to 100 km";
  draft->stations = resize(draft->stations, count + 1, sizeof station);
  draft->stations[draft->station_count++] = station;
  return NULL;
}

static const char *check_climate(Climate climate) {
  if (!is_amount_of_ice(fabs(climate.snowfall)))
    return "the snowfall must be from -100 km to 100 km a year";
  if (!is_amount_of_ice(climate.ocean_melt)) return "the ocean melt must be from 0 to 100 km a year";
  return NULL;
}

static const char *set_usual(Scenario *scenario, Climate usual) {
  if (scenario->has_study) return "there can be only one usual";
  scenario->has_study = true;
  scenario->usual = usual;
  return check_climate(usual);
}

static const char *set_stops(Draft *draft, Stops stops) {
  if (draft->scenario.has_outlooks) return "there can be only one stop_in";
  if (!is_whole(stops.first) || !is_whole(stops.last) || !is_whole(stops.step))
    return "the years and the step must be whole numbers";
  if (stops.first < 1 || stops.first > stops.last)
    return "the first year must be at least 1, and no later than the last";
  if (stops.step < 1) return "the step must be at least 1";
  draft->scenario.has_outlooks = true;
  draft->scenario.stops = stops;
  draft->stops_line_number = draft->line_number;
  return NULL;
}

// These depend on lines that may come later in the file.
static const char *check_stops(const Scenario *scenario) {
  if (!scenario->has_outlooks) return NULL;
  if (!scenario->has_study) return "stop_in needs a usual line";
  if (scenario->stops.last > scenario->years) return "the last year is after the scenario's end";
  return NULL;
}

static const char *add_period(Scenario *scenario, const double numbers[3], bool is_spin_up) {
  if (numbers[0] < 1 || numbers[0] > INT_MAX || !is_whole(numbers[0]))
    return "the years must be a whole number from 1 to 2147483647";

  Period period = {(int)numbers[0], {numbers[1], numbers[2]}};
  const char *problem = check_climate(period.climate);
  if (problem) return problem;
  if (is_spin_up) {
    if (scenario->spin_up.years > 0) return "there can be only one spin_up";
    scenario->spin_up = period;
  } else {
    scenario->periods = resize(scenario->periods, scenario->period_count + 1, sizeof period);
    scenario->periods[scenario->period_count++] = period;
    scenario->years += period.years;
  }
  return NULL;
}

static const char *read_line(Draft *draft, char *line) {
  line[strcspn(line, "#")] = '\0';
  const char *name = strtok(line, blanks);
  if (!name) return NULL;

  double numbers[3];
  int count = 0;
  for (char *word, *end; (word = strtok(NULL, blanks)); count++) {
    if (count == 3) return "too many numbers";
    numbers[count] = strtod(word, &end);
    if (*end || !isfinite(numbers[count])) return "expected a number";
  }

  if (count == 3 && !strcmp(name, "point"))
    return add_station(draft, (Station){numbers[0], numbers[1], numbers[2]});
  if (count == 3 && !strcmp(name, "spin_up")) return add_period(&draft->scenario, numbers, true);
  if (count == 3 && !strcmp(name, "period")) return add_period(&draft->scenario, numbers, false);
  if (count == 3 && !strcmp(name, "stop_in"))
    return set_stops(draft, (Stops){numbers[0], numbers[1], numbers[2]});
  if (count == 2 && !strcmp(name, "usual"))
    return set_usual(&draft->scenario, (Climate){numbers[0], numbers[1]});
  for (Setting *setting = draft->settings; setting->name; setting++)
    if (count == 1 && !strcmp(name, setting->name)) return set_once(setting, numbers[0]);
  return "unknown name, or the wrong count of numbers for it";
}

static const char *lay_out_cells(Draft *draft) {
  Scenario *scenario = &draft->scenario;
  double cell_length = scenario->settings.cell_length;
  if (cell_length <= 0 || draft->station_count < 2 || scenario->period_count == 0)
    return "a scenario needs a cell_length above 0, two points and a period";

  // The margin keeps a cell that only rounding would cut off, as it does in 0.3 / 0.1.
  double cells = floor(draft->stations[draft->station_count - 1].distance / cell_length + 1e-9);
  if (cells < 1 || cells > glacier_max_cells) return "the bed has too few or too many cells";

  scenario->cells = (size_t)cells;
  scenario->bed = resize(NULL, scenario->cells, sizeof(double));
  scenario->thickness = resize(NULL, scenario->cells, sizeof(double));
  const Station *from = draft->stations;
  for (size_t i = 0; i < scenario->cells; i++) {
    double center = (i + 0.5) * cell_length;
    while (from[1].distance < center) from++;
    double part = (center - from->distance) / (from[1].distance - from->distance);
    scenario->bed[i] = (1 - part) * from->bed + part * from[1].bed;
    scenario->thickness[i] = (1 - part) * from->thickness + part * from[1].thickness;
  }
  return NULL;
}

static void refuse_line(const char *path, long number, const char *problem) {
  fprintf(stderr, "%s:%ld: %s\n", path, number, problem);
  exit(1);
}

Scenario read_scenario(const char *path) {
  Draft draft = {.scenario.settings = glacier_default_settings(0, 0)};
  glacier_Settings *settings = &draft.scenario.settings;
  draft.settings = (Setting[]){{"cell_length", &settings->cell_length, false},
                               {"width", &settings->width, false},
                               {"softness", &settings->softness, false},
                               {"friction", &settings->friction, false},
                               {"calving_thickness", &settings->calving_thickness, false},
                               {0}};

  FILE *file = fopen(path, "r");
  char *line = NULL;
  size_t capacity = 0;
  const char *problem;
  while (file && getline(&line, &capacity, file) >= 0) {
    draft.line_number++;
    size_t mark_size = strlen(byte_order_mark);
    bool has_mark = draft.line_number == 1 && !strncmp(line, byte_order_mark, mark_size);
    if ((problem = read_line(&draft, has_mark ? line + mark_size : line)))
      refuse_line(path, draft.line_number, problem);
  }
  if (!file || !feof(file)) {
    perror(path);
    exit(1);
  }
  if ((problem = lay_out_cells(&draft))) {
    fprintf(stderr, "%s: %s\n", path, problem);
    exit(1);
  }
  if ((problem = check_stops(&draft.scenario))) refuse_line(path, draft.stops_line_number, problem);

  fclose(file);
  free(line);
  free(draft.stations);
  return draft.scenario;
}

void free_scenario(Scenario *scenario) {
  free(scenario->bed);
  free(scenario->thickness);
  free(scenario->periods);
}

bool has_outlook_in(const Scenario *scenario, size_t year) {
  Stops stops = scenario->stops;
  return scenario->has_outlooks && stops.first <= year && year <= stops.last &&
         fmod(year - stops.first, stops.step) == 0;
}
