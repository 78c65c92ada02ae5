// A scenario file: a valley, the ice in it, and a climate for each period of years.
#ifndef SCENARIO_H
#define SCENARIO_H

#include "glacier.h"

typedef struct {
  double snowfall, ocean_melt;
} Climate;

typedef struct {
  int years;
  Climate climate;
} Period;

// The years in which an outlook is taken. They're whole, but a step may be too large for an int.
typedef struct {
  double first, last, step;
} Stops;

typedef struct {
  glacier_Settings settings;
  size_t cells;
  double *bed, *thickness;
  Period spin_up;  // These years are run first, and aren't reported.
  size_t period_count;
  Period *periods;
  size_t years;  // In all of the periods.
  bool has_study, has_outlooks;
  Climate usual;  // What the study compares the periods with.
  Stops stops;
} Scenario;

// Reads a file, or says what's wrong with it and exits.
Scenario read_scenario(const char *path);
void free_scenario(Scenario *scenario);

bool has_outlook_in(const Scenario *scenario, size_t year);

// Like realloc, but exits if there's no memory.
void *resize(void *items, size_t count, size_t item_size);

#endif
