// Draws a run as an SVG file: the glacier from the side, and two charts over time. A study adds a
// third.
#ifndef PLOT_H
#define PLOT_H

#include "glacier.h"
#include "scenario.h"

// What's kept of one year. The amounts are in millimeters of sea level, since the start.
typedef struct {
  glacier_F64OrNone grounding_line;
  double ice_lost, sea_level;
} Sample;

// What's kept of a study's year besides that. Only a year with an outlook has a rise locked in.
typedef struct {
  glacier_Blame blame;
  glacier_F64OrNone locked_in;
} Finding;

typedef struct {
  size_t years;
  Sample *samples;            // One for each year.
  Finding *findings;          // One for each year, if the scenario has a study.
  glacier_Profile *profiles;  // One for the end of each of the scenario's periods.
} History;

// Says whether a plot written here would destroy anything but an earlier plot.
bool holds_other_work(const char *path);

// Returns false if the file couldn't be written.
bool write_plot(const char *path, const Scenario *scenario, const History *history);

#endif
