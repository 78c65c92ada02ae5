// Draws a run as an SVG file: the glacier from the side, and two charts over time. A study adds a
// third.
#ifndef PLOT_H
#define PLOT_H

#include "glacier.h"
#include "scenario.h"

// The numbers that the charts over time draw for a year. Millimeters are of sea level, since the
// start. Only a study has the figures from drift_mm on.
typedef enum {
  grounding_line_km,
  ice_lost_mm,
  sea_level_mm,
  drift_mm,
  ocean_mm,
  snowfall_mm,
  both_mm,
  locked_in_mm,
  figure_count
} Figure;

typedef struct {
  size_t years, figures_per_year;
  double *figures;            // One year's after another's. A figure that a year lacks is NAN.
  glacier_Profile *profiles;  // One for the end of each of the scenario's periods.
} History;

// Says whether a plot written here would destroy anything but an earlier plot.
bool holds_other_work(const char *path);

// Returns false if the file couldn't be written.
bool write_plot(const char *path, const Scenario *scenario, const History *history);

#endif
