# A Glacier Meets the Sea

This is a teaching model of why some glaciers keep retreating after warming stops. You supply a bed of rock, the snowfall and the ocean's melting. Each year it returns the glacier's profile, the point where the ice lifts off the bed (the *grounding line*), an exact ledger of the ice, and the rise in sea level by cause. It can also show what a warming is to blame for, and how much rise is locked in.

The model is a library for C, written in Stet. It comes with a small C program, the *caller*, which runs a scenario file and writes a table and a plot.

Ice flows along one line, from the glacier's *head* toward the sea, by the shallow shelf approximation. Its bed and the valley's sides hold it back. Where it's too thin to rest on the bed, it floats as a *shelf*, which melts from below and breaks off where it's thin. Only ice above the thickness at which it would float can raise the sea. So ocean melt and icebergs are how the sea takes ice, but the sea rises earlier, when that ice flows off the bed.

## Try it

You need `stet`, `make` and a C compiler.

```sh
make
dist/glacier scenarios/basin.txt dist/basin.svg > dist/basin.csv
dist/glacier scenarios/slope.txt dist/slope.svg > dist/slope.csv
```

Each run takes a few seconds, and writes a plot and a table of years. In both, the ocean is warm from year 101 to 200.

| Bed | Grounding line in year 100 | In 200 | In 1500 | Sea level in 1500 |
|-|-|-|-|-|
| A basin behind a ridge | 169 km | 125 km | 79 km | +11.3 mm |
| A slope that rises inland | 169 km | 145 km | 152 km | +2.9 mm |

Melting thins the shelf, which then holds back less ice. In the basin, each step back puts the grounding line in deeper water, where thicker ice flows out faster, so the retreat carries on by itself. Without the warming, neither line moves. Read [the limits](#limits) before you lean on these figures.

## Write a scenario

This writes a small scenario, runs it, and picks three columns from its last cool year and its last warm one.

```sh
cat > dist/small.txt <<'END'
cell_length 1000
width       20000

#     distance   bed  thickness
point        0   300        500
point    30000  -300        600
point    50000  -600          0
point   100000  -600          0

#       years  snowfall  ocean melt
spin_up  2000       0.5           2
period     50       0.5           2
period     50       0.5          20
END
dist/glacier dist/small.txt dist/small.svg > dist/small.csv
grep -E '^(year|50|100),' dist/small.csv | cut -d, -f1-3
```

It prints these lines, which show that the warm ocean has taken the shelf and pushed the grounding line back.

```csv
year,grounding_line_m,front_m
50,28536,32000
100,28000,28000
```

Each line of a scenario has a name and its numbers, and `#` begins a comment. Lengths are in meters, and snowfall and melt are in meters of ice a year.

| Line | What it gives |
|-|-|
| `cell_length METERS` | The glacier is cut into equal cells of this length. |
| `width METERS` | This is the valley's width. The narrower it is, the more a shelf holds back the glacier. |
| `point DISTANCE BED THICKNESS` | At this distance from the head, the bed is this high above sea level, and the ice starts this thick. A bed under the sea is negative. The points start at 0 and run toward the sea, with straight lines between them, and the last one ends the bed. |
| `period YEARS SNOWFALL MELT` | This climate holds along the whole glacier for so many years. The periods are run in order. |
| `spin_up YEARS SNOWFALL MELT` | These years are run first, to let the ice settle, and aren't reported. |
| `softness NUMBER` | This is Glen's rate factor, in Pa^-3 a year. It's 1e-17 if you leave it out. |
| `friction NUMBER` | This is the bed's drag in Pa, on ice that slides a meter a year. It's 20000 if you leave it out. |
| `calving_thickness METERS` | A shelf breaks where it's thinner than this. It's 200 if you leave it out. |
| `usual` and `stop_in` | These start a study, as [described below](#whats-to-blame-and-whats-locked-in). |

A scenario needs a `cell_length`, a `width`, two points and a period. Only `point` and `period` may be repeated. A thickness or a melt must be from 0 to 100 km, and a snowfall from -100 km to 100 km. A line that breaks these rules is refused with the file's name and the line's number, no table and an exit status of 1. A UTF-8 byte-order mark at the file's start is ignored.

Warm air melts a glacier from above, and a *negative snowfall* stands for that: it's the year's snow less what melts at the surface. A snowfall of -2 takes 2 m off the top of a cell's ice, spread through the year, and never more than is there. The ledger books it under snow as a negative amount, and in a study it's part of the snowfall. What it takes from above flotation raises the sea at once, but thinning ice that already floats doesn't.

## Read the results

The table has a row for each year. Ice is counted in whole *units*, each a micrometer of ice over one cell, and a loss is negative. A rise in sea level is positive.

| Column | What it holds |
|-|-|
| `year` | The years count from 1, after any spin-up. |
| `grounding_line_m`, `front_m` | These are the distances from the head to the grounding line and to the ice's front. Each is empty if there's none. |
| `ice_units` | This is all of the ice at the year's end. |
| `snow_units`, `melt_units`, `iceberg_units` | These are the year's snow, ocean melt and icebergs, which add up to the change in `ice_units`. |
| `above_flotation_units` | This is the part of the ice whose loss would raise the sea. |
| `sea_snow_mm`, `sea_flow_mm`, `sea_melt_mm`, `sea_icebergs_mm` | These split the year's rise by the process that changed that part. Melt scores zero, and the rise that it sets off by thinning the shelf appears under flow. |
| `sea_so_far_mm` | This is the rise in all of the years so far. |
| `off_end_units` | This is the part of the year's icebergs that left by the bed's end. |

A glacier can be grounded in several places. A *stretch* is an unbroken run of grounded cells, as long as it can be. The *main* one holds the most ice, and a tie goes to the one nearest the head. The grounding line is at its seaward end, and there's none if it ends on land. The front is where the unbroken ice that includes it ends, toward the sea. So the line can jump, when stretches join or part, or when another becomes the main one.

The plot shows the glacier from the side at the end of up to five periods, and then its grounding line and its lost ice by year. It shades a period as warm if its ocean melts more than another's, or if its snowfall is negative. You can leave out the plot's name to get only the table. The caller won't write a plot over anything but an empty file or an earlier plot.

## What's to blame, and what's locked in

Ocean melt scores zero among a year's causes of sea level, since the ice that it takes already floats. To find what the ocean is really to blame for, you need to know what would have happened without it. The line `usual SNOWFALL MELT` starts a *study* after the spin-up, which makes four runs from the same ice:

1. The real climate, from the `period` lines.
2. The usual climate.
3. The real melt with the usual snowfall.
4. The real snowfall with the usual melt.

Each year it splits the real rise since the study began into four parts, which get a column each and the plot's last chart. The plot also shades as warm any period with more ocean melt than usual.

| Column | What it is | The basin in 1500 |
|-|-|-|
| `blame_drift_mm` | Run 2's rise, which would have come anyway | 0.001 mm |
| `blame_ocean_mm` | Run 3's rise, less the drift | 11.253 mm |
| `blame_snowfall_mm` | Run 4's rise, less the drift | 0 |
| `blame_both_mm` | The rest, which it takes the two together to cause | 0 |

So the ocean is to blame for nearly all of it. Now give the basin's warm period a snowfall of 0.8. In year 200 the ocean's part is 3.93 mm as before, but the snow takes back 0.57 mm, and the two together take back 0.17 mm more.

The line `stop_in FIRST LAST STEP` asks what would follow if the warming stopped. At the end of year FIRST, and every STEP years up to LAST, the caller takes an *outlook*: it runs a copy of the real glacier in the usual climate to the scenario's last year. `locked_in_mm` is the whole rise by then, including the rise so far, and `locked_in_line_m` is the grounding line, if there is one. Both are empty in other years. The plot marks each locked-in rise with a dot, on the same axes as the rise so far.

| The warming stops after year | Basin, so far | Basin, locked in | Slope, so far | Slope, locked in |
|-|-|-|-|-|
| 120 | 0.3 mm | 1.7 mm | 0.3 mm | 1.6 mm |
| 130 | 0.6 mm | 4.4 mm | 0.6 mm | 1.9 mm |
| 140 | 0.8 mm | 9.9 mm | 0.8 mm | 2.1 mm |
| 200 | 3.9 mm | 11.3 mm | 2.1 mm | 2.9 mm |

Until year 140, the rise so far hardly tells the two glaciers apart. But between years 120 and 140 the basin's line slips behind its ridge at 160 km, and from then on most of its final rise comes even if the ocean cools. On the slope, each warm decade just adds a little more. "Locked in" means by the scenario's last year, and a glacier may still be moving then.

Each of the two lines may be given once, anywhere in the file. The usual amounts have a period's limits. `stop_in` needs `usual` and three whole numbers, with STEP at least 1 and 1 ≤ FIRST ≤ LAST ≤ the last year. A study's year takes as long as four plain ones, and an outlook as long as its own years.

## Call it from C

This program makes a glacier of four cells, and runs it for a year.

```c
#include "glacier.h"
#include <stdio.h>

int main(void) {
  double bed[] = {-300, -400, -500, -600}, ice[] = {600, 550, 400, 300};
  double snow[] = {0.5, 0.5, 0.5, 0.5}, melt[] = {10, 10, 10, 10};
  glacier_Settings settings = glacier_default_settings(1000, 20000);  // Cell length and width.

  glacier_GlacierOrProblem made =
      glacier_Glacier_new(&settings, (glacier_F64Slice){bed, 4}, (glacier_F64Slice){ice, 4});
  if (made.kind != glacier_GlacierOrProblem_ok) return 1;  // glacier_Problem_message says why.

  glacier_YearOrProblem year =
      glacier_Glacier_advance(&made.ok, (glacier_F64Slice){snow, 4}, (glacier_F64Slice){melt, 4});
  glacier_drop_Glacier(&made.ok);
  if (year.kind != glacier_YearOrProblem_ok) return 1;

  glacier_F64OrNone line = year.ok.profile.grounding_line;
  if (line.is_some) printf("The ice lifts off at %.0f m.\n", line.value);
  printf("The sea rose %.5f mm.\n", year.ok.sea_level.total);
  glacier_drop_Year(&year.ok);
}
```

Save that as example.c, and then build and run it.

```sh
stet build --lib c glacier.stet -o dist/c
cc -iquote dist/c example.c dist/c/libglacier.a -pthread -lm -o dist/example
dist/example
```

To study a glacier, pass it and a usual climate to `glacier_Study_new`, which works on copies. Then call `glacier_Study_advance` with each year's real climate, for the glacier's own year and the blame, and `glacier_Study_outlook` whenever you like. hosts/c/main.c uses all three.

dist/c/glacier.h describes every field. To save a run, keep the profile's thicknesses. A glacier made from them flows exactly as the first would have, though its running totals start again from zero.

## Limits

### What the scenarios show

- **The slope recovers only in part.** If you run it on, its line stops for good at 162.2 km, short of the 169.3 km where it began, and the sea stays 1.17 mm up.
- **The basin's lesson needs its climate.** With a cool melt of 1.0 in place of 1.2, its line comes back from 160 km in year 200 to 171 km in year 1500.
- **The answers depend on the grid.** With 125 m cells in place of 500 m ones, the basin's rise in year 1500 differs by under 2%, but the slope's is 12% less. Dates move too. The basin's line in year 300 is at 107 km and not 101 km, and the jump in its locked-in rise comes up to a decade later. So halve the cell length before you trust a figure, which takes two to four times as long.

### The model

- **If any ice leaves by the bed's end, the result depends on where you cut the bed off,** so carry it on further. The caller warns of it once on standard error, naming the spin-up or else the first such year, and still writes its table and plot and exits with 0. The warning covers all of a study's runs, and an outlook counts in the year when it's taken, so there can be one though `off_end_units` is all zeros. Both supplied shelves end well short of their beds.
- **Ice that's far from level can overshoot where the bed jumps by hundreds of meters from one cell to the next.** Whether it's grounded or floating, it may rise tens of meters too high, or in rare cases hundreds, and be slow to settle. Level ice stays level even at a sheer step. On a steep and slippery bed, a year may also be refused as too fast. So give such rock a slope, and spread it over several cells.
- **Any grounded ice, however thin, holds a shelf.** So 300 m of floating ice that would drift away from a bare cliff stays if a micrometer of snow lies on the top, and breaks off if that melts.
- **The sea reaches every bed below sea level,** as if by going around whatever is in the way. So an inland hollow isn't a lake, and thin ice there floats, melts and breaks off.
- **The front's pace depends on the calving thickness.** A thick shelf sheds some icebergs even as it advances, and with a very low calving thickness, a thin edge runs ahead of the ice. In 40 years, the front of a 400 m shelf moved 1 km with the default, and 5 km with a calving thickness of 1 m.
- **Floating ice counts for nothing in sea level,** though its fresh meltwater really takes up about 3% more room than the seawater that it displaced. The bed and the local sea level never move, and no ice freezes on from below.

### The caller

- **A run of one year has no lines in its charts over time.** Its figures are in the table.
- **A refused run leaves an earlier plot in place,** where it can be taken for the new one. Check for an exit status of 0.
- **The bed is used and checked only at the cells' centers,** so a peak between two of them is missed, however high it is.
- **Lines must end with LF or CR LF.** A lone CR doesn't end a comment, and whatever follows a NUL on a line is skipped.

### Time and memory

- **Short cells are slow.** The first year of the basin's spin-up takes about a twentieth of a second with 10,000 cells, and a few seconds with 100,000.
- **Each outlook takes as long as running its years.** The basin with an outlook in every year takes about 30 times as long as the supplied file.
- **The caller keeps a profile for each period, even with no plot.** The basin takes 1 GB as 20,000 periods of a year each, and under 15 MB as one period of that length.
- **Running out of memory aborts the program, and under `glacier_TRY` it loses the glacier.** The call then gives `glacier_OUT_OF_MEMORY`, and its whole heap is freed, with every glacier, study and profile that was made there. Later calls with that heap give `glacier_HEAP_LOST`. To be able to carry on, copy the profile's thicknesses to memory of your own first.

## What's proved

These hold for every input, at the calls that C makes. `stet prove` checks them. `make` doesn't, which is why its glacier.h calls them "not proved".

- **Input.** Bad input is refused, and good input is never called bad. A glacier has the cell length that you gave it, and your bed, ice and calving thickness to the nearest micrometer, and its bed and settings never change. Good input may still be refused as too thick, too fast or impossible to balance, and how seldom that happens is only tested.
- **Floating.** Ice is reported as floating exactly when it weighs less than the seawater that would reach down to the bed. It then displaces its own weight, to within a micrometer.
- **The profile.** No thickness is ever negative. Each point's bed, base, surface and thickness in meters round back to the model's own micrometers.
- **The line and the front.** There's a grounding line exactly when the main stretch has floating ice or open sea on its seaward side, and it's within half a cell of that edge. The front is just where the unbroken ice that includes that stretch ends. With no grounded ice, there's no line, and the front is that of the ice nearest the head.
- **The ledger.** Each year's snow, melt and icebergs add up exactly to the change in the profile's ice, in whole units of a micrometer over one cell. Each entry is just what that cause changed.
- **Snow and melt.** A year is run in steps, whose shares add up to exactly the amounts that you gave, negative ones too. That they're spread evenly through the year is only tested. Snow lands everywhere but on the open sea. A negative snowfall thins any ice, the ocean melts only ice that's afloat at the start or the end of a step, and neither takes more than is there. The ledger's snow is never negative unless some cell's snowfall is.
- **Running aground.** In each step, ice that's afloat runs aground just if flow and snow bring enough to cover all of that step's melt and still reach the bed. So does ice that comes into open water. If it stays afloat, it gets all of the melt. That it otherwise melts only until it touches is only tested.
- **Calving.** Floating ice is *held* if it touches grounded ice, or is joined to some by ice of at least your calving thickness. Calving takes exactly the floating ice that isn't held, and no year ends with any left. None ever flows, so a new glacier's loose ice breaks off before any ice moves. That it has no snow or melt first is only tested. The only other icebergs are ice that flows off the end of the bed, which may be held or grounded.
- **The bed's end.** A year's `off_end_units` is exactly the ice that its steps moved past the last cell's seaward edge. It's never positive, and never more ice than the year's icebergs.
- **Sea level.** The causes add up exactly to the change in the ice above flotation, where flow's part is whatever snow and icebergs don't account for. Ocean melt never raises the sea, and icebergs do only when grounded ice flows off the bed's end. A negative snowfall raises it only by what it takes from above flotation, so never by ice that already floats. The year's figures, `sea_level_so_far` and `ice_lost_so_far` are a millimeter for each 362.5 gigatonnes, apart from rounding in the 13th digit.
- **Studies.** A usual climate is refused just when a year would call its amounts bad. In each of the four runs, the ice goes exactly as a glacier's would by itself. A study reports ice leaving by the bed's end just when some run has any. It returns run 1's year, but that every figure in it is passed on unchanged is only tested.
- **Blame.** The four parts are the differences given above, and add up exactly to the real change in whole units. Their millimeters are as exact as a year's. As long as every year's melt has been exactly the usual numbers, the parts *ocean* and *both* are exactly zero. If every year's snowfall has, so are *snowfall* and *both*.
- **Outlooks.** The profile, the change and the report of the bed's end are just what the real glacier would come to in that many years of the usual climate. An outlook is refused only for a negative number of years, or for the problem that one of those years would have. It can't change the study.
- **Failure.** A year that's refused leaves the glacier or the study as it was. A study's year is refused just when one of its runs' is, and the refusal names the first such run and its problem. No call panics, and each year and outlook ends. Running out of memory isn't covered.

The proofs know that flow loses no ice, and that no speed carries ice onto rock that stands above that ice's surface. They don't know how much it moves, or that it otherwise goes downhill.

## What's checked as it runs

Speeds are used only after a check that they balance the forces, at every step. Otherwise the year is refused. That check and the formulas for the forces are only tested.

## What's only tested

- **The flow.** Speeds match exact solutions for a shelf, a slab and a channel to 0.1%, and so does a shelf's thinning over a year. The slab is tried with several values of friction, softness, width and cell length. With 500 m cells, a settled grounding line is within 2% of Schoof's (2007) theory, whether it advances or retreats to get there.
- **Steep rock.** Level ice between two walls stays level and still on drawn beds, whether it's grounded, floating or both. Ice in a hollow of two cells never moves toward the higher surface. A trace of snow on a cliff changes no other ice's speed, apart from its slight drag on a shelf that's all but aground.
- **Refusals.** Reasonable years aren't refused on a thousand rough beds, with snow and then with surface melt. The forces balance in short cells, on 70 smooth beds and one with a million cells. Tests also cover the limit of 100,000 steps, and which problem and which cell a refusal names.
- **The profile.** Tests check each point's distance and speed, the grounding line's place within that half a cell, and that a glacier rebuilt from its profile carries on exactly.
- **The two supplied scenarios.** They're the only evidence for a retreat that outlasts the warming. Each is also run without the warming, and on a longer bed. The slope is run until it stops, and the basin with less melt. The figures for other grids, the front's pace, and time and memory were measured by hand.
- **The caller.** One scenario's table and plot are compared with the same run made straight through the library, and bad files are refused. The plot's shading is tried with every order of two periods' melt and the usual one, and the ends of its rock and ice on 50 drawn beds. On 200 drawn scenarios, a warning names the right time, and a run without one prints the same table on a longer bed. The caller's blame and outlooks are compared with plain glaciers run by hand. On 100 drawn scenarios, a study changes none of the other columns, locks in what a rerun gives, and warns when the first of its runs or outlooks would.

## Work on it

The library is glacier.stet and src/, and each file's tests are beside it. The caller and its tests are in hosts/c/. NOTES.md has the rules that must always hold. To check a change, run `stet prove --thorough`, and then `stet test --thorough --scripts`.
