# Reviews

## 2027-01-08, at 6031b01

I found two small bugs, both where floating ice meets low land, and none in negative snowfall, studies or the ledger. Below, the width is 20,000 m and the other settings are the defaults. Beds and ice are in meters, from the head.

### Bugs, worst first

1. **Level ice in a closed hollow heaps itself up by over 200 m, and never comes to rest.**
   - Input: in the library, cells of 100 m, bed 5000, 0, -1100, 50, 5000 and ice 0, 100, 926, 50, 0, with no snow or melt. All of the ice's surface is at 100 m, and the middle cell floats.
   - Right answer: it stays level and still, and the sea doesn't change, since nothing drives it. At a step like this, README.md allowed only "tens of meters", and gave short cells as the cure.
   - What it did: after a year, the surfaces are at 234, 61 and 332 m, and the sea has fallen 0.00185 mm. After 3,000 years, the second cell is still moving at 560 m a year.
   - It takes an extreme bed. Of 20,000 drawn hollows, three still moved at over 10 m a year after 1,000 years. None did where the bed's steps were 400 m or less.
2. **Floating ice that nothing holds doesn't break off if it starts beside a bare beach.**
   - Input: `cell_length 1000`, `width 20000`, `point 0 10 0`, `point 500 10 0`, `point 1500 -600 300`, `point 2500 -600 300`, `point 3500 -600 0`, `point 9000 -600 0` and `period 1000 0 0`. No ice is grounded, and no snow falls.
   - Right answer: year 1 has icebergs of -600,000,000 units, and no change in the sea. NOTES.md says that such ice "breaks off in its first year", and it does with the land at 33 m.
   - What it did: year 1 has no icebergs, 1.1 m of ice on the beach, a grounding line at 503 m and a fall in the sea. In year 100, 96% of the ice is still there. If it's meant to run aground like this, the fault is in NOTES.md's line.

### Known gaps, for the owner to decide

- **Short cells don't cure a sheer step.** Put 5 km of 926 m shelf over a bed at -1100, beside 5 km of land at 50 with ice level with it, and then a wall. Within ten years, the ice rises 104 m in 1,000 m cells, and 135 m in 10 m ones. With the step spread over 1 km, it rises under a meter in cells of 500 m or less.
- **The basin's lesson is fragile.** With a cool melt of 1.0 in place of 1.2, its line recovers from 160 km in year 200 to 171 km. README.md doesn't say so. It does say that dates depend on the grid: year 130 locks in 4.4 mm with 500 m cells, and 1.9 mm with 125 m ones.
- **Surface melt on floating ice** doesn't raise the sea, though the ticket makes no exception. That's NOTES.md's open question, and I'd keep it as it is.
- **Shading ignores the usual climate.** With `usual 0.5 1` and only `period 3 0.5 30`, the plot says that warm years are shaded, and shades none.
- **An outlook in every year is slow.** The basin with `stop_in 1 1500 1` took 139 s, where the supplied file takes 3. From year 200, each outlook only repeats the real run.
- **Each period costs memory, even with no plot.** The basin as 20,000 periods of one year took 1 GB. As one period it took 13 MB, for the same table.
- **A micrometer decides a shelf.** One on a cliff holds 300 m of floating ice, and a snowfall of -0.000001 then sets it all adrift.
- **An inland hollow is sea.** On bed 500, -50, 500, 5000, 40 m of ice in the hollow leaves as icebergs in a year.
- **A bed's height is checked only at cells' centers.** A point 500 km high passes if it's between two.

### What I tried

- 4,000 drawn glaciers for 450 years each, on smooth and rough beds, with snowfall of both signs. None was refused or slow. On 1,500 of them, a mirror image agreed to 0.05 mm, and with no climate the highest ice never rose. Cutting each year into 30 changed the thicknesses by 0.1% in the median, by 2% at the 95th percentile, and by 47% at worst, in a glacier that was about to vanish.
- The 20,000 hollows above. 57 were refused as too fast, all with towers of ice in cells of 100 m or less.
- From C: 50,000 tiny glaciers with extreme numbers, null arrays, a study that outlives its glacier, and outlooks from four threads. Nothing crashed.
- The caller under sanitizers, with the limits of snowfall, odd numbers, and files that are empty, doubled or cut short. A line that starts with a NUL is silently skipped, as is one after a comment that ends in a lone CR. Also a plot aimed at the table or at a link to the scenario, a full disk, and the table piped back in.
- README.md's C example and tables, and both scenarios in cells from 125 to 2,000 m. A million cells with a study and three outlooks took 7 s and 700 MB.

### What's called proved

I planted five slips in a copy. The prover caught a panic in a study's message, a run's refusal being ignored, and a study swapping snow with melt. These two left every claim proved, though tests caught both:

- `Span.part_of` gives a year's whole snow and melt at its start. The claims fix the total, and not that it's spread evenly.
- `advanced`, in src/study.stet, returns a year whose `sea_level_so_far` is its `ice_lost_so_far`. The claim that a study returns run 1's year goes through that same helper.

## 2027-01-09, at 7b51586

I looked where the review above didn't, and found one bug in the model and two small ones in the plot. The code hasn't changed since that review, so its two bugs still stand.

### Bugs, worst first

1. **Floating ice that's near grounding can escape the ocean's melt and run aground, however warm the sea is.** A study then gives the ocean too little of the blame, with no warning.
   - Input: `cell_length 2000`, `width 2000`, `point 0 600 0`, `point 10000 -50 0`, `point 100000 -250 0`, `spin_up 3000 0.3 1`, `period 200 0.3 10` and `usual 0.3 1`. The spin-up leaves the last cell of ice afloat, 102.1 m thick, where it would ground at 103.4 m.
   - Right answer: flow and snow bring that cell 1.4 m a year and the ocean takes 10, so it ends year 1 afloat at 93.6 m. In year 200 the line is at 28,000 m, and `blame_ocean_mm` is 0.00455. The library gives just that if each year is cut into 12, 50 or 365 parts, by scaling the climate, softness and friction. So does the caller with `spin_up 2999`.
   - What it did: none of that cell melts. It ends year 1 grounded at 103.5 m, and the line *advances* from 28,980 to 30,000 m and stays. `blame_ocean_mm` in year 200 is 0.00079, a sixth of the right answer. It's the same with a melt of 1000.
   - A smaller input: in the library, with the default settings and cells of 1,000 by 20,000 m, bed -200, -300, 5000 has ice 236.28, 336, 0. The snowfall is 0.5, 0.5, 0 and the melt is 30. The floating cell should thin to 306.5 m in a year, and does if an unrelated fast glacier lies beyond the wall. Alone, it grows to 336.5 m, and a century passes with no melt at all.
   - How often: on 325 drawn glaciers in shallow seas, cutting each year into 50 changed the ocean's blame by 0.7% in the median, and by over 8% in one in twenty. It changes the supplied scenarios' final rise by under 2%.
2. **The plot draws a cliff and open sea at the glacier's head.**
   - Input: `cell_length 1000`, `width 20000`, `point 0 500 100`, `point 3000 200 0`, `point 4000 -100 0`, `point 9000 -600 0` and `period 20 0.5 1`.
   - Right answer: rock about 500 m high at the left edge, since the file says so and the head is an ice divide.
   - What it did: the rock plunges from 450 m to the chart's floor, below -600 m, with sea behind it, so the glacier looks like an island. This is half a cell wide, so it's too narrow to see in the supplied scenarios.
3. **A run of one year has no lines in its charts over time.** Use the same file with `period 1 0.5 1`. The year's figures are in the table and should show in the plot, but each line is a single point, which SVG doesn't draw.

### Known gaps, for the owner to decide

- **The slope never fully recovers, and the grid decides how far it gets.** NOTES.md's rule 8 says that it recovers. Run on to year 80,000, its line stops for good at 162.2 km, from 169.3, and the sea stays 1.17 mm up. That's 0.73 mm with 250 m cells, and 0.52 mm with 125 m ones. Even in year 1500, the 125 m cells give 12% less rise. README.md's "under 2%" is true only of the basin.
- **A thick shelf sheds icebergs as it advances, and a low calving thickness lets the front outrun the ice.** In 1,000 m cells, a shelf nearly 400 m thick moved 0.9 km in 40 years. It lost a fifth of that advance as icebergs, and nearly as much in 25 m cells. With a calving thickness of 1 m, its front moved 5 km.
- **A refused run leaves an earlier plot in place,** where it can be taken for the new one. The caller does exit with 1.
- **Running out of memory under `glacier_TRY` loses the glacier,** with all else on that heap. README.md says only that the program doesn't abort.

### What I tried

- 4,000 drawn glaciers for 350 years each, with the width, softness, friction, calving thickness and cell length all varied widely, and a snowfall that changes along the bed. None took half a second. Three were refused as too fast, all on slippery beds steeper than 45 degrees.
- Known answers. A land ice cap with snow above and melt below settles within 1% of the exact height, and within a cell of the exact margin. A thin slab on steep land slides within 1% of the exact speed. In a valley too wide for a shelf to hold anything back, ocean melt moves the line by at most about a cell.
- Both scenarios for 30,000 years in cells from 125 to 1,000 m, and for 1,500 years with each year cut into 40.
- From C: a glacier and three studies of it advancing on four threads, under helgrind and memcheck, with the usual climate's arrays freed and the glacier's profiles overwritten. Also a caller built with `-ffast-math`, the header as C99 and C++, and 899 memory limits under `glacier_TRY`. Nothing crashed, and the threads' answers agreed.
- Five plots by eye, in a rough viewer that shows text only as boxes. The supplied scenarios' plots look right.
