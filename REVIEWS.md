# Reviews

## 2027-01-08, at 6031b01

I found two small bugs, both where floating ice meets low land, and none in negative snowfall, studies or the ledger. Below, the width is 20,000 m and the other settings are the defaults. Beds and ice are in meters, from the head.

### Bugs, worst first

1. **Level ice in a closed hollow heaps itself up by over 200 m, and never comes to rest.**
   - Input: in the library, cells of 100 m, bed 5000, 0, -1100, 50, 5000 and ice 0, 100, 926, 50, 0, with no snow or melt. All of the ice's surface is at 100 m, and the middle cell floats.
   - Right answer: it stays level and still, and the sea doesn't change, since nothing drives it. At a step like this, README.md allowed only "tens of meters", and gave short cells as the cure.
   - What it did: after a year, the surfaces are at 234, 61 and 332 m, and the sea has fallen 0.00185 mm. After 3,000 years, the second cell is still moving at 560 m a year.
   - It takes an extreme bed. Of 20,000 drawn hollows, three still moved at over 10 m a year after 1,000 years. None did where the bed's steps were 400 m or less.
2. **Floating ice that nothing holds doesn't break off if it starts beside a bare beach.**
   - Input: `cell_length 1000`, `width 20000`, `point 0 10 0`, `point 500 10 0`, `point 1500 -600 300`, `point 2500 -600 300`, `point 3500 -600 0`, `point 9000 -600 0` and `period 1000 0 0`. No ice is grounded, and no snow falls.
   - Right answer: year 1 has icebergs of -600,000,000 units, and no change in the sea. NOTES.md says that such ice "breaks off in its first year", and it does with the land at 33 m.
   - What it did: year 1 has no icebergs, 1.1 m of ice on the beach, a grounding line at 503 m and a fall in the sea. In year 100, 96% of the ice is still there. If it's meant to run aground like this, the fault is in NOTES.md's line.

### Known gaps, for the owner to decide

- **Short cells don't cure a sheer step.** Put 5 km of 926 m shelf over a bed at -1100, beside 5 km of land at 50 with ice level with it, and then a wall. Within ten years, the ice rises 104 m in 1,000 m cells, and 135 m in 10 m ones. With the step spread over 1 km, it rises under a meter in cells of 500 m or less.
- **The basin's lesson is fragile.** With a cool melt of 1.0 in place of 1.2, its line recovers from 160 km in year 200 to 171 km. README.md doesn't say so. It does say that dates depend on the grid: year 130 locks in 4.4 mm with 500 m cells, and 1.9 mm with 125 m ones.
- **Surface melt on floating ice** doesn't raise the sea, though the ticket makes no exception. That's NOTES.md's open question, and I'd keep it as it is.
- **Shading ignores the usual climate.** With `usual 0.5 1` and only `period 3 0.5 30`, the plot says that warm years are shaded, and shades none.
- **An outlook in every year is slow.** The basin with `stop_in 1 1500 1` took 139 s, where the supplied file takes 3. From year 200, each outlook only repeats the real run.
- **Each period costs memory, even with no plot.** The basin as 20,000 periods of one year took 1 GB. As one period it took 13 MB, for the same table.
- **A micrometer decides a shelf.** One on a cliff holds 300 m of floating ice, and a snowfall of -0.000001 then sets it all adrift.
- **An inland hollow is sea.** On bed 500, -50, 500, 5000, 40 m of ice in the hollow leaves as icebergs in a year.
- **A bed's height is checked only at cells' centers.** A point 500 km high passes if it's between two.

### What I tried

- 4,000 drawn glaciers for 450 years each, on smooth and rough beds, with snowfall of both signs. None was refused or slow. On 1,500 of them, a mirror image agreed to 0.05 mm, and with no climate the highest ice never rose. Cutting each year into 30 changed the thicknesses by 0.1% in the median, by 2% at the 95th percentile, and by 47% at worst, in a glacier that was about to vanish.
- The 20,000 hollows above. 57 were refused as too fast, all with towers of ice in cells of 100 m or less.
- From C: 50,000 tiny glaciers with extreme numbers, null arrays, a study that outlives its glacier, and outlooks from four threads. Nothing crashed.
- The caller under sanitizers, with the limits of snowfall, odd numbers, and files that are empty, doubled or cut short. A line that starts with a NUL is silently skipped, as is one after a comment that ends in a lone CR. Also a plot aimed at the table or at a link to the scenario, a full disk, and the table piped back in.
- README.md's C example and tables, and both scenarios in cells from 125 to 2,000 m. A million cells with a study and three outlooks took 7 s and 700 MB.

### What's called proved

I planted five slips in a copy. The prover caught a panic in a study's message, a run's refusal being ignored, and a study swapping snow with melt. These two left every claim proved, though tests caught both:

- `Span.part_of` gives a year's whole snow and melt at its start. The claims fix the total, and not that it's spread evenly.
- `advanced`, in src/study.stet, returns a year whose `sea_level_so_far` is its `ice_lost_so_far`. The claim that a study returns run 1's year goes through that same helper.
