# Notes

## Open questions
None.

## Rules that must always hold
1. Ice counts as floating only when it's too thin to rest on the bed at that depth.
2. Thickness never goes negative.
3. Each year's snow, melt and icebergs match the change in ice exactly, in whole units. Cutting the year into more steps loses none of a snowfall to rounding, whether it's positive or negative.
4. Losing ice that already floats doesn't raise the sea, and the causes of a rise add up to all of it. So all of the ice that a negative snowfall takes is booked under snow, and only the part from above flotation raises the sea.
5. The ocean melts only floating ice, and floating ice never runs aground while the ocean melts it faster than flow and snow feed it.
6. Ice that the glacier still holds never breaks off, and each year ends with all of its floating ice held. A new glacier may have loose ice, which its profile shows. That's all among year 1's icebergs: it breaks off before it can flow, gather snow or melt, and changes nothing in sea level.
7. Ice never flows onto rock that stands above its surface, whatever lies on that rock.
8. A glacier pushed back onto a bed that deepens inland can keep retreating after the warming stops, where one on a bed that rises inland recovers in part.
9. With no snow, melt or icebergs, ice that lies level from one rock wall to another stays level, whether it's grounded, floating or both.
10. The ice reported as leaving by the bed's end is exactly what left that way, and never more than the year's icebergs.
11. The grounding line and the front always belong to the main stretch, as README.md defines it.
12. A study's four parts add up exactly to the real change, in whole units. While the real melt has always been the usual one, ocean and both are exactly zero, and likewise for snowfall and both.
13. An outlook is exactly what would really happen, and taking one changes nothing that follows.
14. Bad input is refused, a year that's refused changes nothing, and no number crashes the library.

## Other rules

### The ice
- The head is an ice divide, and no ice crosses it.
- Ice that passes the end of the bed counts as icebergs even if the bed ends on land, and grounded ice raises the sea as it goes.
- In each step, a negative snowfall comes before the ocean's melt, so it has the first share of a shelf that's too thin for both. What either finds no ice for is neither booked nor owed later.
- Ice that flows into open water counts as floating, however shallow that is. Ice that begins and ends a step afloat adds nothing to any cause of sea level.
- A cell is wholly grounded or wholly floating for melt and for the ledgers. Only the bed's forces and the reported grounding line look between cells.
- Where rock stands partway up a shelf's face, the shelf moves more slowly than the ice that crosses that rock, in either direction. The rock never pushes a shelf away.
- A shelf may end in one cell that's thinner than the calving thickness, and grounded ice on either side can hold it.
- Besides the cube law, ice has a trace of linear flow. It adds 1% to a speed of a millimeter a year, and 0.01% to one of a meter a year.
- Ice weighs 917 kg and seawater 1,028 kg per cubic meter.
- To keep the ledger within 64 bits, heights and yearly amounts are at most 100 km, and there are at most a million cells. A cell's length and width are at most 40,000 km.
- A year is refused if it needs over 100,000 steps or a step of under a second, if ice would pass 100 km, or if the forces can't be balanced.

### Studies
- A study's blame and outlooks count from the study's start, while the running totals in its years still count from when the glacier was made.
- An outlook has no limit on its years. It follows the real glacier alone, so it can be taken even when another run's next year would be refused.

### The caller
- If a year or an outlook is refused, the caller exits with 1, and in a study it says which run or outlook it was. The table stops before that year's row, and has no heading if that's in the spin-up.
- A `stop_in` line's STEP has no upper limit. Its need for `usual` and its LAST are checked once the rest of the file is found good, and a refusal still names its line.
- A setting that's given twice is refused even if both values agree. The limits on a scenario's thicknesses, snowfall and melt apply before any rounding.
- A scenario's bed has as many whole cells as fit before its last point, and any length left over is dropped.
- The plot shades a period as warm if its snowfall is negative, even by too little to take a unit, or if its ocean melt is above the lowest of any period, or in a study, above the usual one.
- The plot draws the first cell's rock and ice level out to its left edge, and the last cell's rock level out to its right edge.
