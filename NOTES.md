# Notes

## Open questions
- **What is a "cause" of sea level?** Here it's the process that changed the ice above flotation: snow, flow, melt or icebergs. So ocean melt scores zero, and the rise that it sets off by thinning the shelf appears under flow. To find all that a warming is to blame for, run the scenario with and without it.
- **Should floating ice count for anything?** Here it doesn't, as is usual. Its fresh meltwater really takes up about 3% more room than the seawater that it displaced, and that's left out.
- **What is a "whole unit"?** Here it's a micrometer of ice over one cell.
- **Which lift-off point, if there are several?** Here it's the one nearest the glacier's head, so a shelf that touches a shoal further out doesn't move it.

## Rules that must always hold
1. Ice counts as floating only when it's too thin to rest on the bed at that depth.
2. Thickness never goes negative.
3. Each year's snow, melt and icebergs match the change in ice exactly, in whole units.
4. Losing ice that already floats doesn't raise the sea, and the causes of a rise add up to all of it.
5. The ocean melts only floating ice, and ice that the glacier still holds never breaks off.
6. Bad input is refused, a year that's refused changes nothing, and no input crashes the C program.
7. A glacier pushed back onto a bed that deepens inland keeps retreating after the warming stops, and one on a bed that rises inland recovers.
