# Notes

## Open questions
- May the search without a sweep measure the size at fewer points, as it does after one? A map that's made of a few different regular patterns can have thousands of those points, and take 20 s at 2,000 by 2,000 cells. Spreading them out would change some of those maps' files and refusals, which rule 9 forbids, so for now they're slow.

## Rules that must always hold
1. A warning is on the phone's map exactly where it was on the original: none is added, removed or turned into another.
2. Every cell that changed made a permitted change from its original class, however many merges it went through.
3. Each crop's cell count stays within its allowed drift in every zone, and in the whole map.
4. The file that's written fits the budget, and unpacks to exactly the map that the report describes.
5. Given a good map and good rules, `shrink` saves a map that keeps the rules, or says that no merge remains that the rules and the zones permit, and names a budget that it can meet. It never panics.
6. A packed file that was cut short or damaged on its way is refused, and isn't shown as a different map. A map or zones file that was cut short is never read with other cells than it had.
7. A zone's file has every cell of that zone, warnings included, exactly as the district's file has it.
8. With `sweep N`, if the swept map fits, no patch of more than N cells is absorbed.
9. Without `sweep`, files and reports are as they were before the rules could have one.

## Other rules that a user would notice
- Cells make a patch, and patches are neighbors, only where they share a side. A patch is absorbed whole, and may be absorbed again if it's still a speck.
- Specks are ranked by bits saved, however many cells they change.
- Drift is net. A crop that loses 100 cells and gains 100 others hasn't drifted, in the whole map or in a zone that has them all.
- A drift in percent is of the crop's original count, rounded down to whole cells. It's from 0% to 100%, with at most two decimal places.
- In a zone, a percent is of the crop's original count there, and a number of cells applies as written. So a crop with a percent can't enter a zone that had none of it. Cells in no zone count only toward the whole map.
- Borders don't split patches. A speck across borders is absorbed whole or not at all, and needs room in each zone for its cells there. Its neighbor may be in any zone.
- Drift holds after every merge, and two merges are never made as a swap. So a crop with a drift of 0 never changes.
- A merge that drift holds back is made as soon as there's room, with the smallest first between any two classes. One that a zone holds back holds up no other. Of those that have room again, the smallest goes first and then the one that saves most, ahead of those that the whole map held back.
- Savings are estimates from the original map. Merges that seem to save nothing are tried last, since they may open the way for others.
- The search is greedy, and measures the size only at some points. Before it gives up, it closes in on the smallest that it sees among the last merges. So the size in a refusal is a budget that will be met, but a smaller map may exist, even between two of those points.
- After a sweep, the search measures the size at no more than about 24 points before it closes in, however much the merges seem to save.
- A missed budget writes nothing.
- The sweep is over when no speck of N cells or fewer has a permitted merge. It keeps every rule that other merges do, and makes even those that add bytes. It's never skipped or undone to meet a budget, even if the map fit without it.
- A speck that drift still holds back when the sweep is over may be absorbed later, once a larger one has made room. That merge isn't counted as the sweep's.
- After a sweep, the larger specks are ranked as they then are. Permissions, drifts and the prices behind the savings still go by the original map.
- Without a sweep, a map that already fits isn't changed. The same inputs always give the same file.
- A rules file that allows a change to or from a warning is refused, and so is an output that's one of the inputs.
- The output can't be a named pipe or a shell's `>(…)`. To use a pipe, write to /dev/stdout.
- The packed file has class numbers only, with no names or coordinates. So only the line that `cut` prints says where a piece belongs. All of that line's numbers have commas, as the report's do. `unpack` writes P5 with a maximum value of 255.
- If the output is standard output, as with `-o /dev/stdout`, the report or `cut`'s line goes to standard error.
