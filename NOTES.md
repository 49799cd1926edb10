# Notes

## Rules that must always hold
1. A warning is on the phone's map exactly where it was on the original: none is added, removed or turned into another.
2. Every cell that changed made a permitted change from its original class, however many merges it went through.
3. Each crop's cell count stays within its allowed drift in every zone, and in the whole map.
4. The file that's written fits the budget, and unpacks to exactly the map that the report describes.
5. Given a good map and good rules, `shrink` saves a map that keeps the rules, or says that no merge remains that the rules and the zones permit, and names a budget that it can meet. It never panics.
6. A packed file that was cut short or damaged on its way is refused, and isn't shown as a different map. A map or zones file that was cut short is never read with other cells than it had.
7. A zone's file has every cell of that zone, warnings included, exactly as the district's file has it.
8. With `sweep N`, if the swept map fits, no patch of more than N cells is absorbed.

## Other rules that a user would notice
- **Patches** are neighbors only where they share a side. A speck that was absorbed may be absorbed again, if the patch that it joined is still a speck. Zones don't split patches. A speck across borders needs room in each zone for its cells there, and its neighbor may be in any zone.
- **Drift** holds after every merge. Two merges are never made as a swap, so a crop with a drift of 0 never changes. A percent is from 0% to 100%, with at most two decimal places. It's of the crop's original count, rounded down to whole cells, so a crop with a percent can't enter a zone that had none of it.
- **Ranking.** Specks are ranked by bits saved, however many cells they change. The savings are estimated with the original map's prices, even after a sweep. Merges that seem to save nothing are tried last, since they may open the way for others.
- **Waiting.** A merge that drift holds back is made as soon as there's room, with the smallest first between any two classes. One that a zone holds back holds up no other. Of those that have room again, the smallest goes first and then the one that saves most, ahead of those that the whole map held back.
- **The search** is greedy, and measures the size only at checkpoints, of which there are at most about 24 after a sweep. Before it gives up, it closes in on the smallest size that it sees among the last merges. The same inputs always give the same file.
- **The sweep** makes even the merges that add bytes. When it's over, the larger specks are ranked as they then are. A speck that it had no room for may be absorbed once a larger one has made room, and that merge isn't counted as the sweep's.
- **Bad input** includes a rules file that allows a change to or from a warning, and an output that's one of the inputs.
- **Pipes.** The output can't be a named pipe or a shell's `>(…)`. To use a pipe, write to /dev/stdout. Whenever the output is standard output, the report or `cut`'s line goes to standard error.
- **The packed file** has class numbers only, with no names or coordinates. So only the line that `cut` prints says where a piece belongs. All of that line's numbers have commas, as the report's do. `unpack` writes P5 with a maximum value of 255.
