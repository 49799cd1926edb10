# Notes

## Open questions
- **Should specks be ranked by bits saved, or by bits saved for each cell changed?** SPEC.md says bits saved, so that's the ranking. It takes a ragged patch of eight cells before a lone cell. The other would meet a budget with fewer cells changed.
- **Should a map that misses its budget still be written?** SPEC.md only has the command say so. It isn't written, so that a script can't send it by mistake. The message gives a budget that can be met.
- **Is drift the net change in a crop's cells?** It's taken to be, since SPEC.md speaks of the count. A crop that loses 100 cells and gains 100 elsewhere hasn't drifted. The report shows both numbers.
- **May the packed format, or the search for the last merge, change for speed?** Tuning kept every output byte, so neither did. But the format is one stream that can't be split among cores, and the search packs the map about ten times. Those are most of the time that's left.
- **How long should the search go on before it gives up?** It usually packs a few dozen versions or fewer, to stay within seconds. On a map of regular patterns it can miss a narrow dip in size, by 10% or more, and refuse a budget that it passed by. To be sure, it would have to pack the map after every merge.
- **Must a map of pure noise also take seconds?** It's taken that real maps are mostly fields. README.md has the times for noise, most of which go to merges that wait for room in a drift.
- **Should `unpack` have a largest map?** It has none, since SPEC.md gives none. So a forged file of 1 KB can make it take 370 MB, and a larger one more. A limit would be needed to unpack files from strangers.

## Rules that must always hold
1. A warning is on the phone's map exactly where it was on the original: none is added, removed or turned into another.
2. Every cell that changed made a permitted change from its original class, however many merges it went through.
3. Each crop's cell count stays within its allowed drift.
4. The file that's written fits the budget, and unpacks to exactly the map that the report describes.
5. The command gives up on a budget only when no permitted merge remains, and then it says so.
6. A file that was cut short or damaged on its way is refused, and isn't shown as a different map.

## Other rules that a user would notice
- Cells make a patch, and patches are neighbors, only where they share a side. A patch is absorbed whole, and may be absorbed again if it's still a speck.
- A drift in percent is of the crop's original count, rounded down to whole cells. It's from 0% to 100%, with at most two decimal places.
- Drift holds after every merge, and two merges are never made as a swap. So a crop with a drift of 0 never changes.
- A merge that drift holds back is made as soon as there's room, with the smallest first between any two classes.
- Savings are estimates from the original map. Merges that seem to save nothing are tried last, since they may open the way for others.
- The search is greedy, and measures the size only at some points. Before it gives up, it closes in on the smallest that it sees among the last merges. So the size in a refusal is a budget that will be met, but a smaller map may exist, even between two of those points.
- A map that already fits isn't changed. The same inputs always give the same file.
- A rules file that allows a change to or from a warning is refused, and so is an output that's one of the inputs.
- The output can't be a named pipe or a shell's `>(…)`. To use a pipe, write to /dev/stdout.
- A text map needn't end with a blank, so one that's cut inside its last number is read with that cell wrong.
- The packed file has class numbers only, with no names or coordinates. `unpack` writes P5 with a maximum value of 255.
- If the output is standard output, as with `-o /dev/stdout`, the report goes to standard error.
