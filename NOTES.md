# Notes

## Open questions
- **Should specks be ranked by bits saved, or by bits saved for each cell changed?** SPEC.md says bits saved, so that's the ranking. It takes a ragged patch of eight cells before a lone cell. The other would meet a budget with fewer cells changed.
- **Should a map that misses its budget still be written?** SPEC.md only has the command say so. It isn't written, so that a script can't send it by mistake. The message gives a budget that can be met.
- **Is drift the net change in a crop's cells?** It's taken to be, since SPEC.md speaks of the count. A crop that loses 100 cells and gains 100 elsewhere hasn't drifted. The report shows both numbers.

## Rules that must always hold
1. A warning is on the phone's map exactly where it was on the original: none is added, removed or turned into another.
2. Every cell that changed made a permitted change from its original class, however many merges it went through.
3. Each crop's cell count stays within its allowed drift.
4. The file that's written fits the budget, and unpacks to exactly the map that the report describes.
5. The command gives up on a budget only when no permitted merge remains, and then it says so.
6. A file that was cut short or damaged on its way is refused, and isn't shown as a different map.
