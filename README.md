# cropmap
Shrinks a map of crop classes to a budget of bytes, for slow phones. It ranks small patches by the bits saved if a neighbor absorbed them, merges them until the map fits, and codes each cell from its neighbors. Warnings never change, and each crop keeps its area to within a drift that you set, in the whole map and in each zone.

## Try it
    stet build -o tmp/cropmap
    python3 example/make_district.py 2000 > tmp/district.pgm
    tmp/cropmap shrink tmp/district.pgm --rules example/district.rules --budget 60000 -o tmp/district.crop
    tmp/cropmap unpack tmp/district.crop -o tmp/phone.pgm

`shrink` reports the area that changed, in cells:

    bytes: 60,000 (120,994 with no merges)
    merges: 33,049
    cells changed: 72,976 of 4,000,000

    class       before    lost  gained      after   drift  allowed
    fallow     631,530  18,796  15,452    628,186  -3,344      any
    rice     1,340,535  20,376  18,512  1,338,671  -1,864   26,810
    cotton   1,331,926  22,227  25,869  1,335,568  +3,642   26,638
    soybean    610,456  11,577  13,143    612,022  +1,566   30,522
    water       80,000       0       0     80,000       0      any
    pest         5,553       0       0      5,553       0   locked

It exits with 1 if no permitted merge remains before the budget is met. It then writes nothing, and names a budget that it can meet. Bad input is 2, and output that can't be written is 3.

A map is a PGM file (P2 or P5) whose gray levels, from 0 to 255, are the classes. The `P2` or `P5` must be followed by a blank, a line end or a comment. So must the last cell of the text form (P2), since the file can't otherwise show that its last number is whole. A map or zones file that ends in its last number is refused as cut short. The packed format is described at the top of src/packed.stet.

## The rules file
    crop 1 rice 2%               # Class 1's cell count may rise or fall by 2%.
    crop 2 cotton 500            # This one's may move by 500 cells.
    crop 3 soybean 2% zone 5%    # 2% in the whole map, and 5% in each zone.
    other 0 fallow               # Its area isn't protected.
    warning 9 pest               # It's never added or removed.
    allow fallow -> rice cotton  # A cell that began as fallow may end as rice or cotton.
    allow rice -> fallow         # Permissions don't chain, so rice can't become cotton.
    speck 8                      # The largest patch to absorb, from 1 to 255 cells. 8 is the default.
    sweep 2                      # Absorb the specks of 1 or 2 cells first, even if the map fits.

Every class in the map has to be listed.

## The sweep
A lone cell is usually a mistake, while a plot of six cells is somebody's field. With `sweep N`, `shrink` begins by absorbing every speck of N cells or fewer that the rules and the zones let it, whatever the budget. Larger specks wait, and are only absorbed if the swept map doesn't fit. The line is optional, and N is from 1 to the size of a speck. The report counts the sweep's changes with the rest, and says how many merges it made:

    merges: 41,200 (30,150 by the sweep)

## Zones
    python3 bench/blocks.py 2000 > tmp/zones.pgm
    tmp/cropmap shrink tmp/district.pgm --rules example/district.rules --zones tmp/zones.pgm --budget 60000 -o tmp/district.crop
    tmp/cropmap cut tmp/district.crop --zones tmp/zones.pgm --zone 3 -o tmp/three.crop

The zones are a PGM file of the map's width and height, whose gray levels are zone numbers from 1 to 255. Level 0 is in no zone, and counts only toward the whole map. A zone may have any shape, and several parts.

With `--zones`, each crop's drift holds in every zone as well as in the whole map, and the report has a table for each zone. In a zone, a percent is of the crop's count there, and a number of cells applies as written. A crop's second drift, if it has one, takes the place of its first in the zones.

`cut` packs the smallest rectangle that holds a zone, from any packed map, and prints its size and where its top left cell was, counting from 0. Every cell in it is as in the district's file, whatever its zone, and `unpack` reads it like any other map.

## Limits
- The search for a map that fits may miss a narrow dip in size, and refuse a budget that its merges passed by. On regular patterns, it can miss by 10% or more.
- A sweep is never skipped or undone, even if the map fit without it, and it can make a regular pattern cost far more bytes. So a budget that's met without `sweep` may be missed with it. Take 1,000 by 1,000 cells whose rows repeat `1 2 2 2 0` and `2 1 2 0 2` by turns, under example/district.rules. They take 105 bytes with no sweep, and need 7,325 with `sweep 1`.
- Pure noise is slow, as the times below show, and so is a pattern that's all specks.
- Without a sweep, a map that's made of a few different regular patterns can take 20 s at 2,000 by 2,000 cells, and minutes if it's larger.
- `unpack` and `cut` have no largest map, so give them only your own files. A forged file of 1 KB can make `unpack` take 370 MB, and a larger one more.

## Speed
These are for a whole district of 7,000 by 7,000 cells in 14 classes, which takes 2.2 MB with no merges.

| Job | Four cores | One core | Memory |
|-|-:|-:|-:|
| Shrink it to 60% | 1.0 s | 2.7 s | 70 MB |
| Unpack that | 0.2 s | 0.2 s | 5 MB |
| Miss a budget | 1.0 s | 3.3 s | 65 MB |
| Shrink it to 60% in 255 zones | 1.8 s | 3.8 s | 120 MB |
| Cut one of those zones | 0.3 s | 0.3 s | 110 MB |

    python3 bench/whole_district.py 7000 > tmp/whole.pgm
    sh bench/time.sh tmp/cropmap tmp/whole.pgm

With `sweep 2`, that district takes under a second if the swept map fits, and about a third longer than above to shrink to 60%. `speck 255` can take 10 to 20 s, with a sweep or without. A regular pattern of 2,000 by 2,000 cells takes 2 or 3 s with a sweep. One that's all specks can take 15 s, or 30 s with `speck 255`.

Most of a shrink is spent packing the map about ten times, to find just where it comes to fit. Pure noise is far slower: 4 million cells take 3 s and 180 MB in 4 classes, and 20 s and 820 MB in 14, or over a minute with `speck 255`. A map takes more memory if it has over 16 classes, is in the text form, or comes from a pipe. `STET_CORES` limits the cores, and doesn't change the file.

## What's proved, checked and tested
`stet prove` checks the proofs. Apart from the one about reading, they don't rule out a crash. They take the rules, a map's header and a text map's cells as the program read them. That it reads those as they were written is only tested.

### Checked on every run, by checks that are proved
The proofs show that these checks are right and can't be skipped, and not that they always pass. A failed check is a bug, and ends the run with a panic and nothing saved.
- **A saved map keeps the rules.** `shrink` unpacks its own file and compares it with the original before it saves. So the file fits the budget and has the original's shape, no warning was added or removed, every changed cell made a permitted change from its original class, and every crop is within its drift, in the whole map and in every zone. The check accepts every map that keeps those rules.
- **The report's counts are exact.** Each class's cells before, lost, gained and after are those of the saved map, in the whole map and in each zone. Printing them is only tested, as are the counts of merges and the size with no merges.
- **A budget is refused only when no permitted merge remains.** `shrink` first searches the map that all its merges leave, for a merge that the rules and the zones permit (src/patches.stet). That doesn't show that the budget couldn't be met, since the size is only measured after some of the merges.
- **If the swept map fits, it's the one that's saved, and no patch of more than N cells was absorbed.** This check relies on the size that was noted for each merge, and on the packer's word that the map fits or doesn't. Both are only tested. So is that the sweep absorbs anything at all.
- **A zone's file has every cell of that zone, as the district's file has it.** `cut` unpacks its own file too, and compares it with the district before it saves.

The proofs about refusing and sweeping stop at src/shrinker.stet. That the command hands it your rules, zones and budget unchanged is only tested.

### Proved
- **Reading.** No map file or rules file can crash the code that reads it, short of running out of memory. A binary map's cells are the bytes after its header. Reading a map in pieces gives the same answer as reading it whole, if the file doesn't change meanwhile.
- **A file that was cut short.** Wherever a good map or zones file is cut, binary or text, what's left is refused or is read as the same map.
- **Keeping the map.** The original that's kept in memory has just the cells that were read, and the right area for each class. A map is refused for its classes just when it has one that the rules don't list.
- **Drift along the way.** No merge takes a crop past its drift, in the whole map or in a zone, going by the program's running counts. That those counts match the map after every merge is only tested.
- **Coding.** Unpacking undoes packing, for rows that are coded in one go by the program's own coder (src/round_trip.stet). That isn't proved of a whole file, which has a header and is packed in parts on several cores. Whole files are checked on every run, as above.
- **Saving.** A shrink or a cut doesn't succeed without saving a map to the output. The exit codes are only tested.
- **Unpacking.** A file gives no rows unless its checksum is right, and the same rows however many are unpacked at a time.

### Only tested
- Every merge is a permitted one and none is overlooked, so the checks above pass. Each step is compared with a plain search that shares no code with the merger or the audit, on generated maps with zones and without, warnings, sweeps, uneven tables, up to 255 classes and `speck 255`. test/random_maps.py also shrinks maps of many shapes, of up to about 500,000 cells, as far as they go.
- The savings, the order of merges, the file and the size in a refusal are those of the plain version in src/reference. So is the packed format, which the proofs take from this program's own unpacker.
- The size in a refusal is a budget that will be met.
- After a sweep, a regular pattern is packed only some dozens of times, and millions of cells take seconds.
- A merge that a zone holds back is made once it has room. One zone over the whole map, with no second drifts, changes no file.
- A sweep makes the merges that `speck N` would, ends only when none of them remains, and is never undone. Without `sweep`, the files and reports are those of earlier versions.
- A piece is the smallest rectangle around its zone, has the bytes that `shrink` would write for it, and is where `cut` says.
- The estimates of bits saved, the ranking, and that merging stops once the map fits.
- On 60 small maps of orchards, the search comes within a byte of the least size after any merge. On other maps it can miss by more.
- A file that's damaged or cut short is refused, and `unpack` writes the rows that it gets. Nothing proves that a forged file can't crash it.
- The report is laid out correctly, an input is never overwritten, and a failed save leaves the old file whole.
