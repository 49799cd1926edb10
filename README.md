# cropmap
Shrinks a map of crop classes to a budget of bytes, for slow phones. It ranks small patches by the bits saved if a neighbor absorbed them, merges them until the map fits, and codes each cell from its neighbors. Warnings never change, and each crop keeps its area to within a drift that you set, in the whole map and in each zone.

## Try it
    stet build -o tmp/cropmap
    python3 example/make_district.py 2000 > tmp/district.pgm
    tmp/cropmap shrink tmp/district.pgm --rules example/district.rules --budget 60000 -o tmp/district.crop
    tmp/cropmap unpack tmp/district.crop -o tmp/phone.pgm

`shrink` reports the area that changed, in cells:

    bytes: 60,000 (120,994 with no merges)
    merges: 33,049
    cells changed: 72,976 of 4,000,000

    class       before    lost  gained      after   drift  allowed
    fallow     631,530  18,796  15,452    628,186  -3,344      any
    rice     1,340,535  20,376  18,512  1,338,671  -1,864   26,810
    cotton   1,331,926  22,227  25,869  1,335,568  +3,642   26,638
    soybean    610,456  11,577  13,143    612,022  +1,566   30,522
    water       80,000       0       0     80,000       0      any
    pest         5,553       0       0      5,553       0   locked

It exits with 1 if no permitted merge remains before the budget is met. It then writes nothing, and names a budget that it can meet. Bad input is 2, and output that can't be written is 3.

A map is a PGM file (P2 or P5) whose gray levels, from 0 to 255, are the classes. The packed format is described at the top of src/packed.stet.

## The rules file
    crop 1 rice 2%               # Class 1's cell count may rise or fall by 2%.
    crop 2 cotton 500            # This one's may move by 500 cells.
    crop 3 soybean 2% zone 5%    # 2% in the whole map, and 5% in each zone.
    other 0 fallow               # Its area isn't protected.
    warning 9 pest               # It's never added or removed.
    allow fallow -> rice cotton  # A cell that began as fallow may end as rice or cotton.
    allow rice -> fallow         # Permissions don't chain, so rice can't become cotton.
    speck 8                      # The largest patch to absorb, from 1 to 255 cells. 8 is the default.
    sweep 2                      # Absorb the specks of 1 or 2 cells first, even if the map fits.

Every class in the map has to be listed.

## The sweep
A lone cell is usually a mistake, while a plot of six cells is somebody's field. With `sweep N`, `shrink` begins by absorbing every speck of N cells or fewer that the rules and the zones let it, whatever the budget. Larger specks wait, and are only absorbed if the swept map doesn't fit. The line is optional, and N is from 1 to the size of a speck. The report counts the sweep's changes with the rest, and says how many merges it made:

    merges: 41,200 (30,150 by the sweep)

## Zones
    python3 bench/blocks.py 2000 > tmp/zones.pgm
    tmp/cropmap shrink tmp/district.pgm --rules example/district.rules --zones tmp/zones.pgm --budget 60000 -o tmp/district.crop
    tmp/cropmap cut tmp/district.crop --zones tmp/zones.pgm --zone 3 -o tmp/three.crop

The zones are a PGM file of the map's width and height, whose gray levels are zone numbers from 1 to 255. Level 0 is in no zone, and counts only toward the whole map. A zone may have any shape, and several parts.

With `--zones`, each crop's drift holds in every zone as well as in the whole map, and the report has a table for each zone. In a zone, a percent is of the crop's count there, and a number of cells applies as written. A crop's second drift, if it has one, takes the place of its first in the zones.

`cut` packs the smallest rectangle that holds a zone, from any packed map, and prints its size and where its top left cell was, counting from 0. Every cell in it is as in the district's file, whatever its zone, and `unpack` reads it like any other map.

## Limits
- The search for a map that fits may miss a narrow dip in size, and refuse a budget that its merges passed by. On regular patterns, it can miss by 10% or more.
- A sweep is never undone, and it can make a regular pattern cost more bytes. So a budget that's met without `sweep` may be missed with it.
- Pure noise is slow, as the times below show.
- `unpack` and `cut` have no largest map, so give them only your own files. A forged file of 1 KB can make `unpack` take 370 MB, and a larger one more.

## Speed
These are for a whole district of 7,000 by 7,000 cells in 14 classes, which takes 2.2 MB with no merges.

| Job | Four cores | One core | Memory |
|-|-:|-:|-:|
| Shrink it to 60% | 1.0 s | 2.7 s | 70 MB |
| Unpack that | 0.2 s | 0.2 s | 5 MB |
| Miss a budget | 1.0 s | 3.3 s | 65 MB |
| Shrink it to 60% in 255 zones | 1.8 s | 3.8 s | 120 MB |
| Cut one of those zones | 0.3 s | 0.3 s | 110 MB |

    python3 bench/whole_district.py 7000 > tmp/whole.pgm
    sh bench/time.sh tmp/cropmap tmp/whole.pgm

With `sweep 2`, that district takes under a second if the swept map fits, and about a third longer than above to shrink to 60%. `speck 255` can take 10 to 20 s, with a sweep or without.

Most of a shrink is spent packing the map about ten times, to find just where it comes to fit. Pure noise is far slower: 4 million cells take 3 s and 180 MB in 4 classes, and 20 s and 820 MB in 14, or over a minute with `speck 255`. A map takes more memory if it has over 16 classes, is in the text form, or comes from a pipe. `STET_CORES` limits the cores, and doesn't change the file.

## What's proved, checked and tested
`stet prove` checks the proofs. Unless one says that nothing can crash, it's about the runs that don't.

### Checked on every run, by checks that are proved
A failed check would be a bug, and ends the run with a panic and nothing saved. The proofs show that the checks are right and can't be skipped, and not that they always pass.
- **Before it saves,** `shrink` unpacks its own bytes and audits them against the cells that it read. So any file that it saves fits the budget, and when it's read from its start, gives a map of the original's shape in which no warning was added or removed, every changed cell made a permitted change from its original class, and every crop is within its drift, in the whole map and in every zone that was read. The audit reads the file in sections, but that's proved to give the same map, whatever the packer's bookmarks say.
- **The audit** accepts just the maps that keep those three rules. Its counts of each class's cells before, lost, gained and after are exact, for the whole map and for each zone, and they're what the report is given.
- **Before it gives up,** `shrink` searches the map that all its merges leave. The search passes just when that map keeps the rules and has no permitted merge, as src/patches.stet defines one, which includes having room in the zones. It gets that map from the history of merges, which is only tested. Nothing proves that the map was over the budget all along, and it may not have been, since it's only measured after some of the merges.
- **After a sweep,** `shrink` checks that no merge in its history had more than N cells. If the packer finds that the swept map fits, that file is the one that's saved. That the history has each merge's true size, and that the packer passes every map that fits, are only tested.
- **Before it saves,** `cut` unpacks its own bytes too. So any file that it saves unpacks to a rectangle of the district's cells, and that rectangle is proved to hold all of the zone.

### Proved
- **Reading.** No map file can crash its reader, whole or in pieces, and no rules file can crash its parser, short of running out of memory. Reading a map in pieces accepts the same files as parsing it whole, and gives the same cells, if the file doesn't change meanwhile. A binary map's cells are the bytes after its header.
- **Keeping the map.** The runs read back as the cells that were read, and the areas are theirs. A map is refused for its classes just when it has one that the rules don't list.
- **Drift.** The ranking hands out no merge that would take a crop past its drift, and none is recorded that would do so in a zone. Both go by their own counts. That the merger counts each zone's cells rightly, records each merge, and changes just those cells, is only tested.
- **Coding.** Unpacking undoes packing, for any rows that are packed as one band (src/round_trip.stet). That covers the tuned code that asks about the cells, learns the odds and codes the answers, in both directions. It stops short of a whole file: the header, the passing of bands between cores, and repacking from a bookmark are only tested, and checked by the audit.
- **Saving.** A shrink or a cut doesn't succeed without saving a map to the output. The exit codes are only tested.
- **Unpacking.** A file gives the same rows whatever bands it's read in, and none unless its checksum is right.

### Only tested
- Every merge is a permitted one and none is overlooked, so the checks above pass. Each step is compared with a plain search that shares no code with the merger or the audit, on generated maps with zones and without, warnings, up to 255 classes and `speck 255`. test/random_maps.py also shrinks maps of many shapes, of up to about 500,000 cells, as far as they go.
- The savings, the order of merges, the file and the size in a refusal are those of the plain version in src/reference. So is the packed format, which the proofs take from this program's own unpacker.
- A merge that a zone holds back is made once it has room. One zone over the whole map, with no second drifts, changes no file.
- A sweep makes the merges that `speck N` would, ends only when none of them remains, and is never undone. Without `sweep`, the files and reports are those of earlier versions.
- A piece is the smallest rectangle around its zone, has the bytes that `shrink` would write for it, and is where `cut` says.
- The estimates of bits saved, the ranking, and that merging stops once the map fits.
- On 60 small maps of orchards, the search comes within a byte of the least size after any merge. On other maps it can miss by more.
- A file that's damaged or cut short is refused, and `unpack` writes the rows that it gets. Nothing proves that a forged file can't crash it.
- The rules, a map's header and the cells of a text map mean what was written.
- The report is laid out correctly, an input is never overwritten, and a failed save leaves the old file whole.
