# cropmap
cropmap is a command that makes a crop map small enough to send to a slow phone. Each cell of the map is a class, such as rice, cotton or a pest warning, so the map can't be blurred or averaged as a photo can. Instead, cropmap removes small details, starting with those that cost the most bytes, until the packed map fits the budget that you give it. It never adds or removes a warning, and it keeps each crop's area close to what it was.

These four words say how it works.
- A **patch** is all the cells of one class that are joined side to side. Cells that only touch at a corner aren't joined.
- A **speck** is a small patch. It has at most 8 cells, unless your rules give another size.
- A **merge** gives a whole speck the class of a patch beside it, which is said to absorb the speck. Your rules say which classes may become which.
- A crop's **drift** is how far its count of cells has moved from the original's, up or down. A crop that loses 100 cells and gains 100 others hasn't drifted. Your rules say how much drift each crop is allowed.

## Try it
You need `stet` and Python 3. Run these commands from the top of the project. They build the program, make up a district of 2,000 by 2,000 cells, shrink it to 60,000 bytes, and unpack the map that a phone would see.

    stet build -o tmp/cropmap
    python3 example/make_district.py 2000 > tmp/district.pgm
    tmp/cropmap shrink tmp/district.pgm --rules example/district.rules --budget 60000 -o tmp/district.crop
    tmp/cropmap unpack tmp/district.crop -o tmp/phone.pgm

`shrink` prints this report. Its table counts the cells of each class, and ends with the drift that the rules allow.

    bytes: 60,000 (120,994 with no merges)
    merges: 33,049
    cells changed: 72,976 of 4,000,000

    class       before    lost  gained      after   drift  allowed
    fallow     631,530  18,796  15,452    628,186  -3,344      any
    rice     1,340,535  20,376  18,512  1,338,671  -1,864   26,810
    cotton   1,331,926  22,227  25,869  1,335,568  +3,642   26,638
    soybean    610,456  11,577  13,143    612,022  +1,566   30,522
    water       80,000       0       0     80,000       0      any
    pest         5,553       0       0      5,553       0   locked

A map that already fits is packed with no merges, unless the rules ask for a sweep (see below). If no permitted merge remains before the budget is met, `shrink` writes nothing, names a budget that it can meet, and exits with 1. The exit code is 2 for bad input, and 3 for output that can't be written.

## Your own maps
A map is a PGM file (P2 or P5) whose gray levels, from 0 to 255, are the classes. The `P2` or `P5` must be followed by a blank, a line end or a comment. So must the last cell of the text form (P2), since the file can't otherwise show that its last number is whole. A map or zones file that ends in its last number is refused as cut short. The packed format is described at the top of src/packed.stet.

## The rules file
The rules give each class a number and a name, and list the changes that are permitted. Every class in the map has to be listed.

    crop 1 rice 2%               # Class 1's cell count may rise or fall by 2%.
    crop 2 cotton 500            # This one's may move by 500 cells.
    crop 3 soybean 2% zone 5%    # 2% in the whole map, and 5% in each zone.
    other 0 fallow               # Its area isn't protected.
    warning 9 pest               # It's never added or removed.
    allow fallow -> rice cotton  # A cell that began as fallow may end as rice or cotton.
    allow rice -> fallow         # Permissions don't chain, so rice can't become cotton.
    speck 8                      # The largest patch to absorb, from 1 to 255 cells. 8 is the default.
    sweep 2                      # Absorb the specks of 1 or 2 cells first, even if the map fits.

## Zones
A zone is a part of the map, such as a block of a district, in which each crop should keep its area too. These commands divide the district above into 255 zones, shrink it with them, and cut out zone 3 as a file of its own.

    python3 bench/blocks.py 2000 > tmp/zones.pgm
    tmp/cropmap shrink tmp/district.pgm --rules example/district.rules --zones tmp/zones.pgm --budget 60000 -o tmp/district.crop
    tmp/cropmap cut tmp/district.crop --zones tmp/zones.pgm --zone 3 -o tmp/three.crop

The zones are a PGM file of the map's width and height, whose gray levels are zone numbers from 1 to 255. Level 0 is in no zone, and counts only toward the whole map. A zone may have any shape, and several parts.

With `--zones`, each crop's drift holds in every zone as well as in the whole map, and the report has a table for each zone. In a zone, a percent is of the crop's count there, and a number of cells applies as written. A crop's second drift, if it has one, takes the place of its first in the zones.

`cut` packs the smallest rectangle that holds a zone, from any packed map, and prints its size and where its top left cell was, counting from 0. Every cell in it is as in the district's file, whatever its zone, and `unpack` reads it like any other map.

## The sweep
A lone cell is usually a mistake, while a plot of six cells is somebody's field. With `sweep N`, `shrink` begins by absorbing every speck of N cells or fewer that the rules and the zones let it, whatever the budget. Larger specks wait, and are only absorbed if the swept map doesn't fit. The line is optional, and N is from 1 to the size of a speck. The report counts the sweep's changes with the rest, and says how many merges it made:

    merges: 41,200 (30,150 by the sweep)

## Limits
- The search for a map that fits may miss a narrow dip in size, and refuse a budget that its merges passed by. On regular patterns, it can miss by 10% or more.
- A sweep is never skipped or undone, even if the map fit without it, and it can make a regular pattern cost far more bytes. So a budget that's met without `sweep` may be missed with it. Take 1,000 by 1,000 cells whose rows repeat `1 2 2 2 0` and `2 1 2 0 2` by turns, under example/district.rules. They take 105 bytes with no sweep, and need 7,325 with `sweep 1`.
- Pure noise is slow, as the times below show, and so is a pattern that's all specks.
- Without a sweep, a map that's made of a few different regular patterns can take 20 s at 2,000 by 2,000 cells, and minutes if it's larger.
- `unpack` and `cut` have no largest map, so give them only your own files. A forged file of 1 KB can make `unpack` take 370 MB, and a larger one more.

## Speed
These are for a whole district of 7,000 by 7,000 cells in 14 classes, which takes 2.2 MB with no merges.

| Job | Four cores | One core | Memory |
|-|-:|-:|-:|
| Shrink it to 60% | 1.0 s | 2.7 s | 70 MB |
| Unpack that | 0.2 s | 0.2 s | 5 MB |
| Miss a budget | 1.0 s | 3.3 s | 65 MB |
| Shrink it to 60% in 255 zones | 1.8 s | 3.8 s | 120 MB |
| Cut one of those zones | 0.3 s | 0.3 s | 110 MB |

    python3 bench/whole_district.py 7000 > tmp/whole.pgm
    sh bench/time.sh tmp/cropmap tmp/whole.pgm

With `sweep 2`, that district takes under a second if the swept map fits, and about a third longer than above to shrink to 60%. `speck 255` can take 10 to 20 s, with a sweep or without. A regular pattern of 2,000 by 2,000 cells takes 2 or 3 s with a sweep. One that's all specks can take 15 s, or 30 s with `speck 255`.

Most of a shrink is spent packing the map about ten times, to find just where it comes to fit. Pure noise is far slower: 4 million cells take 3 s and 180 MB in 4 classes, and 20 s and 820 MB in 14, or over a minute with `speck 255`. A map takes more memory if it has over 16 classes, is in the text form, or comes from a pipe. `STET_CORES` limits the cores, and doesn't change the file.

## What you can count on
When `shrink` saves a map, all of this is true of it:
- The file fits the budget, and unpacks to a map of the original's width and height.
- No warning was added or removed.
- Every cell that changed made a permitted change from its original class.
- Every crop is within its allowed drift, in the whole map and in every zone.

When `cut` saves a zone, the file has every cell of that zone, just as the district's file has it.

Both commands make sure of this on every run, by unpacking their own file and comparing it with their input before they save. It's proved that these checks are right and can't be skipped, and that neither command succeeds without saving a map. That the checks always pass is only tested. If one failed, the program would crash and save nothing.

A proof covers every input, and `stet prove` checks them all. A test covers the inputs that it tries, and `stet test --scripts` runs those. The proofs go by the rules and the maps as the program read them. That it reads a rules file, a map's header and a text map's cells as you wrote them is only tested.

### What else is checked on every run
These checks are proved in the same way.

**The report counts the saved map.** Each class's cells before, lost, gained and after are exact, in the whole map and in each zone. Printing them is only tested, as are the counts of merges and the size with no merges.

**A budget is refused only when no permitted merge remains.** Before it gives up, `shrink` searches the map that its merges have left for one more. A smaller map may still exist, as Limits explains.

**A sweep spares larger fields if it can.** With `sweep N`, if the swept map fits, it's the one that's saved, and no patch of more than N cells was absorbed. This check trusts the size that the program noted for each merge, and its finding that the map fits or doesn't, which are only tested.

For the last two, it's only tested that your rules, zones and budget get from the command line to the check unchanged.

### What else is proved
**Maps are read safely.** No PGM file or rules file can crash the code that reads it, short of running out of memory. No other proof rules out a crash. If a good map or zones file is cut short anywhere, it's refused or is read as the same map.

**Reading loses nothing.** A binary map's cells are the bytes after its header, so long as the file doesn't change while it's read. The program keeps just the cells that it read, and counts each class correctly. It refuses a map for its classes exactly when the rules leave one out.

**No merge takes a crop past its allowed drift,** in the whole map or in a zone, going by the program's running counts. That those counts match the map after every merge is only tested.

**Unpacking undoes packing,** for rows that are packed in one go. A whole file has a header and is packed in parts, so it relies on the check before saving. A packed file gives no rows unless its checksum is right, and gives the same rows however many are unpacked at a time.

### What is only tested
Everything else is only tested. The tests compare the program with a slow, plain version of it in src/reference, and compare each merge with a separate search. They use generated maps and rules, with zones and sweeps and without. These are the main things that rest on tests alone:
- The merges that seem to save most are made first, and merging stops once the map fits.
- The size that a refusal names is a budget that will be met.
- A sweep absorbs every speck that it may, and is never undone.
- `cut` takes the smallest rectangle around a zone, and says correctly where it was.
- A packed file that's damaged or cut short is refused, and `unpack` writes the rows that it unpacks. Nothing proves that a forged file can't crash it.
- The exit codes are right, an input is never overwritten, and a failed save leaves the old file whole.
- The packed format stays the same, and millions of cells take seconds.
