# cropmap
Shrinks a map of crop classes to a budget of bytes, for slow phones. It ranks small patches by the bits saved if a neighbor absorbed them, merges them until the map fits, and codes each cell from its neighbors. Warnings never change, and each crop keeps its area to within a drift that you set.

## Try it
    stet build -o tmp/cropmap
    python3 example/make_district.py 2000 > tmp/district.pgm
    tmp/cropmap shrink tmp/district.pgm --rules example/district.rules --budget 60000 -o tmp/district.crop
    tmp/cropmap unpack tmp/district.crop -o tmp/phone.pgm

`shrink` reports the area that changed, in cells:

    bytes: 60,000 (120,994 with no merges)
    merges: 33,049
    cells changed: 72,976 of 4,000,000

    class       before    lost  gained      after   drift  allowed
    fallow     631,530  18,796  15,452    628,186  -3,344      any
    rice     1,340,535  20,376  18,512  1,338,671  -1,864   26,810
    cotton   1,331,926  22,227  25,869  1,335,568  +3,642   26,638
    soybean    610,456  11,577  13,143    612,022  +1,566   30,522
    water       80,000       0       0     80,000       0      any
    pest         5,553       0       0      5,553       0   locked

It exits with 1 if no permitted merge remains before the budget is met. It then writes nothing, and names a budget that it can meet. Bad input is 2, and output that can't be written is 3.

A map is a PGM file (P2 or P5) whose gray levels, from 0 to 255, are the classes. The packed format is described at the top of src/packed.stet.

## The rules file
    crop 1 rice 2%               # Class 1's cell count may rise or fall by 2%.
    crop 2 cotton 500            # This one's may move by 500 cells.
    other 0 fallow               # Its area isn't protected.
    warning 9 pest               # It's never added or removed.
    allow fallow -> rice cotton  # A cell that began as fallow may end as rice or cotton.
    allow rice -> fallow         # Permissions don't chain, so rice can't become cotton.
    speck 8                      # The largest patch to absorb, from 1 to 255 cells. 8 is the default.

Every class in the map has to be listed.

## Speed
These are for halving the packed size, on one core.

| Map | Cells | Time | Memory |
|-|-:|-:|-:|
| The example district | 4 million | 0.3 s | 17 MB |
| The example district | 25 million | 2.4 s | 100 MB |
| The example district | 100 million | 11 s | 380 MB |
| Pure noise in four classes | 4 million | 10 s | 210 MB |

## What's proved, checked and tested
**Proved.** `shrink` never saves a file that's over the budget. No PGM file can crash its reader, short of running out of memory. The counts of each class's cells before, lost, gained and after are exact. Laying them out in the report is only tested.

**Checked on every run.** Before it saves, `shrink` unpacks its own bytes and audits them against the original: no warning was added or removed, every changed cell made a permitted change from its original class, and every crop is within its drift. It's proved that the audit accepts exactly the maps that keep those rules, and that the shrinker returns no map that fails it. A failed audit would be a bug, and ends the run with nothing saved.

**Only tested.**
- The merges pass that audit, and end only when no permitted merge remains. Each step is compared with a search of all possible merges, on generated maps.
- The estimates of bits saved, the ranking, and that merging stops once the map fits.
- Unpacking undoes packing, and refuses a file that's damaged or cut short.
- Maps and rules are read as they were written, and a failed save leaves the old file whole.
