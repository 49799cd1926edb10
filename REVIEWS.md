# Reviews

## 2027-01-08, at 17c7d08
One bug.

### 1. With `sweep 2` or more, `shrink` can panic on a good map and good rules
**Input.** The benchmark district, with a table in which a crop may become fallow, but fallow stays as it is:

    stet build -o tmp/cropmap
    python3 bench/whole_district.py 7000 > tmp/whole.pgm
    (grep -v '^allow fallow' bench/whole_district.rules; echo 'sweep 2') > tmp/sweep.rules
    tmp/cropmap shrink tmp/whole.pgm --rules tmp/sweep.rules --budget 1600000 -o tmp/whole.crop

**Right answer.** A file of at most 1,600,000 bytes that keeps the rules. The ticket says that after the sweep "merging goes on as it does today". That budget is met with no sweep and with `sweep 1`. A budget that can't be met should exit with 1 and name one that can.

**What it did.** It exited with 101 and wrote nothing:

    stopped: Panic at src/shrinker.stet:95 "the packed map breaks the rules"

So did budgets of 1,750,000, 1,700,000, 1,650,000 and 1,500,000, and so did `sweep 4`, and 255 zones. 1,800,000 was met. With `--budget 0`, in place of a refusal:

    stopped: Panic at src/checkpoints.stet:216 "the merges didn't end where the rules do"

**A small case.** The map is `P2 7 1 255 4 2 1 3 2 2 2`, the budget is 15, and the rules are:

    other 1 rice
    other 2 cotton
    other 3 pond
    other 4 wheat
    allow rice -> cotton pond
    allow cotton -> pond wheat
    sweep 2

The right answer is exit 1 and "the map needs 16 bytes", as it is without the last line. It gave the second panic.

No wrong map was ever saved, but such a district can't be sent with a sweep.

### For the owner to decide
README.md or NOTES.md names both of these.
- **A text map that's cut inside its last number can lose a warning, with no message.** `P2 2 1 255 1 12`, less its last digit, is read as two cells of rice where it had rice and blight, and `shrink` succeeds. Only the last cell is at risk. Should a text map have to end with a blank?
- **A sweep can lose a budget that the map already met.** Take 200 by 200 cells of fallow, with a lone mango cell in every second row and column, a drift of 2% and `allow mango -> fallow`. It packs to 20 bytes. With `sweep 1` it needs 25, so a budget of 20 is refused. This is the open question in NOTES.md.

The three limits that the zones ticket settled (narrow dips, slow noise and no largest map) aren't raised again.

### What I tried
- 6,000 random maps of up to 3,500 cells in 3 to 7 classes, with uneven tables, tight drifts, warnings, zones and sweeps. A separate checker judged permissions, drifts, the budget, the size in a refusal, and that a sweep takes no larger patch and leaves no speck that it could take. 21 panicked as above, all with `sweep 2` or more. The rest were right.
- The district of 7,000 by 7,000 with sweeps, tight drifts, and zones as blocks, stripes and noise: about 2 s at most. As one row it took 6 s, and as one column 11 s. Checkerboards and stripes with `speck 255` were quick too. One core and three gave the same file.
- A packed file cut at every length, and with a bit flipped in every byte: always refused. With its checksum made right again, it never crashed `unpack`. A forged 1 KB file took 350 MB, as README.md warns.
- Links to an input or an output, pipes, appending to standard output, a full device, a file given twice over, odd budgets, odd `sweep` and `crop` lines, and `cut` at zones 0, 1, 255 and 256. Nothing was lost or misread.
