# Reviews
Both bugs below have since been fixed, and the questions for the owner are settled.

## 2027-01-08, at 6dacd4a
One new bug. The panic that the review below found is still open.

### 1. With a sweep, a small map of a regular pattern can take minutes
**Input.** An orchard of 1,000 by 1,000 cells. Every second row has mango and pulses by turns, and the rows between are fallow:

    stet build -o tmp/cropmap
    python3 -c 'import sys; n = 1000
    sys.stdout.buffer.write(b"P5 %d %d 255 " % (n, n) + (b"\1\2" * (n // 2) + bytes(n)) * (n // 2))' > tmp/orchard.pgm
    tmp/cropmap shrink tmp/orchard.pgm --rules tmp/orchard.rules --budget 100 -o tmp/orchard.crop

The rules are:

    other 0 fallow
    other 1 mango
    other 2 pulses
    allow mango -> fallow pulses
    allow pulses -> fallow mango
    allow fallow -> mango pulses
    sweep 1

**Right answer.** A file of at most 100 bytes, in a second or two. SPEC.md says that "millions of cells should take seconds", and the ticket keeps that for a sweep. README.md names only pure noise and `speck 255` as slow.

**What it did.** It wrote a file of 100 bytes after 86 s. Twice the side takes about 16 times as long. These are on four cores:

| Side | `sweep 1`, budget 0 | No sweep, budget 0 |
|-|-:|-:|
| 250 | 0.4 s | 0.05 s |
| 500 | 4.9 s | 0.15 s |
| 1,000 | 75 s | 0.6 s |
| 2,000 | stopped at 330 s (budget 200) | 2.8 s |

It happens with drifts too. Take example/district.rules, and 1,000 by 1,000 cells whose rows repeat `1 2 2 2 0` and `2 1 2 0 2` by turns. A budget of 0 is refused in 0.5 s, and in 89 s with `sweep 1`. Other patterns are slow with `sweep 2`.

I only saw it where the swept map doesn't fit and nearly the whole map is one pattern. With 10 stray cells the orchard took 12 s, with 100 it took 4 s, and with 1,000 it was quick. The benchmark district wasn't affected.

### For the owner to decide
- **A sweep can cost far more bytes than the review below saw.** The second map above can be sent in 105 bytes with no sweep, and needs 7,325 with `sweep 1`. That bears on the open question in NOTES.md.

### What I tried
- 17,000 random maps, about 700 of them of 70,000 to 165,000 cells, with second drifts, zones, sweeps and repeating patterns. A separate checker judged the permissions, the drifts, every count in the report's tables, the size with no merges, and `cut`'s line and cells. The size in each refusal was met, and a byte less was refused. Each map gave the same file and report as text with comments, with its rules shuffled, on one core. All were right.
- Times for 1,100 small repeating patterns with a sweep, which found the bug.
- The district in 255 zones with 24 sets of drifts, in over 200 classes, and as text: under 3 s each. With `speck 255` and a sweep it took up to 16 s. Pure noise of 4 million cells in zones took 6 s or more, and I stopped the slowest runs at 15 s.
- A map replaced or cut short while it's read, four runs saving to one file, runs killed while saving, a limit on file size, and a closed standard output. The output was always whole. A killed run can leave a hidden temporary file beside it.
- Names in Indian scripts, classes named `zone`, `allow` and `->`, drifts up to 2^56 cells and spelled oddly, and a file name that isn't UTF-8. Nothing was misread.

## 2027-01-08, at 17c7d08
One bug.

### 1. With `sweep 2` or more, `shrink` can panic on a good map and good rules
**Input.** The benchmark district, with a table in which a crop may become fallow, but fallow stays as it is:

    stet build -o tmp/cropmap
    python3 bench/whole_district.py 7000 > tmp/whole.pgm
    (grep -v '^allow fallow' bench/whole_district.rules; echo 'sweep 2') > tmp/sweep.rules
    tmp/cropmap shrink tmp/whole.pgm --rules tmp/sweep.rules --budget 1600000 -o tmp/whole.crop

**Right answer.** A file of at most 1,600,000 bytes that keeps the rules. The ticket says that after the sweep "merging goes on as it does today". That budget is met with no sweep and with `sweep 1`. A budget that can't be met should exit with 1 and name one that can.

**What it did.** It exited with 101 and wrote nothing:

    stopped: Panic at src/shrinker.stet:95 "the packed map breaks the rules"

So did budgets of 1,750,000, 1,700,000, 1,650,000 and 1,500,000, and so did `sweep 4`, and 255 zones. 1,800,000 was met. With `--budget 0`, in place of a refusal:

    stopped: Panic at src/checkpoints.stet:216 "the merges didn't end where the rules do"

**A small case.** The map is `P2 7 1 255 4 2 1 3 2 2 2`, the budget is 15, and the rules are:

    other 1 rice
    other 2 cotton
    other 3 pond
    other 4 wheat
    allow rice -> cotton pond
    allow cotton -> pond wheat
    sweep 2

The right answer is exit 1 and "the map needs 16 bytes", as it is without the last line. It gave the second panic.

No wrong map was ever saved, but such a district can't be sent with a sweep.

### For the owner to decide
README.md or NOTES.md names both of these.
- **A text map that's cut inside its last number can lose a warning, with no message.** `P2 2 1 255 1 12`, less its last digit, is read as two cells of rice where it had rice and blight, and `shrink` succeeds. Only the last cell is at risk. Should a text map have to end with a blank?
- **A sweep can lose a budget that the map already met.** Take 200 by 200 cells of fallow, with a lone mango cell in every second row and column, a drift of 2% and `allow mango -> fallow`. It packs to 20 bytes. With `sweep 1` it needs 25, so a budget of 20 is refused. This is the open question in NOTES.md.

The three limits that the zones ticket settled (narrow dips, slow noise and no largest map) aren't raised again.

### What I tried
- 6,000 random maps of up to 3,500 cells in 3 to 7 classes, with uneven tables, tight drifts, warnings, zones and sweeps. A separate checker judged permissions, drifts, the budget, the size in a refusal, and that a sweep takes no larger patch and leaves no speck that it could take. 21 panicked as above, all with `sweep 2` or more. The rest were right.
- The district of 7,000 by 7,000 with sweeps, tight drifts, and zones as blocks, stripes and noise: about 2 s at most. As one row it took 6 s, and as one column 11 s. Checkerboards and stripes with `speck 255` were quick too. One core and three gave the same file.
- A packed file cut at every length, and with a bit flipped in every byte: always refused. With its checksum made right again, it never crashed `unpack`. A forged 1 KB file took 350 MB, as README.md warns.
- Links to an input or an output, pipes, appending to standard output, a full device, a file given twice over, odd budgets, odd `sweep` and `crop` lines, and `cut` at zones 0, 1, 255 and 256. Nothing was lost or misread.
