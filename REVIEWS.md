# Reviews
The bugs in both reviews of 2027-01-09 are fixed. The owner has answered their questions, and
README.md gives the rules.

## 2027-01-09, of 37e5a99
Three bugs, all small. None loses data or makes the report untrue.

### Bugs, worst first
**1. Two speakers in one direction can get different mixes.** Run this with `--horizon`:

```text
name,x,y,z
FL,3,2,0
FR,3,-2,0
BL,-3,2,0
BR,-3,-2,0
FL high,3,2,2
FR high,3,-2,2
BL high,-3,2,2
BR high,-3,-2,2
FL far,9,6,0
```

`FL far` is straight behind `FL`, and three times as far away. NOTES.md says "Speakers in one
direction get the same mix", so each of its gains should be three times `FL`'s. The program exits
with 0, and writes two different mixes. In three channels they even have opposite signs:

| | acn0 | acn4 | acn8 | acn9 |
|-|-|-|-|-|
| `FL`, times 3 | 0.250 | 0.038 | -0.121 | -0.080 |
| `FL far` | 0.237 | 0.236 | 0.157 | 0.108 |

With `FL far,6,4,0` the mixes agree. It happens without `--horizon` too, and in angles, where one
speaker is at azimuth -33.3 and the other at 326.7. It was rare in drawn rooms in x, y and z (1 of
283), and the figures in the room above are no worse for it.

**2. Some spaces around a cell get a layout refused.** NOTES.md says "Spaces of any kind around a cell
are dropped", so each of these should be read as it is without them. Each exits with 1. In the first
two, the message asks for the header that the file already has.

| The layout, as for `printf` | The message |
|-|-|
| `name,\tx,\ty,\tz\nL,\t2,\t1,\t0\nR,\t2,\t-1,\t0\n`, lined up with tabs. So with semicolons | the header needs name,x,y,z or … |
| `name,x,y,z\xc2\xa0\nL,2,1,0\n`, with a no-break space in the header. One in a row is dropped | the header needs name,x,y,z or … |
| `name, x, y, z, note\nA, 1, 0, 0, "left, high"\n`, with a space before a quoted cell | line 2: an unquoted cell contains a quote |

**3. A results folder whose name ends in `/.` is refused.** If the folder `a` exists,
`gains room.csv --out a/.` should write into it, as `--out a/`, `--out .` and `--out a/..` write into
theirs. It exits with 3, and prints "(an invalid path, such as one with a name that's empty, . or ..,
or contains a slash): the path or the operation is invalid".

### For the owner to decide
- **Should a run that can't save with-spot.csv leave the earlier results?** The ticket says "The
  report, decoder.csv and map.svg stay as they are". If that's about a failed run, it isn't met. With a
  limit on file size that only with-spot.csv exceeded, the run exited with 3 and printed no report, but
  it had replaced decoder.csv and map.svg, and removed the old with-spot.csv. NOTES.md allows that.
- **May the spot be where a speaker already hangs?** Four speakers at azimuths 0, 90, 180 and -90, at
  elevation 0 and 3 m, with `--horizon --order 1`, get the row `extra,90,0,3`. That's the very point of
  the second one. The figures show that it gains nothing, but no words say so.
- **Should the report warn when the figures after "With it" are worse?** Four speakers at ±45 and ±135
  with `--horizon` go from 100% good and 0.0° off to 68% good and 2.9° off. The fifth raises the order
  to 2, which sharpens the focus and is judged more strictly. The report doesn't mention `--order 1`.
- **Should with-spot.csv be able to run into its own folder?** This is the open question in NOTES.md.
  It's refused with 2, also through a link, and nothing is lost. Two folders in turn work.

### What was tried, and held
- 1,373 drawn rooms, at requested orders 1 to 5, all around, with `--lowest` and with `--horizon`.
  decoder.csv was played through formulas written for this review. The averages, "at worst" and the
  loudness matched the report, the loudness kept its limits, and with-spot.csv gave the promised figures.
- The gaps that README.md names. In 150 nearly flat rooms, "at worst" missed no sound on a grid of half
  a degree, however wide its spread. In 209 rooms, no point of a coarse grid beat the spot by 1° on
  average without losing focus or coverage. In 126 runs on symmetrical rooms in x, y and z, rounding
  moved no promised angle by more than 1°. No drawn room needed the same signal for all its speakers.
- 28 standard or degenerate rigs, and even rings up to order 11 against their limits.
- 1,500 drawn layouts with separators and quotes in their cells, each run again from its with-spot.csv,
  and some 50 odd files. No speaker was lost. The maps of the odd files were well-formed XML. No map
  was looked at as a picture.
- Links, folders and a pipe in place of the results, a layout from a pipe, and 12 runs at once.
- 2,700 speakers at order 1 took 6 s, and 256 at order 15 took 30 s. A rough ring of 48 at order 23
  with `--horizon` took 112 s, where README.md says about a minute.

## 2027-01-09, a second look, of 7575b9a
The code is the same as above, so those bugs and questions stand. This review found one more small
bug, in the map. It found none in decoder.csv, with-spot.csv or the report.

### The bug
**The map can show a speaker that plays as muted.** Run this cube, whose lower half is muted, with
`--horizon`:

```text
name,x,y,z,muted
FL up,2,2,1,no
FR up,2,-2,1,no
BL up,-2,2,1,no
BR up,-2,-2,1,no
FL down,2,2,-1,yes
FR down,2,-2,-1,yes
BL down,-2,2,-1,yes
BR down,-2,-2,-1,yes
```

The map's caption says "4 playing, 4 muted", and its key says "● speaker, ○ muted speaker". So it
should show four ●, as NOTES.md's rule 5 has the map tell the truth. The program exits with 0, and all
four panels show four ○ and no ●, as if nothing played. Each ● is wholly covered by a white ○. The two
names at each corner are also printed on top of each other, whether or not one is muted.

It happens without `--horizon` too, where a muted speaker is listed after one that plays in the same
direction, as with `L,30,0,3,no` and then `old L,30,0,3,yes`.

### For the owner to decide
The first two rooms are given as azimuth/elevation, with every speaker at 3 m.

- **Should the map show every weak place that the report names?** Take 0/0, 90/0, 180/0, -90/0, 45/50
  and -135/50, with `--lowest -20`. The report says "under 1% poor" and names two weak places at
  elevation -20°, off by 20.5°, which is true. The map has nothing poor on it, as the strip is thinner
  than its cells. That happened in 10 of 1,800 drawn rooms, always at the lowest elevation.
- **How far off may a sound from a speaker's own direction be?** Rule 4 says that it keeps its
  direction, and README.md admits "over 20° at order 1". Take -16/57, 85/68, 83/13, -134/69 and 143/34,
  with `--lowest 0`. A sound from the fourth speaker's direction is 29° off, which is poor. At higher
  orders, the worst in those 1,800 rooms was 12°, leaving out high and low speakers with `--horizon`.
- **Should a row that begins with `#` be refused?** Someone may write `#R,0,1,0` to take a speaker out.
  It's read as a speaker named `#R`, which plays. Rule 8 allows that, and only the count gives it away.

### What was tried, and held
- Three maps, as pictures. They were drawn by a small renderer written for this review, with boxes in
  place of text, so no real lettering was seen. In 60 rooms up to order 7, every cell of the first
  panel had the color that separate formulas give for decoder.csv.
- 2,800 drawn rooms, most of them lopsided: all in front, on the ceiling, on the floor, or in clusters.
  In 1,000, as SN3D and as N3D up to order 7, "at worst" missed nothing and the loudness kept its limits.
  In the other 1,800, the weak places and the loudness "at any height" were true, and none needed the
  same signal for all its speakers.
- 800 more rooms, listed backwards and turned, some with speakers at a pole, at ±180° or at one point.
  The order of the rows changed nothing. Turning moved the average error by over 4° in four rooms, and
  by 8° at most. At the same order, no spot made both direction and focus clearly worse.
- The spot with `--horizon` against every tenth azimuth, in 63 rooms. The widest gap at order 0, in 300.
- Even rings of up to 192 speakers, and up to order 15, against their limits. Line arrays, stacks, a
  corridor, a wall and a dome, at orders 7 to 10. One core gave the same bytes as four.
- Delays and distance gains in 400 layouts of 17 to 40 speakers, with several sample rates, speeds of
  sound and separators. Some 55 odd files, with control characters, repeated columns or a cut last row.
- Some 50 odd options and paths. `--out new/../other` is refused with 3 and "access is denied" if `new`
  doesn't exist. If the report can't be printed, as on a full disk, the exit code is 101, which
  README.md doesn't list.
