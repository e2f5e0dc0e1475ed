# Reviews

## 2027-01-09, of 37e5a99
Three bugs, all small. None loses data or makes the report untrue.

### Bugs, worst first
**1. Two speakers in one direction can get different mixes.** Run this with `--horizon`:

```text
name,x,y,z
FL,3,2,0
FR,3,-2,0
BL,-3,2,0
BR,-3,-2,0
FL high,3,2,2
FR high,3,-2,2
BL high,-3,2,2
BR high,-3,-2,2
FL far,9,6,0
```

`FL far` is straight behind `FL`, and three times as far away. NOTES.md says "Speakers in one
direction get the same mix", so each of its gains should be three times `FL`'s. The program exits
with 0, and writes two different mixes. In three channels they even have opposite signs:

| | acn0 | acn4 | acn8 | acn9 |
|-|-|-|-|-|
| `FL`, times 3 | 0.250 | 0.038 | -0.121 | -0.080 |
| `FL far` | 0.237 | 0.236 | 0.157 | 0.108 |

With `FL far,6,4,0` the mixes agree. It happens without `--horizon` too, and in angles, where one
speaker is at azimuth -33.3 and the other at 326.7. It was rare in drawn rooms in x, y and z (1 of
283), and the figures in the room above are no worse for it.

**2. Some spaces around a cell get a layout refused.** NOTES.md says "Spaces of any kind around a cell
are dropped", so each of these should be read as it is without them. Each exits with 1. In the first
two, the message asks for the header that the file already has.

| The layout, as for `printf` | The message |
|-|-|
| `name,\tx,\ty,\tz\nL,\t2,\t1,\t0\nR,\t2,\t-1,\t0\n`, lined up with tabs. So with semicolons | the header needs name,x,y,z or … |
| `name,x,y,z\xc2\xa0\nL,2,1,0\n`, with a no-break space in the header. One in a row is dropped | the header needs name,x,y,z or … |
| `name, x, y, z, note\nA, 1, 0, 0, "left, high"\n`, with a space before a quoted cell | line 2: an unquoted cell contains a quote |

**3. A results folder whose name ends in `/.` is refused.** If the folder `a` exists,
`gains room.csv --out a/.` should write into it, as `--out a/`, `--out .` and `--out a/..` write into
theirs. It exits with 3, and prints "(an invalid path, such as one with a name that's empty, . or ..,
or contains a slash): the path or the operation is invalid".

### For the owner to decide
- **Should a run that can't save with-spot.csv leave the earlier results?** The ticket says "The
  report, decoder.csv and map.svg stay as they are". If that's about a failed run, it isn't met. With a
  limit on file size that only with-spot.csv exceeded, the run exited with 3 and printed no report, but
  it had replaced decoder.csv and map.svg, and removed the old with-spot.csv. NOTES.md allows that.
- **May the spot be where a speaker already hangs?** Four speakers at azimuths 0, 90, 180 and -90, at
  elevation 0 and 3 m, with `--horizon --order 1`, get the row `extra,90,0,3`. That's the very point of
  the second one. The figures show that it gains nothing, but no words say so.
- **Should the report warn when the figures after "With it" are worse?** Four speakers at ±45 and ±135
  with `--horizon` go from 100% good and 0.0° off to 68% good and 2.9° off. The fifth raises the order
  to 2, which sharpens the focus and is judged more strictly. The report doesn't mention `--order 1`.
- **Should with-spot.csv be able to run into its own folder?** This is the open question in NOTES.md.
  It's refused with 2, also through a link, and nothing is lost. Two folders in turn work.

### What was tried, and held
- 1,373 drawn rooms, at requested orders 1 to 5, all around, with `--lowest` and with `--horizon`.
  decoder.csv was played through formulas written for this review. The averages, "at worst" and the
  loudness matched the report, the loudness kept its limits, and with-spot.csv gave the promised figures.
- The gaps that README.md names. In 150 nearly flat rooms, "at worst" missed no sound on a grid of half
  a degree, however wide its spread. In 209 rooms, no point of a coarse grid beat the spot by 1° on
  average without losing focus or coverage. In 126 runs on symmetrical rooms in x, y and z, rounding
  moved no promised angle by more than 1°. No drawn room needed the same signal for all its speakers.
- 28 standard or degenerate rigs, and even rings up to order 11 against their limits.
- 1,500 drawn layouts with separators and quotes in their cells, each run again from its with-spot.csv,
  and some 50 odd files. No speaker was lost. The maps of the odd files were well-formed XML. No map
  was looked at as a picture.
- Links, folders and a pipe in place of the results, a layout from a pipe, and 12 runs at once.
- 2,700 speakers at order 1 took 6 s, and 256 at order 15 took 30 s. A rough ring of 48 at order 23
  with `--horizon` took 112 s, where README.md says about a minute.
