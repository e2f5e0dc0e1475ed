# gains

Works out how to feed an ambisonic piece to loudspeakers that hang wherever the venue allows. It
optimizes a mixing matrix so that test sounds from all around keep their direction, focus and
loudness. It also works out the delays, maps the errors, and finds the best spot for one more speaker.

    stet build
    tmp/main examples/warehouse.csv --out tmp/warehouse --order 3 --lowest -20

```text
Speakers: 17 playing, 1 muted
Order: 3
From elevation -20° up:
  Direction: off by 1.8° on average, 10.6° at worst
  Focus: spread over 34.4° on average, 54.7° at worst (order 3's ideal is 30.6°)
  Loudness: within 0.08 dB
  Coverage: 86% good, 10% fair, 5% poor
  Weak at azimuth -120°, elevation -20°: off by 7.3°, spread over 54.7°
Best spot for one more speaker: azimuth -132°, elevation -6°
With it:
  Direction: off by 1.4° on average, 10.0° at worst
  Focus: spread over 32.0° on average, 42.1° at worst (order 3's ideal is 30.6°)
  Loudness: within 0.07 dB
  Coverage: 98% good, 2% fair, 0% poor
```

## The layout
A UTF-8 CSV file with the columns `name,x,y,z` or `name,azimuth,elevation,distance`, and optionally
`muted` (yes or no) and `note`. Positions are in metres and degrees from the listener's head: x is to
the front, y and azimuth 90 are to the left, and z and elevation 90 are up.

Spaces of any kind around a cell are dropped, also in the header and outside a cell's quotes. A tab is
a space unless it's the header's only separator.

A quoted cell may hold separators and doubled quotes, but no cell may hold a line break. So a lone `"`
as a ditto mark is refused. `#` doesn't start a comment, as `#1` is a fair name. To take a speaker
out, use `muted`.

| Option | Default | Meaning |
|-|-|-|
| `--out FOLDER` | | Where to write the results. It's made if it's missing, but a path with `..` after a missing folder is refused |
| `--order N` | 3 | The order of the piece. It's lowered unless (N + 1)² speakers play, or 2N + 1 with `--horizon` |
| `--normalization` | sn3d | `sn3d` (AmbiX) or `n3d`. Channels are always in ACN order |
| `--sample-rate HZ` | 48000 | For the delays |
| `--speed-of-sound N` | 343 | In whole metres per second |
| `--lowest DEGREES` | -90 | Ignore directions below this elevation, and suggest no speaker there. Use 0 for a dome |
| `--horizon` | | Design and judge the room for sounds at elevation 0. It can't be used with `--lowest` |

## The results
- **decoder.csv** has a row for each speaker, in the layout's order: its name, its delay in samples,
  and its gain for each channel. The gains already turn nearer speakers down. Apart from that and
  rounding, speakers in one direction get the same gains, however their positions are written. If the
  order was lowered, there are fewer columns, and the piece's later channels go unused.
- **map.svg** shows where the room is good, fair or poor, and each of the three errors. A playing
  speaker's ● shows over any ○ or ◆. Speakers that are drawn at one point share a label, in the
  layout's order and with the muted ones marked, as in `L, old L (muted)`. A poor strip that's thinner
  than the map's cells may show only in the report.
- **with-spot.csv** is the layout's text, unchanged, and then a row for a speaker at the printed spot.
  Run the command on it, with the same options and another `--out`, to place the next speaker. A run
  never overwrites its own layout, so a run on with-spot.csv into its own folder is refused.

A run replaces the folder's earlier results, and one that fails may already have replaced them.

The spot may be in a playing speaker's direction. The figures after it show what it's worth.

The new speaker is named `extra`, or the first free one of `extra 2`, `extra 3` and so on. It isn't
muted, and is as far away as the farthest speaker that plays. Its row has the layout's separator and
columns, the header's line ending and no padding. Angles are whole degrees, and metres have up to nine
places, with a decimal comma if any position in the layout has one. A layout in angles then gives
exactly the figures after "With it". In x, y and z, the rounding can move them.

Errors are predicted by the energy vector, for one listener and identical speakers, without the
room's echoes. A direction is *good* if it's off by at most 10°, spread at most 10° beyond the
order's ideal, and within 1 dB of its loudness. It's *fair* up to twice those, and otherwise *poor*.

Sounds from the speakers' own directions keep their direction on average. At order 1, one can be about
30° off.

A higher order has a narrower ideal, so it's judged more strictly. If the extra speaker raises the
order, and the printed share of good directions falls, the report ends with a line like the one below.
"under 1%" counts as between 0% and 1%, and "over 99%" as between 99% and 100%.

```text
  Order 2 is judged more strictly. To compare at order 1, set --order 1.
```

"At worst" counts every direction from `--lowest` up, or on the horizon with `--horizon`. No sound
from there that's spread over 85° or less is off by more than 1° beyond the printed figure. A sound
that's spread wider has almost no direction, and may be missed.

The exit code is 1 for a mistake in the layout, 2 for a wrong option or a layout that's unreadable or
would be overwritten, and 3 if the results can't be saved. If they're saved but the report can't be
printed, it's 101, or 141 for a closed pipe.

On four cores, 64 speakers at order 7 take a second or two, and 256 at order 15 about a minute. With
`--horizon`, 16 speakers at order 7 take a second. Allow two minutes for 48 at order 23. Time and
memory grow steeply with the order, so ask for no more than the piece has.

## A flat room, from start to end
This venue only allows a rough ring on stands. Its layout is examples/stands.csv:

```text
name,azimuth,elevation,distance,muted,note
stage,12,5,4.2,no,
bar,55,12,3.6,no,
pillar,100,-8,2.9,no,short stand
cloakroom,148,15,3.8,no,
door,-170,10,4.5,no,
stairs,-118,0,3.4,no,
window,-75,18,3.1,no,on the sill
piano,-28,6,4.0,no,
```

Judged all around, it gets order 1, and is poor at heights that it never had. The report says what to try:

    tmp/main examples/stands.csv --out tmp/stands

```text
Speakers: 8 playing, 0 muted
Order: lowered from 3 to 1, as there are too few speakers. Order 2 needs 9.
  The speakers are all near ear height. With --horizon they carry order 3.
All around:
  Direction: off by 20.6° on average, 85.0° at worst
  Focus: spread over 59.7° on average, 89.8° at worst (order 1's ideal is 54.7°)
  Loudness: within 0.11 dB
  Coverage: 24% good, 37% fair, 38% poor
  …
```

On the horizon, order N needs only 2N + 1 speakers:

    tmp/main examples/stands.csv --out tmp/stands --horizon

```text
Speakers: 8 playing, 0 muted
Order: 3
On the horizon:
  Direction: off by 0.4° on average, 1.2° at worst
  Focus: spread over 24.9° on average, 27.1° at worst (order 3's ideal is 22.5°)
  Loudness: within 0.02 dB, and 0.44 dB at any height
  Coverage: 100% good, 0% fair, 0% poor
Best spot for one more speaker: azimuth -72°, elevation 0°
With it:
  Direction: off by 0.4° on average, 1.1° at worst
  Focus: spread over 24.1° on average, 27.1° at worst (order 3's ideal is 22.5°)
  Loudness: within 0.02 dB, and 0.50 dB at any height
  Coverage: 100% good, 0% fair, 0% poor
```

The height is now dropped from the energy vector, so a lone speaker at elevation 60° has a spread of
60°, and order N's ideal is 90°/(N + 1). All the figures are for the horizon alone, apart from the
loudness "at any height", which is the worst of all directions.

Load tmp/stands/decoder.csv into the sound system. It has all 16 channels, so the piece plays as it is:

```text
name,delay_samples,acn0,acn1,acn2,acn3,…
stage,42,0.201505084,0.077952962,0,0.336244633,…
bar,126,0.181367674,0.25526339,0,0.187322164,…
```

Loudness is within 1 dB on the horizon, and within 2 dB at any height, even straight up or down. A
sound with height is aimed at its own azimuth, and spreads out toward the poles. One from below is
played like its mirror image overhead, which is why acn2 is zero.

tmp/stands/map.svg shows the horizon as a circle seen from above, with the front at the top and the
left on the left. Speakers above or below ear height are drawn farther in.

If there's a ninth speaker, tmp/stands/with-spot.csv already has its row, `extra,-72,0,4.5,no,`. Hang
it there, and run the command on that file, into another folder:

    tmp/main tmp/stands/with-spot.csv --out tmp/nine --horizon

That gives the figures after "With it". Here the gain is small, as this ring has no gap to fill.

## What's proved, and what's tested
**Proved,** for any speakers and options, in a run that finishes:
- decoder.csv has a row for each speaker, in order and under its name.
- The order is the one requested, or else the highest that the playing speakers can carry. Order N
  needs (N + 1)² of them, or 2N + 1 with `--horizon`. Every row has a gain for each of its channels.
- The report names that order, and says that it was lowered exactly when it was.
- Delays are whole samples and never negative, and the farthest speaker that plays has none. Every
  playing speaker's sound arrives within half a sample of the farthest one's, at the sample rate and
  the speed of sound that were given.
- A muted speaker's delay and every one of its gains are written as `0`. The matrix is worked out
  without it.
- A playing speaker's gains are made from its own row of the matrix, its own distance, the farthest
  playing speaker's, and the normalization that was given. The arithmetic is only tested.
- The spot's azimuth is from -179° to 180°, and is 0° straight up or down. If all the playing speakers
  are at ear height, the spot is never lower. With `--horizon` it's at elevation 0. The report has a
  line for that spot, but that the line shows the right angles is only tested.
- with-spot.csv begins with the layout's whole text, unchanged. All that follows is only tested: that
  the new row has a line of its own, is at the printed spot, and has a name that no other speaker has.
- A run that succeeds has saved all three files and printed the whole report, all for the layout and
  the options that were given.

It's also proved that a run saves or removes nothing until it has accepted the layout, and that before
it changes a file, it checks that the file isn't the layout.

The proofs start at the options and the speakers that were read. They say nothing of the matrix's
numbers, the report's figures, the map, or how good the spot is. They don't show that a run finishes,
or cover another program that moves files during one.

**Only tested:**
- Reading the options and the layout, and refusing their mistakes. That includes that no note can
  swallow a speaker's row, that spaces around the cells change nothing that's read, and that a speaker
  at elevation 0 is read as exactly at ear height.
- Putting the matrix's rows in the layout's order, taking a row out, scaling it for distance and
  normalization, and writing the digits of a gain that isn't zero.
- That the order of the layout's rows changes no gain and no figure.
- That speakers in one direction get one mix, in drawn rooms with multiples of a position, azimuths
  360° apart and speakers at a pole.
- The channels, against AmbiX's definition up to order 20.
- Direction, focus and loudness. Even layouts reach the theoretical optimum, and the written matrix is
  played through separate textbook formulas, up to order 4, and as N3D at order 3. In random rooms,
  the loudness holds to 1 dB, and sounds from the speakers' own directions keep their direction and
  focus on average. The search ends at or near a local optimum, in symmetrical rooms too. That needn't
  be the best of all.
- The report's figures and weak places, and the map's colors, against those formulas up to order 3,
  and the map's marks and labels. Averages and shares come from over 10,000 directions. "At worst"
  comes from climbing the highest of them. Its limit of 1° is tested in drawn, nearly flat rooms, by
  looking closely around where sounds lose their direction.
- That the map shows every speaker that plays, and has one label at each point, in drawn, crowded rooms.
- The best spot, against trying every point of a grid in three rooms, and by adding the speaker and
  running again. It's a local optimum too. At order 0 it's the widest gap, which is checked against
  ever finer grids in drawn rooms.
- With `--horizon`: the limits on even rings, up to order 7, and on the horizon at order 12. The
  figures, the weak places and the map, against the textbook's formulas up to order 3. The promise
  after the spot, and the order of the rows, in drawn rooms. The spot is a local optimum: it's tested
  against the whole azimuths beside it, and against every fifth one in three rooms.
- The hint about `--horizon`, and refusing that option with `--lowest`.
- The line about a stricter order, against the printed shares in drawn rooms.
- The new row in with-spot.csv: its cells, its style and which free name it gets. In drawn layouts of
  every style, the file is accepted, and reads as the same speakers and one more at the spot. In drawn
  rooms in angles, it gives exactly what was promised. For x, y and z, that's tested in one room.
- That the results reach the folder, however its path is spelled.
- That a failing disk, a crash or a second run never leaves half a file, or a map or a with-spot.csv
  beside another run's decoder, and that links in the folder can't make one result replace another
  unnoticed.

**Checked on each run:** the options' ranges, the layout's values, and whether a result's path leads to
the layout. With `--horizon`, so is the matrix's loudness: 1 dB on the horizon and 2 dB everywhere, on
a fine grid with a margin for what lies between. A matrix that fails is searched for again, with more
weight on loudness. If none passes, a fallback gives every speaker the same signal. It's proved that
the matrix that's used has passed the check, or is that fallback. The check and the fallback themselves
are only tested, and no room is known to need the fallback.
