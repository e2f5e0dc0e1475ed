# gains

This command works out how to play a surround piece over loudspeakers that hang wherever the venue
allows. You give it the speakers' positions. It gives you a delay and a set of gains for each speaker,
chosen so that sounds keep their direction, focus and loudness. It also maps the directions that the
room can't play well, and finds the best spot for one more speaker.

The piece has to be *ambisonic*. That means that its channels don't belong to particular speakers, but
together describe the sound from every direction. Each speaker plays its own mix of the channels, and
the table of all those gains is called the *matrix*.

A piece's *order* says how much detail it has. Order N has (N + 1)² channels, so order 1 has 4 and
order 3 has 16. The channels must be in the standard sequence, called *ACN*, which numbers them from 0.
Pieces in the common AmbiX format already are.

## A first run
Build the command, and run it on the example of a warehouse with 18 speakers. The piece is of order 3,
and sounds from more than 20° below ear height are ignored.

    stet build
    tmp/main examples/warehouse.csv --out tmp/warehouse --order 3 --lowest -20

It prints this report:

```text
Speakers: 17 playing, 1 muted
Order: 3
From elevation -20° up:
  Direction: off by 1.8° on average, 10.6° at worst
  Focus: spread over 34.4° on average, 54.7° at worst (order 3's ideal is 30.6°)
  Loudness: within 0.08 dB
  Coverage: 86% good, 10% fair, 5% poor
  Weak at azimuth -120°, elevation -20°: off by 7.3°, spread over 54.7°
Best spot for one more speaker: azimuth -132°, elevation -6°
With it:
  Direction: off by 1.4° on average, 10.0° at worst
  Focus: spread over 32.0° on average, 42.1° at worst (order 3's ideal is 30.6°)
  Loudness: within 0.07 dB
  Coverage: 98% good, 2% fair, 0% poor
```

It also writes three files into tmp/warehouse. Load decoder.csv into the sound system, open map.svg
to see where the room is weak, and use with-spot.csv if you have a speaker to spare.

## The layout
The layout is a UTF-8 CSV file with a row for each speaker. Its columns are either `name,x,y,z` or
`name,azimuth,elevation,distance`. It may also have the columns `muted` (yes or no) and `note`.

Positions are in metres and degrees from the listener's head. x is to the front, y is to the left and
z is up. *Azimuth* is the angle around the listener, with 0 at the front and 90 on the left.
*Elevation* is the angle above ear height, with 90 straight up. The *horizon* is elevation 0.

Spaces around a cell are dropped. A quoted cell may hold separators and doubled quotes, but no cell may
hold a line break, so a lone `"` as a ditto mark is refused. `#` doesn't start a comment, as `#1` is a
fair name. To take a speaker out, use `muted`.

## The options
| Option | Default | Meaning |
|-|-|-|
| `--out FOLDER` | | Where to write the results. It's required, and the folder is made if it's missing |
| `--order N` | 3 | The order of the piece |
| `--normalization` | sn3d | How loud the piece's channels are beside each other: `sn3d`, as in AmbiX, or `n3d` |
| `--sample-rate HZ` | 48000 | The sample rate that the delays are counted in |
| `--speed-of-sound N` | 343 | The speed of sound, in whole metres per second |
| `--lowest DEGREES` | -90 | Ignore directions below this elevation, and suggest no speaker there. Use 0 for a dome |
| `--horizon` | | Design and judge the room for sounds on the horizon. It can't be used with `--lowest` |

Order N needs (N + 1)² playing speakers, wherever they hang, or 2N + 1 with `--horizon`. If there are
too few, the command uses the highest order that they can carry, and says so.

## The report
The figures are predicted for one listener and identical speakers, without the room's echoes. They
come from the *energy vector*, which is the average of the speakers' directions, each weighted by the
energy that it plays. The vector points to where a sound is heard, and the shorter it is, the more the
sound is smeared.

- **Direction** is how far a sound is heard from where it should be. Sounds from the speakers' own
  directions keep their direction on average, though at order 1 one can be about 30° off.
- **Focus** is how far a sound is spread to each side. Each order has an *ideal*, which is the spread
  that perfectly even speakers would give.
- **Loudness** is the most that any sound is too loud or too quiet.
- **Coverage** is the share of directions that are good, fair and poor. A direction is *good* if it's
  off by at most 10°, spread at most 10° beyond the ideal, and within 1 dB of its loudness. It's *fair*
  up to twice those, and otherwise *poor*. The worst of the poor places are listed as weak.
- **The best spot** is a direction for one more speaker, and the figures after "With it" show what a
  speaker there is worth. It may be the direction of a speaker that already plays.

"At worst" counts every direction from `--lowest` up, or on the horizon with `--horizon`. No sound
from there that's spread over 85° or less is off by more than 1° beyond the printed figure. A sound
that's spread wider has almost no direction, and may be missed.

A higher order has a narrower ideal, so it's judged more strictly. If the extra speaker raises the
order, and the printed share of good directions falls, the report ends with a line like this:

```text
  Order 2 is judged more strictly. To compare at order 1, set --order 1.
```

## The files
**decoder.csv** has a row for each speaker, in the layout's order. The row has the speaker's name, its
delay in samples, and its gain for each channel, from acn0 up. The gains already turn nearer speakers
down. Apart from that and rounding, speakers in one direction get the same gains. If the order was
lowered, there are fewer columns, and the piece's later channels go unused.

**map.svg** shows where the room is good, fair or poor, and each of the three errors. It marks the
speakers and the spot. A poor strip that's thinner than the map's cells may show only in the report.

**with-spot.csv** is your layout, unchanged, and then a row for a speaker named `extra` at the spot. To
place the next speaker, run the command on it with the same options and another `--out`. A layout in
angles then gives exactly the figures after "With it". In x, y and z, rounding can move them.

A run replaces the folder's earlier results, and one that fails or is interrupted may already have
replaced them. A run never overwrites its own layout, so a run on with-spot.csv into its own folder is
refused.

[NOTES.md](NOTES.md) has the finer rules for the layout, the report and the files.

## A flat room, from start to end
This venue only allows a rough ring on stands. Its layout is examples/stands.csv:

```text
name,azimuth,elevation,distance,muted,note
stage,12,5,4.2,no,
bar,55,12,3.6,no,
pillar,100,-8,2.9,no,short stand
cloakroom,148,15,3.8,no,
door,-170,10,4.5,no,
stairs,-118,0,3.4,no,
window,-75,18,3.1,no,on the sill
piano,-28,6,4.0,no,
```

When it's judged all around, it gets only order 1, and it's poor above and below, where it has no
speakers. The report says what to try:

    tmp/main examples/stands.csv --out tmp/stands

```text
Speakers: 8 playing, 0 muted
Order: lowered from 3 to 1, as there are too few speakers. Order 2 needs 9.
  The speakers are all near ear height. With --horizon they carry order 3.
All around:
  Direction: off by 20.6° on average, 85.0° at worst
  Focus: spread over 59.7° on average, 89.8° at worst (order 1's ideal is 54.7°)
  Loudness: within 0.11 dB
  Coverage: 24% good, 37% fair, 38% poor
  …
```

On the horizon, order N needs only 2N + 1 speakers:

    tmp/main examples/stands.csv --out tmp/stands --horizon

```text
Speakers: 8 playing, 0 muted
Order: 3
On the horizon:
  Direction: off by 0.4° on average, 1.2° at worst
  Focus: spread over 24.9° on average, 27.1° at worst (order 3's ideal is 22.5°)
  Loudness: within 0.02 dB, and 0.44 dB at any height
  Coverage: 100% good, 0% fair, 0% poor
Best spot for one more speaker: azimuth -72°, elevation 0°
With it:
  Direction: off by 0.4° on average, 1.1° at worst
  Focus: spread over 24.1° on average, 27.1° at worst (order 3's ideal is 22.5°)
  Loudness: within 0.02 dB, and 0.50 dB at any height
  Coverage: 100% good, 0% fair, 0% poor
```

The height is now dropped from the energy vector, so a lone speaker at elevation 60° has a spread of
60°, and order N's ideal is 90°/(N + 1). All the figures are for the horizon alone, apart from the
loudness "at any height", which is the worst of all directions, the horizon included.

Load tmp/stands/decoder.csv into the sound system. It has all 16 channels, so the piece plays as it is:

```text
name,delay_samples,acn0,acn1,acn2,acn3,…
stage,42,0.201505084,0.077952962,0,0.336244633,…
bar,126,0.181367674,0.25526339,0,0.187322164,…
```

Loudness is within 1 dB on the horizon, and within 2 dB at any height, even straight up or down. A
sound with height is aimed at its own azimuth, and spreads out toward the poles. One from below is
played like its mirror image overhead, so the channels that tell the two apart, such as acn2, have
nothing but zeros.

tmp/stands/map.svg shows the horizon as a circle seen from above, with the front at the top and the
left on the left. Speakers above or below ear height are drawn farther in.

If there's a ninth speaker, tmp/stands/with-spot.csv already has its row, `extra,-72,0,4.5,no,`. Hang
it there, and run the command on that file, into another folder:

    tmp/main tmp/stands/with-spot.csv --out tmp/nine --horizon

That gives the figures after "With it". Here the gain is small, as this ring has no gap to fill.

## Exit codes
| Code | Meaning |
|-|-|
| 0 | The results were saved, and the report was printed |
| 1 | The layout has a mistake |
| 2 | An option is wrong, or the layout can't be read or would be overwritten |
| 3 | The results can't be saved |
| 101 | The results were saved, but the report can't be printed |
| 141 | The same, because a pipe was closed |

## How long it takes
Time and memory grow steeply with the order, so ask for no more than the piece has. These times are
for four cores.

| Speakers | Order | Time |
|-|-|-|
| 64 | 7 | A second or two |
| 256 | 15 | About a minute |
| 16, with `--horizon` | 7 | A second or two |
| 48, with `--horizon` | 23 | Runs have taken from 40 seconds to three minutes |

## What's proved, and what's tested
In short, the delays, the muting and the choice of order are proved. How the room sounds is only
tested, and so is reading your layout.

### Proved
These hold for any speakers and options, in a run that finishes.

- **The order** is the one requested, or else the highest that the playing speakers can carry. The
  report names it, and says that it was lowered exactly when it was.
- **decoder.csv** has a row for each speaker, in order and under its name, with a gain for each channel
  of that order.
- **Delays** are whole samples and never negative, and the farthest speaker that plays has none. Every
  playing speaker's sound arrives within half a sample of the farthest one's, at the sample rate and
  the speed of sound that were given.
- **A muted speaker's** delay and every one of its gains are written as `0`. The matrix is worked out
  without it.
- **A playing speaker's** gains are made from its own row of the matrix, its own distance, the farthest
  playing speaker's, and the normalization that was given. The arithmetic is only tested.
- **The spot's** azimuth is from -179° to 180°, and is 0° straight up or down. If all the playing
  speakers are at ear height, the spot is never lower. With `--horizon` it's at elevation 0. The report
  has a line for that spot, but that the line shows the right angles is only tested.
- **with-spot.csv** begins with the layout's whole text, unchanged. All of the new row is only tested.
- **A run that succeeds** has saved all three files and printed the whole report, all for the layout
  and the options that were given.
- **No file is saved or removed** until the run has accepted the layout, and has checked that the file
  isn't the layout.

The proofs start at the options and the speakers that were read. They say nothing of the matrix's
numbers, the report's figures, the map, or how good the spot is. They don't show that a run finishes,
or cover another program that moves files during one.

### Checked on each run
Every run checks the options' ranges, the layout's values, and whether a result's path leads to the
layout.

With `--horizon`, it also checks that the matrix keeps the loudness within 1 dB on the horizon and 2 dB
everywhere. It does that on a fine grid, with a margin for what lies between. A matrix that fails is
searched for again, with more weight on loudness. If none passes, a fallback gives every speaker the
same signal, though no room is known to need that. It's proved that the matrix that's used has passed
the check, or is that fallback. The check and the fallback themselves are only tested.

### Only tested
Many of the tests draw their rooms at random. Others play the written gains through textbook formulas
that share no code with the program.

- **Reading** the options and the layout, and refusing their mistakes, are tested. That includes that
  no note swallows a speaker's row, and that elevation 0 is read as exactly ear height.
- **The gains** are tested against the formulas for direction, focus and loudness up to order 4, and as
  N3D at order 3. That covers putting each row in its place, scaling it and writing its digits. The
  channels are compared with AmbiX's definition up to order 20. Even layouts reach the best that theory
  allows, and random rooms keep their loudness within 1 dB. With `--horizon`, even rings are tested up
  to order 7, and on the horizon alone at order 12.
- **The order of the rows** changes no gain and no figure, and nor do spaces around the cells. Speakers
  in one direction get one mix, however their positions are written.
- **The report and the map** are compared with the formulas up to order 3. Averages and shares come from
  thousands of directions, and "at worst" from searching around the worst of them. Its limit of 1° is
  tested in nearly flat rooms, where sounds lose their direction. The hints, the marks and the labels
  are tested too.
- **The matrix and the spot** come from searches that end at or near a result that no small change
  improves, which needn't be the best of all. The spot is compared with a grid of others in three rooms,
  and in three more with `--horizon`. At order 0 it's tested to be the widest gap.
- **The figures after "With it"** are tested by adding the speaker and running again, also from
  with-spot.csv. For a layout in x, y and z, that's done in only one room. The new row's place, name and
  style are tested in random layouts.
- **Saving** is tested with a failing disk, a crash and a second run. None leaves half a file, or a map
  or a with-spot.csv beside another run's decoder. The folder's path may be spelled in many ways, and
  links in it can't make one result replace another unnoticed.

## Working on it
`stet test` runs the tests, and `stet prove` proves the claims. src/main.stet has the command line and
the files, and the other modules only compute. A module's tests are beside it. The tests of the whole
command are in src/command, with a file for each subject, except that those of saving are in
src/main.tests. The scripts in test/ run the built program.
