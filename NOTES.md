# Notes

## What must always hold
1. Every delay is a whole number of samples and never negative, the farthest speaker that plays has
   none, and all the sound reaches me together, to the nearest sample.
2. A speaker that I've muted gets exactly zero gain, and has no effect on the others.
3. I get the order that I asked for if my speakers can carry it. Otherwise I get the highest that
   they can, and I'm told.
4. Sounds from my speakers' own directions keep their direction and focus on average, though at order 1
   one can be about 30° off. A sound's loudness holds everywhere. With `--horizon`, direction and
   focus are those of sounds on the horizon, with the height dropped.
5. The map and the report tell the truth about the matrix that was written, though a poor strip that's
   thinner than the map's cells may show only in the report. The map never shows a playing speaker as
   muted or missing, in any order of the rows.
6. If I hang a speaker at the spot as it's printed, at any distance, and run the command again with
   the same options, I get the figures after "With it". So with-spot.csv gives them too: exactly for a
   layout in angles, and apart from the effect of rounding for one in x, y and z.
7. A mistake in my layout is refused, not guessed at. Every speaker row has its row in the decoder, or
   the layout is refused. Spaces around my cells change no gain and no figure, and never lose a speaker.
8. A run never overwrites my layout. So a run on with-spot.csv into its own folder is refused.
9. If all my playing speakers are at ear height, I'm never told to hang one lower.
10. With `--horizon`, no part of my piece is lost: a sound from any direction keeps its loudness
    within 2 dB, and one on the horizon within 1 dB.
11. The command accepts with-spot.csv as a layout, and all my own speakers are in it, unchanged.
12. Speakers in one direction get the same mix, however I write their positions.

## Other rules
### The layout
- A layout is refused if it has an unknown column, a blank or repeated name, no speaker that plays,
  or a speaker that's nearer than 1 cm or farther than 10 km. A muted speaker needs a valid position
  too. Names that differ in case are different names.
- A line break (LF or CR) in any cell, even in the header or an empty row, is reported before any
  other mistake, with the line on which its row begins.
- Spaces of any kind around a cell are dropped, also in the header and outside a cell's quotes. A line
  or a row that has nothing but spaces in it is skipped.
- A layout may be separated by semicolons, bars or tabs, and its numbers may then have decimal commas.
  The header alone decides which. A tab is a space unless it's the header's only separator.
- `muted` also takes true, false, 1 and 0, in any case, and an empty cell means no.

### The matrix
- At order 0, every speaker plays the same signal.
- A symmetrical room gets whichever matrix scores better, symmetrical or not.
- Directions that are within a billionth of a radian are one direction, also for the extra speaker.
- The optimizer avoids giving a speaker that plays much less than a tenth of an even share of the energy.
- Sounds from below `--lowest` keep their loudness, but their direction and focus count for little.
- Distances are rounded to micrometres and gains to nine places. Half a sample of delay rounds up.

### With `--horizon`
- On an even ring at ear height with at least 2N + 2 speakers, for N from 1, every sound on the
  horizon is off by at most 1° and spread at most 3° beyond the ideal, and every sound up to 45° above
  or below it is within 10° of its azimuth.
- Loudness outranks direction and focus. At order 1, the horizon is usually about 0.5 dB loud, so that
  the poles can keep rule 10.
- Figures, shares and weak places come from azimuths at most 0.1° apart.
- `--lowest` beside it, of any value, is refused with exit code 2 before any file is touched.

### The report and the map
- The hint about `--horizon` is printed if every playing speaker is from -20° to 20° in elevation, and
  the option would give a higher order. It's printed with `--lowest` too, and is never in the map.
- The report names at most three weak places, at least 25° apart. Each is a poor direction in whole
  degrees, with the errors of exactly that direction, which can be less than those "at worst".
- For the line about a stricter order, "under 1%" counts as between 0% and 1%, and "over 99%" as
  between 99% and 100%.
- Wherever a place is named, its azimuth is from -179° to 180°, and is 0° at elevation 90° or -90°.
  So both edges of the map are labeled 180°.
- A playing speaker's ● shows over any ○ or ◆. Speakers that round to the same tenth of a pixel share
  a label, in the layout's order and with the muted ones marked, as in `L, old L (muted)`. Straight
  behind and at a pole, the map has more than one point for a direction, so speakers there may get
  separate marks and labels.

### The spot
- A spot is always suggested, even if it would gain nothing. It's a direction in whole degrees, and
  the figures after it are for exactly that direction. Rounding it to x, y and z can move "at worst" by
  many degrees, where a sound has almost no direction. With `--horizon` it's the whole azimuth whose
  matrix scores best of those that a search tries.
- If one more speaker would leave the order at 0, the spot is the direction from `--lowest` up, or on
  the horizon with `--horizon`, that's farthest in angle from its nearest playing speaker, rounded to
  whole degrees. Among equally wide gaps it may be any.
- For rule 9, if every speaker that plays is at exactly elevation 0, a spot below that gives way to
  its mirror image overhead.

### The new row in with-spot.csv
- The speaker is named `extra`, or the first free one of `extra 2`, `extra 3` and so on. It isn't muted.
- It's as far away as the farthest speaker that plays, before that distance is rounded to micrometres.
  If only that rounding brought it within 1 cm to 10 km, the row takes the limit, for rule 11.
- The row has a line of its own, with the layout's separator and columns, the header's line ending and
  no padding. Angles are whole degrees, and metres have up to nine places.
- It has a decimal comma if any position in the layout has one. A muted speaker's position counts, but
  a name or a note doesn't.

### Saving
- If one of the three results is a link that leads out of the folder, the run is refused with exit
  code 3. It also fails with 3, and writes neither of the others, if decoder.csv is a link to map.svg
  or to with-spot.csv. Any other link named map.svg or with-spot.csv is replaced, and not followed,
  unless it leads to the layout.
- A results path with `..` after a missing folder is refused with exit code 3, and makes no folder.
- A run that can't save all the results prints no report. One that fails or is interrupted may leave no
  map or no with-spot.csv, but it never leaves either beside another run's decoder.
