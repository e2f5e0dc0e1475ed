# Notes

## What must always hold
1. Every delay is a whole number of samples and never negative, the farthest speaker has none, and
   all the sound reaches me together, to the nearest sample.
2. A speaker that I've muted gets exactly zero gain, and has no effect on the others.
3. I get the order that I asked for if my speakers can carry it. Otherwise I get the highest that
   they can, and I'm told.
4. Sounds from my speakers' own directions keep their direction and focus on average, though at order 1
   one can be about 30° off. A sound's loudness holds everywhere. With `--horizon`, direction and
   focus are those of sounds on the horizon, with the height dropped.
5. The map and the report tell the truth about the matrix that was written. A poor strip that's thinner
   than the map's cells may show only in the report.
6. If I hang a speaker at the spot as it's printed and run the command again, I get what was promised.
7. A mistake in my layout is refused, not guessed at, and a run never overwrites my layout. So a run
   on with-spot.csv into its own folder is refused.
8. Every speaker row in my layout has its row in the decoder, or the layout is refused.
9. If all my playing speakers are at ear height, I'm never told to hang one lower.
10. With `--horizon`, no part of my piece is lost: a sound from any direction keeps its loudness
    within 2 dB, and one on the horizon within 1 dB.
11. The command accepts with-spot.csv as a layout, and all my own speakers are in it, unchanged.
12. With the same options, with-spot.csv gives the figures after "With it": exactly for a layout in
    angles, and apart from the effect of rounding for one in x, y and z.
13. The map never shows a playing speaker as muted or missing, in any order of the rows.
14. Speakers in one direction get the same mix, however I write their positions.
15. Spaces around my cells change no gain and no figure, and never lose a speaker.

## Other rules
- Order N needs (N + 1)² playing speakers, wherever they hang. So a flat ring of eight gets order 1.
  With `--horizon` it needs 2N + 1, and that ring gets order 3, with all 16 channels.
- With `--horizon`, on an even ring at ear height with at least 2N + 2 speakers, for N from 1, every
  sound on the horizon is off by at most 1° and spread at most 3° beyond the ideal, and every sound
  up to 45° above or below it is within 10° of its azimuth.
- With `--horizon`, a sound from below is played like its mirror image overhead. So the columns of
  the channels that tell the two apart, such as acn2, are all zero.
- With `--horizon`, loudness outranks direction and focus. If no search keeps rule 10, every speaker
  plays the same signal, as at order 0. No room is known to need that.
- With `--horizon` at order 1, the horizon is usually about 0.5 dB loud, so that the poles can keep rule 10.
- With `--horizon`, figures, shares and weak places come from azimuths at most 0.1° apart. The
  loudness "at any height" is the worst of all directions, the horizon included.
- `--horizon` with `--lowest`, of any value, is refused with exit code 2 before any file is touched.
- The hint about `--horizon` is printed if every playing speaker is from -20° to 20° in elevation, and
  the option would give a higher order. It's printed with `--lowest` too, and is never in the map.
- Delays are measured from the farthest speaker that plays. A muted speaker's delay is zero.
- Pieces are AmbiX: ACN channel order, with SN3D weights unless `--normalization` says otherwise.
- At order 0, which is all that one to three speakers get (one or two with `--horizon`), every speaker
  plays the same signal. If one more speaker would leave the order at 0, the spot is the direction
  from `--lowest` up, or on the horizon with `--horizon`, that's farthest in angle from its nearest
  playing speaker, rounded to whole degrees. Among equally wide gaps it may be any, so long as rule 9
  holds.
- The suggested spot is a direction, in whole degrees. Any distance will do, as delay and gain make up for it.
  With `--horizon` it's at elevation 0, and is the whole azimuth whose matrix scores best of those
  that a search tries.
- The figures after the spot are for exactly that direction. Rounding it to x, y and z can move "at
  worst" by many degrees, where a sound has almost no direction.
- Wherever a place is named, its azimuth is from -179° to 180°, and is 0° at elevation 90° or -90°.
  So both edges of the map are labeled 180°.
- Speakers are drawn at one point if they round to the same tenth of a pixel. Straight behind and at a
  pole, the map has more than one point for a direction, and each has its own label.
- If every speaker that plays is at exactly elevation 0, a spot below that gives way to its mirror
  image overhead.
- A spot is always suggested, even if it would gain nothing, and may be in a playing speaker's
  direction. The figures after it show what it's worth.
- The order of a layout's rows changes no gain and no figure.
- A symmetrical room gets whichever matrix scores better, symmetrical or not.
- Directions that are within a billionth of a radian are one direction, also for the extra speaker.
- The optimizer avoids giving a speaker that plays much less than a tenth of an even share of the energy.
- Sounds from below `--lowest` keep their loudness, but their direction and focus count for little.
- The report names at most three weak places, at least 25° apart. Each is a poor direction in whole
  degrees, with the errors of exactly that direction, which can be less than those "at worst".
- "At worst" counts every direction from `--lowest` up, or on the horizon with `--horizon`. No sound
  from there that's spread over 85° or less is off by more than 1° beyond the printed figure. One
  that's spread wider may be missed.
- A layout is refused if it has an unknown column, a blank or repeated name, no speaker that plays,
  or a speaker that's nearer than 1 cm or farther than 10 km. A muted speaker needs a valid position too.
- A line break (LF or CR) in any cell, even in the header or an empty row, is reported before any
  other mistake, with the line on which its row begins.
- A line or a row that has nothing but spaces in it counts as empty, and is skipped.
- Names that differ in case are different names. `#` doesn't start a comment, as `#1` is a fair name.
- A layout may be separated by semicolons, bars or tabs, and its numbers may then have decimal commas.
  The header alone decides which.
- `muted` also takes true, false, 1 and 0, in any case, and an empty cell means no.
- Distances are rounded to micrometres and gains to nine places. Half a sample of delay rounds up.
- The new row in with-spot.csv takes the farthest playing speaker's distance before it's rounded to
  micrometres. If only that rounding brought it within 1 cm to 10 km, the row takes the limit, for rule 11.
- A muted speaker's position counts toward with-spot.csv's decimal comma. A name or a note doesn't.
- If one of the three results is a link that leads out of the folder, the run is refused with exit
  code 3. It also fails with 3, and writes neither of the others, if decoder.csv is a link to map.svg
  or to with-spot.csv. Any other link named map.svg or with-spot.csv is replaced, and not followed,
  unless it leads to the layout.
- A results path with `..` after a missing folder is refused with exit code 3, and makes no folder.
- A run replaces the folder's earlier results. One that fails or is interrupted may already have
  replaced them. If it can't save them all, it prints no report, and may leave no map or no
  with-spot.csv. It never leaves either beside another run's decoder.
