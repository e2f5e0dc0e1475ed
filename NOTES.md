# Notes

## Open questions
- **When are there too few speakers?** Order N is taken to need (N + 1)² unmuted speakers, one for
  each channel, wherever they hang. So a flat ring of eight gets order 1, although a decoder for
  the horizon alone could give it order 3.
- **Is a muted speaker ever "the farthest"?** Delays are measured from the farthest speaker that
  plays, and a muted speaker's delay is zero. So the farthest has no delay on either reading.
- **How are the pieces stored?** They're taken to be AmbiX: ACN channel order, with SN3D weights.

## What must always hold
1. Every delay is a whole number of samples and never negative, the farthest speaker has none, and
   all the sound reaches me together, to the nearest sample.
2. A speaker that I've muted gets exactly zero gain, and has no effect on the others.
3. I get the order that I asked for if my speakers can carry it. Otherwise I get the highest that
   they can, and I'm told.
4. Wherever I have speakers, a sound keeps its direction and focus. Its loudness holds everywhere.
5. The map and the report tell the truth about the matrix that was written.
6. If I hang a speaker at the suggested spot and run the command again, I get what was promised.
7. A mistake in my layout is refused, not guessed at, and a run never overwrites my layout.
