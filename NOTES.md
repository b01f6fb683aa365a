# Notes

## Open questions about the spec
- **Is a pattern tied to the clock?** Taken as no, since a real watch starts its pattern whenever
  it's switched on. So a pattern is rejected if any of its shifts would push off a pixel that's lit
  at any time of day, even if the two never meet in the preview's own run.
- **What is the worst minute?** Taken as the one with the most pixels lit, and the earliest of a tie.
- **How much is too much?** More than the design's `limit`, a share of the pixels on the round
  screen. It's 15% unless the design says otherwise.
- **How small is a small grid?** Up to 64 pixels across, which a large terminal can still show twice.

## Rules that must always hold
1. Each pixel's lit minutes are the same at every playback speed, and after any pause, step or jump.
2. A pattern that pushes a lit pixel outside the round screen is rejected, and never runs.
3. A pixel under several elements wears by one minute each minute, like any other lit pixel.
4. Patterns are compared fairly: over the same minutes, and with no lit pixel lost or added.
5. No minute has more pixels lit than the one that's called the worst.
6. A reload never mixes the old design's wear with the new one's, and a broken file changes nothing.
