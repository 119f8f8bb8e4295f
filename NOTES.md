# Notes

## Open questions
- The brief asks for a text chronicle, and its last line allows pictures and sound. The program
  makes text only.
- The brief leaves the reader to work out what the historian misses, and has footnotes give actual
  causes. So a footnote names objects, weather and plumbing, and never says outright that somebody
  fell in love, broke a leg or had a baby.

## Rules that must always hold
1. Every embrace comes from the air and the water: the hem was pushed as far as a bare leg, and was
   wet enough to stick. The only exception is the very small pair, which grabs it on purpose.
2. Every countermeasure really lowers the odds, and none ever brings on an embrace.
3. People and objects keep consistent histories. Nobody showers while away, the bag stays on the
   same leg for six weeks, a bottle never refills, and a lost magnet stays lost.
4. The curtain never knows anything that it couldn't have witnessed from the knee down.
5. The curtain never jokes.
6. A footnote tells the truth. When it blames the window, the same shower with the window shut has
   no embrace.
7. The same seed always gives the same book.
