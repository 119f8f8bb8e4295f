# Notes

## Open questions
- May a tally that opens in the Long Silence count the embraces that came after it? In about 1 book
  in 30 the bag or the spotted plague begins in the Silence and outlasts it, and its paragraph gives
  the total, as in "came to us for comfort four times" (seeds 7 and 271). None of those embraces
  fell in the Silence, so the books are left as they were. But a reader could take them to have.
- Is being a year's longest a reason that a memorable embrace's paragraph has to give? It isn't
  given, since that would change books that tell the embrace only once.

## Rules that must always hold
1. Every embrace comes from the air and the water: the hem was pushed as far as a bare leg, and was
   wet enough to stick. The only exception is the very small pair, which grabs it on purpose.
2. Every countermeasure really lowers the odds, and none ever brings on an embrace.
3. People and objects keep consistent histories. Nobody showers while away, the bag stays on the
   same leg for six weeks, a bottle never refills, and a lost magnet stays lost.
4. The curtain never knows anything that it couldn't have witnessed from the knee down.
5. The curtain never jokes.
6. A footnote tells the truth. When it blames the window, the same shower with the window shut has
   no embrace.
7. The same seed always gives the same book.
8. Nobody trains for a marathon from 280 days before the birth until 180 days after it, whoever the
   runner is.
9. No book tells of one embrace as if it were two. An embrace that's memorable for several reasons
   has one paragraph, which gives them all, and one footnote.
10. No book tells of an embrace during the Long Silence.
11. A footnote never says outright that somebody fell in love, broke a leg or had a baby.
12. A footnote may invent prices and domestic asides, if they contradict nothing. The cause of an
    embrace, and every date and figure about the showers, come from the record.
13. The curtain may hear and smell what reaches it, and may add small details that aren't simulated,
    if it could have witnessed them and they contradict nothing.

## Other rules
- The chronicle is text. It needs no sound, and any pictures will be asked for separately.
- The decade runs from March 1, 2014 to February 29, 2024, and a year runs from spring to winter.
- Every household thinks of standing back first. The order of the other four depends on the seed.
- A footnote is printed under its paragraph. One that would repeat an earlier note refers to it.
- The suspects for an embrace are tried in this order: the window, the door, standing on one leg, a
  new showerhead, hot water, warm air. The first whose absence would have prevented it is blamed.
- A cause is judged for the whole shower. If the window was open and no one suspect is to blame,
  the note says how many embraces there would have been with it shut, and how long.
- The family is home for at least a week between two journeys, and nothing new appears in the
  bathroom while it's away.
- Every household has a partner who begins with weekends, a leg in a bag and a child. A roommate, an
  earlier suitor, a wedding, a pet, a marathon and a new showerhead depend on the seed.
- The training for a marathon takes a hundred days, and is only left out if the decade has no room.
- An embrace is memorable if it's the first of all, the first to overthrow a tower of over 300 g,
  the partner's first, or the end of the Long Silence. A year's longest and the other curiosities
  are only told on a day that has no other entry. Two memorable embraces on one day are both told,
  in the order in which they happened.
- A year is named for the most memorable thing that first happened in it, so no name is used twice.
- Shampoo bottles are numbered by color, through the whole decade, from the first that the curtain
  saw on its hem.
- The child's grabs aren't counted among a year's embraces.
- The curtain writes at the end of the decade, so an early entry may mention what it saw later.
