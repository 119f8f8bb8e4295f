# Notes

## Rules that must always hold
1. Every embrace comes from the air and the water: the hem was pushed as far as a bare leg, and was
   wet enough to stick. The only exception is the very small pair, which grabs it on purpose.
2. Every countermeasure really lowers the odds, and none ever brings on an embrace.
3. People and objects keep consistent histories. Nobody showers while away, a bottle never refills,
   and a lost magnet stays lost. Nobody trains for a marathon from 280 days before the birth until
   180 days after it, whoever the runner is.
4. **The robe.** The bag stays on the same leg for six weeks, and no book has that leg embraced or
   traveling in its robe. An entry that names the pair, as the Great Congress does, says nothing of
   the robed leg. The robe's end is the first paragraph of its day. If any journey, told or not,
   came between the last sight of the robe and the next sight of the leg, the leg "came back from a
   journey without the robe", and isn't called pale.
5. **The Houses.** Shampoo bottles are numbered by color, through the whole decade, from the first
   that the curtain saw on its hem. No House falls twice with no restoration told: if the book last
   told of it as fallen, the paragraph ends by saying that its restoration was omitted.
6. **The Long Silence.** No book tells of an embrace during it, or says that the legs went on
   seeking an embrace in it. Legs that "come to us trembling" only come to the Basin, and "The
   negotiations continued." speaks of a whole year, so both may fall in the Silence.
   - A tally that opens in the Silence says that its embraces came after it. A gift's comparison
     ("of as many after, twelve") is such a tally only when the gift is told inside the Silence, and
     a year's reckoning never is.
   - A gift that brought no fewer embraces says so without figures ("Their attentions continued
     undiminished"). That's left out if it's made from the day before the Silence begins through the
     day that it's ended.
7. No book tells of one embrace as if it were two. An embrace that's memorable for several reasons
   has one paragraph, which gives them all, and one footnote.
8. The curtain never knows anything that it couldn't have witnessed from the knee down, and a plate
   shows nothing else. It may hear and smell what reaches it, and may add small details that aren't
   simulated, if it could have witnessed them and they contradict nothing. It writes at the end of
   the decade, so an early entry may mention what it saw later.
9. The curtain never jokes.
10. A footnote tells the truth. The cause of an embrace, and every date and figure about the
    showers, come from the record. When it blames the window, the same shower with the window shut
    has no embrace. It may invent prices and domestic asides, if they contradict nothing.
11. A footnote never says outright that somebody fell in love, broke a leg or had a baby.
12. **A year by itself** has exactly the curtain's words from the whole book for that seed. Each
    paragraph has the book's footnote too, apart from these changes, since a footnote only ever
    refers to notes that are printed with it, by the numbers that they have there.
    - A reference to a note of that year is renumbered, and "See notes" lists only that year's.
    - If none is left, "As note" gives way to that note's words, and "See note" to "The window.",
      since the other note's date and figures are another shower's. A repeat of those words refers
      to them.
    - "Open 17 cm." always reads "The window was open 17 cm.", with its own figure.
13. Every picture is true to the record. Nothing appears before it came or after it went, and the
    figures agree with the footnotes.
14. In a picture, nothing is cut off and no words overlap.
15. The same seed always gives the same book and the same pictures. Asking for pictures never
    changes the book.
16. `--plates` replaces its eleven files, and touches nothing else. If one is a symbolic link, the
    link is replaced, and not what it leads to. If they can't be saved, no book is printed or saved.

## Other rules
### The household
- The decade runs from March 1, 2014 to February 29, 2024, and a year runs from spring to winter.
- Every household has a partner who begins with weekends, a leg in a bag and a child. A roommate, an
  earlier suitor, a wedding, a pet, a marathon and a new showerhead depend on the seed.
- Every household thinks of standing back first. The order of the other four depends on the seed.
- The family is home for at least a week between two journeys, and nothing new appears in the
  bathroom while it's away.
- The training for a marathon takes a hundred days, and is only left out if the decade has no room.

### The chronicle
- An embrace is memorable if it's the first of all, the first to overthrow a tower of over 300 g,
  the partner's first, or the end of the Long Silence. A year's longest and the other curiosities
  are only told on a day that has no other entry. Two memorable embraces on one day are both told,
  in the order in which they happened. A memorable embrace needn't be called its year's longest.
- A year is named for the most memorable thing that first happened in it, so no name is used twice.
- The child's grabs aren't counted among a year's embraces.
- The chronicle has no sound.

### The footnotes
- A footnote is printed under its paragraph. One that would repeat an earlier note refers to it.
- The suspects for an embrace are tried in this order: the window, the door, standing on one leg, a
  new showerhead, hot water, warm air. The first whose absence would have prevented it is blamed.
- A cause is judged for the whole shower. If the window was open and no one suspect is to blame,
  the note says how many embraces there would have been with it shut, and how long.
- In annals.html, a footnote's mark stays on the same line as the word before it.

### The pictures
- The plates face the legs, so a left leg is on the reader's right.
- A scar or a blue design is on the left leg, unless a left leg is the one that's robed.
- A plate of a Rain shows the Hem as it was rigged for that Rain. So the tower and the Fortress are
  missing if the bather didn't bother with them that day, and from the two plates that have no Rain.
- A lone jewel is drawn to one side of the Hem, clear of the legs, the robe and the tower.
- Mildew is drawn once it covers a tenth of the Hem, which is when the curtain notices it.
- The Pretender's whales show through its packet, in the plate and in its description.
- In figure 1, a hem that's still too dry to stick can swing past the leg without an embrace.
