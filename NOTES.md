# Notes

## Open questions
- Do two other phrases say that the legs sought the curtain in the Long Silence, against rule 10?
  The muddy legs can begin "to come to us trembling" in it (seed 92), and a year that ends in it can
  close with "The negotiations continued." They're taken to mean coming to the Basin, and the year as
  a whole, so they stay: the ticket keeps every book that its five changes don't touch.
- The Great Congress is credited to the pair even if one leg is robed (seed 3332, about 1 book in
  4,000). It doesn't name that leg, so it's taken to keep rule 3, and stays for the same reason.

## Rules that must always hold
1. Every embrace comes from the air and the water: the hem was pushed as far as a bare leg, and was
   wet enough to stick. The only exception is the very small pair, which grabs it on purpose.
2. Every countermeasure really lowers the odds, and none ever brings on an embrace.
3. People and objects keep consistent histories. Nobody showers while away, the bag stays on the
   same leg for six weeks, a bottle never refills, and a lost magnet stays lost. No book has a leg
   embraced or traveling in its robe, or a House falling twice with no restoration told.
4. The curtain never knows anything that it couldn't have witnessed from the knee down.
5. The curtain never jokes.
6. A footnote tells the truth. When it blames the window, the same shower with the window shut has
   no embrace.
7. The same seed always gives the same book and the same pictures. Asking for pictures never changes
   the book.
8. Nobody trains for a marathon from 280 days before the birth until 180 days after it, whoever the
   runner is.
9. No book tells of one embrace as if it were two. An embrace that's memorable for several reasons
   has one paragraph, which gives them all, and one footnote.
10. No book tells of an embrace during the Long Silence, or says that the legs went on seeking the
    curtain in it. A tally that opens in the Silence says that its embraces came after it.
11. A footnote never says outright that somebody fell in love, broke a leg or had a baby.
12. A footnote may invent prices and domestic asides, if they contradict nothing. The cause of an
    embrace, and every date and figure about the showers, come from the record.
13. The curtain may hear and smell what reaches it, and may add small details that aren't simulated,
    if it could have witnessed them and they contradict nothing.
14. Every picture is true to the record. Nothing appears before it came or after it went, and the
    figures agree with the footnotes.
15. A plate shows nothing that the curtain couldn't have witnessed.
16. In a picture, nothing is cut off and no words overlap.
17. `--plates` replaces its eleven files, and touches nothing else. If they can't be saved, no book
    is printed or saved.
18. The curtain's words for a year by itself are exactly those of the whole book for that seed.
    `--year` changes nothing in a book that's made without it.
19. A footnote only refers to notes that are printed with it, by the numbers that they have there.

## Other rules
- The chronicle needs no sound.
- The decade runs from March 1, 2014 to February 29, 2024, and a year runs from spring to winter.
- Every household thinks of standing back first. The order of the other four depends on the seed.
- A footnote is printed under its paragraph. One that would repeat an earlier note refers to it.
- In a year by itself, each paragraph has the footnote that it has in the book, apart from
  references. One to a note of that year is renumbered, and "See notes" lists only that year's. If
  none is left, "As note" gives way to that note's words, and "See note" to "The window.", since
  the other note's date and figures are another shower's. A repeat of those words refers to them.
- The one other change in a year by itself is that "Open 17 cm." always reads "The window was open
  17 cm.", with its own figure.
- A gift's comparison ("of as many after, twelve") is a tally that opens in the Long Silence only
  when the gift is told inside the Silence. A year's reckoning never is.
- A gift that brought no fewer embraces says so without figures ("Their attentions continued
  undiminished"). That's left out if it's made from the day before the Long Silence begins through
  the day that it's ended.
- The suspects for an embrace are tried in this order: the window, the door, standing on one leg, a
  new showerhead, hot water, warm air. The first whose absence would have prevented it is blamed.
- A cause is judged for the whole shower. If the window was open and no one suspect is to blame,
  the note says how many embraces there would have been with it shut, and how long.
- The family is home for at least a week between two journeys, and nothing new appears in the
  bathroom while it's away.
- Every household has a partner who begins with weekends, a leg in a bag and a child. A roommate, an
  earlier suitor, a wedding, a pet, a marathon and a new showerhead depend on the seed.
- The training for a marathon takes a hundred days, and is only left out if the decade has no room.
- An embrace is memorable if it's the first of all, the first to overthrow a tower of over 300 g,
  the partner's first, or the end of the Long Silence. A year's longest and the other curiosities
  are only told on a day that has no other entry. Two memorable embraces on one day are both told,
  in the order in which they happened. A memorable embrace needn't be called its year's longest.
- The robe's end is the first paragraph of its day. If any journey, told or not, came between the
  last sight of the robe and the next sight of the leg, the leg "came back from a journey without
  the robe", and isn't called pale.
- A year is named for the most memorable thing that first happened in it, so no name is used twice.
- Shampoo bottles are numbered by color, through the whole decade, from the first that the curtain
  saw on its hem.
- When a House falls, and the book last told of it as fallen, the paragraph ends by saying that its
  restoration was omitted.
- The child's grabs aren't counted among a year's embraces.
- The curtain writes at the end of the decade, so an early entry may mention what it saw later.
- A plate of a Rain shows the Hem as it was rigged for that Rain. So the tower and the Fortress are
  missing if the bather didn't bother with them that day, and from the two plates that have no Rain.
- A lone jewel is drawn to one side of the Hem, clear of the legs, the robe and the tower.
- Mildew is drawn once it covers a tenth of the Hem, which is when the curtain notices it.
- The Pretender's whales show through its packet, in the plate and in its description.
- In annals.html, a footnote's mark stays on the same line as the word before it.
- The plates face the legs, so a left leg is on the reader's right.
- In figure 1, a hem that's still too dry to stick can swing past the leg without an embrace.
- A scar or a blue design is on the left leg, unless a left leg is the one that's robed.
- If one of the eleven files is a symbolic link, the link is replaced, and not what it leads to.
