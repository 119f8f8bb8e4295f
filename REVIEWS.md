# Reviews
The five bugs below have since been mended, and so has the House that died twice. The owner has
decided that the other points need no change.

## January 6, 2027, after `--year`
### Bugs
Both are rare, and are in the whole book as well as in the year by itself.

1. **A leg is embraced before it takes off its robe.** `--seed 9722 --year 3`
   - **Right:** the Right Leg puts off the robe, and is then embraced. That's the order in the
     record, nobody is embraced through the bag, and SPEC.md asks for consistent histories.
   - **Printed:** the robed Right Leg would not "be touched, even by us". In the next paragraph it
     "desired us so strongly that we overthrew the tower in going to it", and only after that, "On
     the same day the Right Leg put off the robe".
   - Seeds 8084 (year 2) and 12825 (year 3) do the same. In 2082 (year 5), 6623 (year 6) and 17377
     (year 5), the leg smooths the Hem "with its own foot" before it puts off the robe. That's 6
     books in 20,000.
2. **A leg seems to go to the sea in its robe.** `--seed 891 --year 4`
   - **Right:** the bag was worn from June 4 to July 15, 2017, and the vacation began on July 16.
     So the robe comes off before the journey, or the curtain says only that the leg came back
     without it (rules 3 and 4 in NOTES.md).
   - **Printed:** the Right Leg appears robed, and the Elder Legs "vanished for thirteen days" and
     "came back brown". Then "Later that summer the Right Leg put off the robe, having worn it
     forty-two days. It was thin, and pale". By then at least 55 days have passed, and the same leg
     is both brown and pale.
   - It's in 26 books of 20,000: 11 with a vacation, as in seed 132 (year 5), and 15 with the
     honeymoon, as in seed 2371 (year 5).

### For the owner to decide
- Mending either bug changes those books, and the last ticket keeps every book's text as it was.
- A year by itself can first mention the window as "The window again (18 cm)." (`--seed 4 --year
  6`). The ticket asks for the book's footnote, but also that the year not look torn out.
- If only the text can't be saved, the pictures have already been replaced. `--seed 4 --plates p -o
  missing/x` exits with 1, and leaves bathroom 4's edition where bathroom 3's was.
- The audit only knows some stock phrases. In seed 1's second year the mildew is laundered away in
  spring, yet at the autumn's scouring the Elder Legs "had never minded before". About half of all
  books say so after an earlier cleaning. It can be read as meaning only the Basin and the Drain.

### What else was tried, with no bug found
- **Seeds 0 to 19,999.** None crashed, lacked a gift or a main event, named legs before they came or
  after they left, or had a footnote in which a countermeasure changed nothing.
- **Every year of seeds 0 to 299,** against its book: heading, words, width, numbering and references.
- **Options and paths:** odd years and seeds, `--year` with `--plates`, links, odd names, a full
  disk on standard output, a folder in a picture's place, `-o` naming one of the edition's files
  (also through a link), and two editions saved to one folder at once.
- **Chromium.** No words overlap or are cut off in 83 editions' pictures. No footnote's mark drops
  in 11 pages, including bathroom 41's, at six widths from 280 to 414 pixels. Bathrooms 3 and 41's
  pictures were looked at, and have their whales.

## January 7, 2027, a second look
The code hasn't changed since the review above, so its two bugs are still there.

### Bugs
1. **The legs' attentions are "undiminished" in the Long Silence.** `--seed 22826 --year 6`
   - **Right:** on September 20, 2019, the first shower ended the Silence, and the second had the
     first wet seal. So the Silence ends before the anointing is told. A gift that's told inside the
     Silence has to say that its embraces came after (rule 10 in NOTES.md, and the ticket's answer).
   - **Printed:** for ninety-three days "no leg sought us". Next the Hem is anointed, and "Their
     attentions continued undiminished." Only then, "On the same day the Long Silence was ended".
   - It's in 5 books of 10,000. The others are 20100, 24697, 27482 and 28203, of which the last three
     say "It did nothing to cool their regard."
2. **The same is said on the day when the Silence begins.** `--seed 20604 --year 3`
   - **Right:** the clothespin came on May 29, 2016, the first of sixty days with no embrace. The
     curtain can't say that the legs went on seeking it (rules 10 and 13). The ticket lets a tally
     that's told here stay as it is, but this sentence gives no figures, and denies the next one.
   - **Printed:** "Their attentions continued undiminished." Then, "On the same day there began the
     Long Silence. For sixty days, and through forty-nine Rains, no leg sought us."
   - It's in 17 books of 10,000, in one wording or another. Two more are 21349 and 22656.
3. **The last jewel is worn "to the side", and drawn in the middle.** `--seed 20003 --plates p`
   - **Right:** the words and the picture agree, since a detail that the curtain adds may contradict
     nothing (rule 13).
   - **Printed:** in the sixth spring, "We wore the one that remained somewhat to the side." Plate 6,
     of that summer, has it at the center of the Hem, exactly between the legs.
   - A plate has just one jewel in 131 editions of 1,000.

### For the owner to decide
- Mending bug 1 or 2 changes those books' text. Bug 3 can be mended in the pictures alone.
- A House of bottles can die twice, since a short reign's end isn't told. In seed 20044 the House of
  Green "failed" in year 5, and in year 7 Green the Twenty-first "left no heir", with no restoration
  between. The count is right. It's in about 1 book in 8.
- The year in which the curtain is left hanging "from eleven rings, and a little crooked" can close
  with "We hung as before." (`--seed 20009 --year 9`). It's in about 1 book in 7.
- "All the legs went away together for sixteen days" can be followed by "On the same day the Long
  Silence was ended by the Left Leg" (`--seed 20838 --year 6`). They really left on the next day.
- In the record, the partner can tan overnight. In seed 20013 those legs are pale for two weekends
  after a vacation, and brown on the day they move in. A reader sees only the brown, in plate 4.
- Ctrl-C in the moment when the files are swapped can leave pictures of two bathrooms in the folder.
  Of 240 interruptions aimed at the saving, 2 did. Running the command again mends it.

### What else was tried, with no bug found
- **Seeds 20,000 to 29,999.** None crashed or lacked a gift. The kinds of entry that share a day
  were listed in pairs, and the doubtful ones read. No footnote blames the bag or the showerhead
  before it's told of.
- **1,000 editions.** Every picture is well-formed XML. The plates' descriptions were checked against
  the paragraphs before them. About 40 plates with unusual legs, and five extremes of figure 1, were
  looked at in Chromium.
- **Saving:** nested new folders, `..`, a linked folder, a named pipe, a hard link, private files,
  the umask, empty and repeated options, and names that aren't UTF-8 or are 255 bytes long.
