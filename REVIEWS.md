# Reviews

## January 6, 2027, after `--year`
### Bugs
Both are rare, and are in the whole book as well as in the year by itself.

1. **A leg is embraced before it takes off its robe.** `--seed 9722 --year 3`
   - **Right:** the Right Leg puts off the robe, and is then embraced. That's the order in the
     record, nobody is embraced through the bag, and SPEC.md asks for consistent histories.
   - **Printed:** the robed Right Leg would not "be touched, even by us". In the next paragraph it
     "desired us so strongly that we overthrew the tower in going to it", and only after that, "On
     the same day the Right Leg put off the robe".
   - Seeds 8084 (year 2) and 12825 (year 3) do the same. In 2082 (year 5), 6623 (year 6) and 17377
     (year 5), the leg smooths the Hem "with its own foot" before it puts off the robe. That's 6
     books in 20,000.
2. **A leg seems to go to the sea in its robe.** `--seed 891 --year 4`
   - **Right:** the bag was worn from June 4 to July 15, 2017, and the vacation began on July 16.
     So the robe comes off before the journey, or the curtain says only that the leg came back
     without it (rules 3 and 4 in NOTES.md).
   - **Printed:** the Right Leg appears robed, and the Elder Legs "vanished for thirteen days" and
     "came back brown". Then "Later that summer the Right Leg put off the robe, having worn it
     forty-two days. It was thin, and pale". By then at least 55 days have passed, and the same leg
     is both brown and pale.
   - It's in 26 books of 20,000: 11 with a vacation, as in seed 132 (year 5), and 15 with the
     honeymoon, as in seed 2371 (year 5).

### For the owner to decide
- Mending either bug changes those books, and the last ticket keeps every book's text as it was.
- A year by itself can first mention the window as "The window again (18 cm)." (`--seed 4 --year
  6`). The ticket asks for the book's footnote, but also that the year not look torn out.
- If only the text can't be saved, the pictures have already been replaced. `--seed 4 --plates p -o
  missing/x` exits with 1, and leaves bathroom 4's edition where bathroom 3's was.
- The audit only knows some stock phrases. In seed 1's second year the mildew is laundered away in
  spring, yet at the autumn's scouring the Elder Legs "had never minded before". About half of all
  books say so after an earlier cleaning. It can be read as meaning only the Basin and the Drain.

### What else was tried, with no bug found
- **Seeds 0 to 19,999.** None crashed, lacked a gift or a main event, named legs before they came or
  after they left, or had a footnote in which a countermeasure changed nothing.
- **Every year of seeds 0 to 299,** against its book: heading, words, width, numbering and references.
- **Options and paths:** odd years and seeds, `--year` with `--plates`, links, odd names, a full
  disk on standard output, a folder in a picture's place, `-o` naming one of the edition's files
  (also through a link), and two editions saved to one folder at once.
- **Chromium.** No words overlap or are cut off in 83 editions' pictures. No footnote's mark drops
  in 11 pages, including bathroom 41's, at six widths from 280 to 414 pixels. Bathrooms 3 and 41's
  pictures were looked at, and have their whales.
