// The files of the illustrated edition.
import /src/curtain/annals { Chapter }
import /src/engraver/engraving
import /src/world/bathroom
import ./book

pub data File { name: Text, contents: Text }

pub fn illustrated(chapters: [Chapter]) -> List<File> {
  plates = chapters.flat_map(chapter => chapter.passages).filter_map(passage => passage.plate)
  List.filled_by(plates.size, at => File {
    name: "plate-{at + 1}.svg",
    contents: engraving.engrave(plates[at], at + 1).source,
  })
}

// This lives the decade for itself, so nothing that it does can change the printed book.
pub fn compose(seed: u64) -> List<File> {
  illustrated(book.history(bathroom.simulate_decade(seed), seed))
}
