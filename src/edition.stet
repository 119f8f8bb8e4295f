// The files of the illustrated edition.
import /src/curtain/annals { Chapter }
import /src/editor/figures
import /src/engraver/engraving
import /src/world/bathroom { Decade }
import ./book

pub data File { name: Text, contents: Text }

pub fn illustrated(chapters: [Chapter], decade: Decade) -> List<File> {
  var files = List<File>(), plates = 0
  for passage in chapters.flat_map(chapter => chapter.passages) {
    plate = passage.plate else continue
    plates += 1
    engraved = engraving.engrave(plate, plates)
    files.push(File { name: "plate-{plates}.svg", contents: engraved.source })
    if passage.subject is some(:embrace(place)) and plate.occasion is :first_embrace {
      chart = figures.first_embrace(decade, passage.day, place)
      files.push(File { name: "figure-1.svg", contents: chart.source })
    }
  }

  files + [File { name: "figure-2.svg", contents: figures.years(decade).source }]
}

// This lives the decade for itself, so nothing that it does can change the printed book.
pub fn compose(seed: u64) -> List<File> {
  decade = bathroom.simulate_decade(seed)
  illustrated(book.history(decade, seed), decade)
}
