// Sets the annals and their footnotes as plain text.
import unicode/wrapping
import /src/curtain/annals
import /src/world/bathroom
import /src/world/witness

const width = 74

fn wrapped(text: Str, columns: Int) -> List<Text> {
  wrapping.at_spaces(text, F64(columns), word => F64(word.char_count()))
}

fn centered(text: Str) -> Text {
  " ".repeat(max(width - text.char_count(), 0) / 2) + text + "\n"
}

pub fn compose(seed: u64) -> Text {
  decade = bathroom.simulate_decade(seed)
  chapters = annals.write(decade.days.map(day => witness.sighting(day)), seed)
  var page = centered("ANNALS OF THE SHOWER CURTAIN")
    + "\n"
    + centered("Written by itself, with notes by another hand")
    + centered("Bathroom no. {seed}")
  for chapter in chapters {
    page += "\n\n{chapter.title}\n{"-".repeat(chapter.title.char_count())}\n"
    for passage in chapter.passages { page += "\n{wrapped(passage.text, width).join("\n")}\n" }
  }

  page
}
