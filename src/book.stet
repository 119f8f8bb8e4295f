// Sets the annals and their footnotes as plain text.
import unicode/wrapping
import /src/curtain/annals { Chapter }
import /src/curtain/calendar
import /src/editor/footnotes { Editor }
import /src/world/bathroom { Decade }
import /src/world/witness

const width = 74

pub type Year = Int where 1 <= it <= calendar.years

fn wrapped(text: Str, columns: Int) -> List<Text> {
  wrapping.at_spaces(text, F64(columns), word => F64(word.char_count()))
}

fn paragraph(text: Str) -> Text { wrapped(text, width).join("\n") + "\n" }

fn centered(text: Str) -> Text {
  " ".repeat(max(width - text.char_count(), 0) / 2) + text + "\n"
}

// Sets a note under its paragraph, with a hanging indent.
fn footnote(number: Int, text: Str) -> Text {
  label = "    [{number}] "
  label + wrapped(text, width - label.size).join("\n" + " ".repeat(label.size)) + "\n"
}

// All that the curtain itself writes about a decade.
pub fn history(decade: Decade, seed: u64) -> List<Chapter> {
  annals.write(decade.days.map(day => witness.sighting(day)), seed)
}

// Two decades that are the same from the knee down get the same history, word for word and plate
// for plate, whoever lived in the house and whatever was in their diary.
pub proof fn the_curtain_writes_only_what_it_felt(a: Decade, b: Decade, seed: u64) {
  require a.days.size == b.days.size
  require every at, day in a.days { witness.days_feel_alike(day, b.days[at]) }
  claim if history(a, seed) returns one {
    if history(b, seed) returns other { one == other }
  }

  prove every at, day in a.days { witness.sighting(day) == witness.sighting(b.days[at]) }
}

// The footnotes in order, one for each passage that has a subject.
fn notes_on(chapters: [Chapter], edit editor: Editor) -> List<Text> {
  var written = List<Text>()
  for passage in chapters.flat_map(chapter => chapter.passages) {
    subject = passage.subject else continue
    written.push(editor.note(passage.day, subject))
  }

  written
}

// Only the editor is shown the decade.
pub fn editors_notes(chapters: [Chapter], decade: Decade) -> List<Text> {
  var editor = Editor.new(decade)
  notes_on(chapters, edit editor)
}

pub const title = "ANNALS OF THE SHOWER CURTAIN"
pub const byline = "Written by itself, with notes by another hand"

pub fn imprint(seed: u64) -> Text { "Bathroom no. {seed}" }

fn typeset(chapters: [Chapter], written: [Text], seed: u64) -> Text {
  var page = centered(title) + "\n" + centered(byline) + centered(imprint(seed)), number = 0
  for chapter in chapters {
    if chapter.age is some(age) {
      page += "\n\n{centered("* * *")}\n{centered(age.upper_ascii())}"
    }

    page += "\n\n{chapter.title}\n{"-".repeat(chapter.title.char_count())}\n"
    for passage in chapter.passages {
      if passage.subject is not none {
        number += 1
        page += "\n{paragraph("{passage.text}[{number}]")}"
        page += "\n{footnote(number, written[number - 1])}"
      } else {
        page += "\n{paragraph(passage.text)}"
      }
    }
  }

  page
}

pub fn annotated(chapters: [Chapter], decade: Decade, seed: u64) -> Text {
  typeset(chapters, editors_notes(chapters, decade), seed)
}

// One year by itself. `chapters` is the whole book, which has the preface before the first year.
pub fn excerpt(chapters: [Chapter], year: Year, decade: Decade, seed: u64) -> Text {
  // A note's wording depends on the notes before it, so those are written too.
  var editor = Editor.new(decade)
  _ = notes_on(chapters[..year], edit editor)
  editor.start_excerpt()

  alone = [Chapter { ..chapters[year], age: none }]
  typeset(alone, notes_on(alone, edit editor), seed)
}

// The whole book, or just one year of it.
pub fn compose(seed: u64, year: Year? = none) -> Text {
  decade = bathroom.simulate_decade(seed)
  chapters = history(decade, seed)
  match year {
    some(number) => excerpt(chapters, number, decade, seed)
    none => annotated(chapters, decade, seed)
  }
}
