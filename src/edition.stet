// The illustrated edition: the whole book as a page, and the pictures that are set in it.
import markup
import /src/curtain/annals { Chapter, Passage }
import /src/editor/figures
import /src/engraver/engraving
import /src/engraver/svg { Picture }
import /src/world/bathroom { Decade }
import ./book

const style: Html = embed "edition.html"

pub data File { name: Text, contents: Text }

type Edition {
  decade: read Decade,
  notes: List<Text>,
  notes_set: Int = 0,
  plates_set: Int = 0,
  blocks: List<Html> = [],
  files: List<File> = [],
}

// The picture is a link to its own file, where a reader with a small screen can enlarge it.
fn Edition.set_picture(edit self, name: Str, picture: Picture) {
  @files.push(File { name, contents: picture.source })
  @blocks.push("""
    <figure><a href="{name}"><img src="{name}" width="{svg.width}" height="{picture.height}" alt="{picture.description}"></a></figure>

    """)
}

// A browser may break a line before a bracket, so the mark and the last word are held together.
fn marked(text: Str, number: Int) -> Html {
  (before, some(word)) = text.cut_last(' ') else panic("a paragraph has more than one word")
  "<p>{before} <span class=\"marked\">{word}<sup>[{number}]</sup></span></p>\n"
}

fn Edition.set_passage(edit self, passage: Passage) {
  if passage.subject is none {
    @blocks.push("<p>{passage.text}</p>\n")
  } else {
    @notes_set += 1
    @blocks.push(marked(passage.text, @notes_set))
    @blocks.push("<p class=\"note\" role=\"note\">[{@notes_set}] {@notes[@notes_set - 1]}</p>\n")
    if @notes_set == @notes.size { @set_picture("figure-2.svg", figures.years(@decade)) }
  }

  plate = passage.plate else return
  @plates_set += 1
  @set_picture("plate-{@plates_set}.svg", engraving.engrave(plate, @plates_set))
  if plate.occasion is :first_embrace and passage.subject is some(:embrace(place)) {
    @set_picture("figure-1.svg", figures.first_embrace(@decade, passage.day, place))
  }
}

pub fn illustrated(chapters: [Chapter], decade: Decade, seed: u64) -> List<File> {
  var edition = Edition { decade, notes: book.editors_notes(chapters, decade) }
  for chapter in chapters {
    if chapter.age is some(age) {
      edition.blocks.push("<p class=\"age\">* * *<br>\n{age.upper_ascii()}</p>\n")
    }

    edition.blocks.push("<h2>{chapter.title}</h2>\n")
    for passage in chapter.passages { edition.set_passage(passage) }
  }

  page: Html = """
    <!doctype html>
    <html lang="en">
    <head>
    <meta charset="utf-8">
    <meta name="viewport" content="width=device-width, initial-scale=1">
    <title>Annals of the Shower Curtain</title>
    {style}</head>
    <body>
    <main>
    <header>
    <h1>{book.title}</h1>
    <p>{book.byline}</p>
    <p>{book.imprint(seed)}</p>
    </header>
    {Html.join(edition.blocks)}</main>
    </body>
    </html>

    """
  edition.files + [File { name: "annals.html", contents: page.text() }]
}

// This lives the decade for itself, so nothing that it does can change the printed book.
pub fn compose(seed: u64) -> List<File> {
  decade = bathroom.simulate_decade(seed)
  illustrated(book.history(decade, seed), decade, seed)
}
