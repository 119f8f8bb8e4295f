// A year by itself, beside the same year cut out of the printed book.
import /src/book { Year }
import /src/editor/footnotes { Editor }
import ./notes
import ./reading { ordinals }
import ./record { Audit, Printed, blocks_of }

// `number` is that of its footnote.
data Paragraph { text: Text, number: Int? = none, note: Text? = none }

fn paragraphs(blocks: [Text]) -> List<Paragraph> {
  var found = List<Paragraph>()
  for block in blocks {
    (before, after) = block.cut('[')
    if before.is_empty() {
      edit last = found[found.size - 1]
      last.note = block.strip_prefix("[{last.number else 0}] ")
    } else {
      found.push(Paragraph { text: before, number: after?.trim_suffix("]").to_int() })
    }
  }

  expect found.all(each => (each.number is none) == (each.note is none))
  found
}

// The notes that this one refers to.
fn references(note: Str) -> List<Int> {
  if not note.starts_with("As note") and not note.starts_with("See note") { return [] }
  note.split_in(ascii_set(" ,.")).filter_map(word => word.to_int())
}

// NOTES.md's rule for a footnote. `skipped` has the notes that the book prints before the year, and
// `above` those that the year has printed so far.
fn check_note(note: Str, in_book: Str, skipped: [Text], above: [Text]) {
  targets = references(in_book)
  kept = targets.filter(number => number > skipped.size).map(number => number - skipped.size)
  if in_book.strip_prefix("Open ") is some(figure) {
    expect note == "The window was open {figure}"
  } else if targets.is_empty() {
    expect note == in_book
  } else if kept.is_empty() {
    meaning = if in_book.starts_with("As") { skipped[targets[0] - 1] } else { "The window." }
    expect note == (above.find(meaning).map(at => "As note {at + 1}.") else meaning)
  } else {
    expect references(note) == kept and note.cut(' ').0 == in_book.cut(' ').0
  }
}

// No line is too long, or has room for the next one's first word.
fn check_filled(block: Str) {
  lines = block.lines()
  expect lines.all(line => line.char_count() <= 74)
  for at in 1..lines.size {
    expect lines[at - 1].char_count() + 1 + lines[at].trim().cut(' ').0.char_count() > 74
  }
}

// Returns the year's footnotes.
fn check_excerpt(audit: Audit, year: Year, seed: u64) -> List<Text> {
  whole = blocks_of(audit.page)
  start = whole.find_where(
    block => block.lower_ascii().starts_with("the {ordinals[year - 1]} year")
  ) else panic("every year has a heading")
  length = whole[start..].find_where(block => block.starts_with("In that year there were"))
    else panic("every year has a reckoning")
  in_book = paragraphs(whole[start + 1..start + length + 1])
  skipped = whole[..start].filter_map(block => block.strip_prefix("[")?.cut(' ').1.map(n => copy n))

  page = book.excerpt(audit.chapters, year, audit.decade, seed)
  (title_page, some(rest)) = page.cut_text("\n\n\n") else panic("two blank lines follow the title")
  expect title_page == audit.page.cut_text("\n\n\n").0 and blocks_of(rest)[0] == whole[start]
  for block in rest.split_text("\n\n").list()[1..] { check_filled(block) }

  alone = paragraphs(blocks_of(rest)[1..])
  expect alone.map(each => each.text) == in_book.map(each => each.text)
  var written = List<Text>(), printed = List<Printed>()
  first = audit.chapters[..year].sum(chapter => chapter.passages.size)
  for at, paragraph in alone {
    expect (paragraph.note is none) == (in_book[at].note is none)
    printed.push(Printed { ..audit.printed[first + at], note: paragraph.note })
    note = paragraph.note else continue
    expect paragraph.number == written.size + 1
    expect references(note).all(number => 1 <= number <= written.size)
    check_note(note, in_book[at].note else "", skipped, written)
    written.push(note)
  }

  // Whatever the rule is, a reader who has only this year has to be told the truth.
  notes.check_notes(Audit { ..audit, printed })
  written
}

test "any year by itself has the book's words, and footnotes that are true without the rest" (
  seed: u64,
  year: Year,
) {
  set_time_limit(300s)
  _ = check_excerpt(Audit.new(seed), year, seed)
}

test "bathroom 3's references to other years give way to what they meant" {
  set_time_limit(120s)
  (year, in_book, alone) = each(
    (3, "[22] See note 2.", "The window."),
    (8, "[45] See notes 2, 6, 9 and 17.", "The window."),
    (10, "[54] As note 39.", "Window."),
  )
  audit = Audit.new(3)
  expect audit.page.contains(in_book) and check_excerpt(audit, year, 3).has(alone)
}

test "a reference within the year follows its note to the new number" {
  audit = Audit.new(5)
  expect not audit.page.contains("As note 2.") and check_excerpt(audit, 4, 5)[2] == "As note 2."
}

test "a reference that gives way doesn't make the editor say a thing twice" {
  written = check_excerpt(Audit.new(105), 3, 105)
  expect written[1] == "The window." and written[5] == "As note 2."
}

test "every year of a book can stand by itself" {
  set_time_limit(120s)
  audit = Audit.new(293)
  for year in 1..=10 { _ = check_excerpt(audit, year, 293) }
}

test "a year by itself says that it was the window that was open, and the whole book doesn't" {
  audit = Audit.new(6)
  expect audit.page.contains("] Open 17 cm.\n")
  expect check_excerpt(audit, 9, 6).has("The window was open 17 cm.")
}

// The editor has many ways to blame the window, and any of them can be a year's first.
test "wherever a year begins, a note that blames the window names it, or refers to one that does" {
  audit = Audit.new(3)
  first = audit.only_one_saying("for the first time")
  subject = first.subject else panic("the first embrace has a note")
  for skipped in 0..20 {
    var editor = Editor.new(audit.decade)
    for _ in 0..skipped { _ = editor.note(first.day, subject) }
    editor.start_excerpt()
    for number in 1..=20 {
      note = editor.note(first.day, subject)
      expect references(note).all(target => target < number)
      expect note.lower_ascii().contains("window") or not references(note).is_empty()
    }
  }
}

test "the fourteenth note on the window refers to the tenth, or has its words in a later year" {
  (skipped, expected) = each((0, "As note 10."), (9, "As note 1."), (10, "Window."))
  audit = Audit.new(3)
  first = audit.only_one_saying("for the first time")
  subject = first.subject else panic("the first embrace has a note")
  var editor = Editor.new(audit.decade)
  for written in 0..13 {
    if written == skipped { editor.start_excerpt() }
    _ = editor.note(first.day, subject)
  }

  expect editor.note(first.day, subject) == expected
}
