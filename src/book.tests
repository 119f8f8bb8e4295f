test "a footnote hangs under its number" {
  expect footnote(12, "word ".repeat(14)) == "    [12] {"word ".repeat(12)}word\n         word\n"
}

test "lines fit the page, and each mark has its note, in order" {
  lines = compose(each(u64(1), 2, 3)).lines().map(line => copy line)
  expect lines.all(line => line.char_count() <= width)
  notes = lines.filter(line => line.starts_with("    ["))
  marks = lines.filter(line => line.ends_with("]"))
  expect notes.size == marks.size and notes.size > 10
  for at, note in notes {
    expect note.starts_with("    [{at + 1}] ") and marks[at].ends_with("[{at + 1}]")
  }
}
