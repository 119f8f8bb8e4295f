// The illustrated page, beside the printed book.
import html
import /src/edition
import ./record { Audit }
import ./viewing { View, saved }

// The page's blocks as a reader meets them, with each picture as its file's name in braces.
fn read_page(files: [edition.File]) -> List<Text> {
  var blocks = List<Text>(), block = "", is_body = false
  for token in html.tokens(saved(files, "annals.html")) {
    match token {
      :start(tag) => {
        expect tag.name is not "script" | "link" | "iframe" | "object"
        is_body = is_body or tag.name == "body"
        if tag.name == "img" {
          name = tag.get("src") else ""
          expect tag.get("alt") == View.new(saved(files, name)).description()
          blocks.push("\{{name}}")
        }
      }
      :text(text) => if is_body { block += text }
      :end("h1" | "h2" | "p") => blocks.push(replace(edit block, "").words().list().join(" "))
      else => {}
    }
  }

  blocks
}

// What the page keeps on one line.
fn unbroken(page: Str) -> List<Text> {
  expect page.contains(".marked \{ white-space: nowrap }")
  var runs = List<Text>(), is_inside = false
  for token in html.tokens(page) {
    match token {
      :start(tag) if tag.get("class") == "marked" => {
        runs.push("")
        is_inside = true
      }
      :text(text) if is_inside => runs[runs.size - 1] += text
      :end("span") => is_inside = false
      else => {}
    }
  }

  runs
}

pub fn check_page(audit: Audit, files: [edition.File]) {
  expect files.size == 11
  for file in files {
    expect not file.contents.replace("http://www.w3.org/2000/svg", "").contains("//")
  }

  // The printed book has the same words, and a rule under each title.
  blocks = read_page(files)
  prose = blocks.filter(block => not block.starts_with("\{")).join(" ")
  expect prose == audit.page.words().filter(word => not word.starts_with("---")).join(" ")

  // Each footnote's mark is kept with its word, and with no more than that.
  marked = audit.page.words().filter(word => word.ends_with("]") and not word.starts_with("["))
  expect unbroken(saved(files, "annals.html")) == marked.map(word => copy word)

  var plates = 0, notes = 0
  for passage in audit.passages() {
    if passage.subject is not none { notes += 1 }
    plate = passage.plate else continue
    plates += 1
    at = blocks.find("\{plate-{plates}.svg}") else panic("a plate is missing from the page")
    if passage.subject is none {
      expect blocks[at - 1] == passage.text
    } else {
      expect blocks[at - 2] == "{passage.text}[{notes}]"
        and blocks[at - 1].starts_with("[{notes}] ")
    }

    if plate.occasion is :first_embrace { expect blocks[at + 1] == "\{figure-1.svg}" }
  }

  last_note = blocks.find_last_where(block => block.starts_with("[")) else panic("there are notes")
  expect blocks[last_note + 1] == "\{figure-2.svg}" and blocks.last() == "\{plate-8.svg}"
  expect blocks.count(block => block.starts_with("\{")) == 10
}
