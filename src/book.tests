import /src/audit/record { window_shut }
import /src/curtain/entries
import /src/world/diary { Diary }
import ./edition

test "a footnote hangs under its number" {
  expect footnote(12, "word ".repeat(14)) == "    [12] {"word ".repeat(12)}word\n         word\n"
}

test "lines fit the page, and each mark has its note, in order" {
  lines = compose(each(u64(1), 2, 3)).lines().map(line => copy line)
  expect lines.all(line => line.char_count() <= width)
  notes = lines.filter(line => line.starts_with("    ["))
  marks = lines.filter(line => line.ends_with("]"))
  expect notes.size == marks.size and notes.size > 10
  for at, note in notes {
    expect note.starts_with("    [{at + 1}] ") and marks[at].ends_with("[{at + 1}]")
  }
}

// Words for what's above the knee, outside the room, or only known to people.
const unwitnessed = [
  "window", "wind", "draft", "air", "door", "hand", "hands", "arm", "arms", "face", "eye", "eyes",
  "hair", "body", "person", "man", "woman", "baby", "child", "she", "her", "mr", "ms",
  "cat", "dog", "shower", "shampoo", "bottle", "magnet", "magnets", "clothespin", "cast", "broken",
  "weekend", "saturday", "sunday", "wedding", "pregnant", "plumber", "mildew", "bleach",
]

const laughing = ["joke", "funny", "ha", "laugh", "laughed", "amusing", "silly", "absurd"]

fn check_words(text: Str) {
  for word in text.lower_ascii().split_in(ascii_set(" ,.;:-")) {
    expect not unwitnessed.has(word) and not laughing.has(word)
  }

  expect not text.bytes.any(byte => byte.is_digit() or byte is '!' | '?' | '(')
}

fn check_voice(text: Str) {
  check_words(text)
  expect text[0] is 'A'..='Z' and text.ends_with(".") and not text.contains("  ")
}

fn check_beats(passages: [annals.Passage], decade: bathroom.Decade) {
  home = decade.home
  beats: List<(entries.Subject, Int)> = [
    (:guest(home.person(:partner).look), home.partner_weekends.start),
    (:bag, home.injury.span.start),
  ]
  for (subject, day) in beats {
    expect passages.filter(passage => passage.subject == subject).map(passage => passage.day)
      == [day]
  }

  once: List<entries.Subject> = [
    :remedy(:bottle),
    :remedy(:magnets),
    :remedy(:clothespin),
    :bag_removed,
    :moved_in,
    :grab,
  ]
  for subject in once {
    expect passages.count(passage => passage.subject == subject) == 1
  }
}

// Whatever the curtain calls an embrace was one, and most are put down to the window, rightly.
fn check_embraces(passages: [annals.Passage], decade: bathroom.Decade) {
  var great = 0, windows = 0
  for passage in passages {
    some(:embrace(place)) = passage.subject else continue
    taken = decade.days[passage.day].bathings[place].shower
    expect taken.has_contact()
    great += 1
    var editor = Editor.new(decade)
    is_blamed = editor.note(passage.day, :embrace(place)).contains("in a wind of")
    expect is_blamed == not window_shut(taken).has_contact()
    if is_blamed { windows += 1 }
  }

  expect windows * 2 > great
}

test "any bathroom's annals are solemn, innocent, in order and complete" (seed: u64) {
  set_time_limit(120s)
  decade = bathroom.simulate_decade(seed)
  chapters = history(decade, seed)
  passages = chapters.flat_map(chapter => chapter.passages)
  for chapter in chapters { check_words("{chapter.title} {chapter.age else ""}") }
  for passage in passages { check_voice(passage.text) }
  for plate in passages.filter_map(passage => passage.plate) {
    check_voice("{plate.date}. {plate.caption}")
  }

  expect passages.map(passage => passage.day).is_sorted()
  check_beats(passages, decade)
  check_embraces(passages, decade)
}

// The same decade from the knee down, in a house where everything else is different.
fn disguised(take decade: Decade) -> Decade {
  decade.home.diary = Diary.new()
  decade.home.birth = 0
  for edit person in decade.home.people { person.name = "Dr. Other" }
  for edit day in decade.days {
    day.grams_cleaned += 1
    for edit bathing in day.bathings {
      bathing.role = if bathing.role is :tenant { :partner } else { :tenant }
      bathing.shower.seed +%= 1
      bathing.shower.stance.gap += 30
      bathing.shower.defenses.rust = 100 - bathing.shower.defenses.rust
      if bathing.shower.defenses.bottle_grams == 0 { bathing.shampoo = :red }

      edit air = bathing.shower.conditions
      air.window_cm = 30 - air.window_cm
      air.wind_kph = 150 - air.wind_kph
      (air.indoors, air.outdoors) = (air.outdoors, air.indoors)
      air.is_door_ajar = not air.is_door_ajar
      air.door_swings_at = if air.door_swings_at is none { 60 } else { none }
    }
  }

  decade
}

fn without_footnotes(page: Str) -> List<Text> {
  page.split_text("\n\n").filter(block => not block.starts_with("    [")).map(block => copy block)
}

test "what the curtain couldn't have witnessed changes nothing on the page but the footnotes" {
  seed = each(u64(1), 2, 3)
  other = disguised(bathroom.simulate_decade(seed))
  (page, other_page) = (compose(seed), annotated(history(other, seed), other, seed))
  expect without_footnotes(page) == without_footnotes(other_page)
  expect page != other_page
}

test "what the curtain couldn't have witnessed changes no plate" {
  decade = bathroom.simulate_decade(1)
  plates = [decade, disguised(decade)].map(lived => {
    files = edition.illustrated(history(lived, 1), lived, 1)
    files.filter(file => file.name.starts_with("plate-"))
  })

  expect plates[0].size == 8 and plates[0] == plates[1]
}

// The curtain is handed the seed that made the household, so it mustn't learn anything from it.
test "the curtain's seed changes its wording, and not what it tells of" {
  decade = bathroom.simulate_decade(1)
  (one, other) = (history(decade, 1), history(decade, each(u64(2), 3)))
  expect one != other and one.size == other.size
  for at, chapter in one {
    expect (chapter.age, chapter.title) == (other[at].age, other[at].title)
    expect chapter.passages.map(passage => (passage.day, passage.subject))
      == other[at].passages.map(passage => (passage.day, passage.subject))
  }
}

// This pins the wording and the editor's asides, which the audits have no record to check against.
// After a change that's meant to show, save `--seed 3` over it, and read the difference.
const bathroom_3: [u8] = embed "golden/bathroom-3.txt"

test "a seed gives the book that it always gave" {
  expect compose(3).lines() == bathroom_3.utf8_lossy().lines()
}

test "two years that each lose a magnet don't share a name" {
  expect compose(442).count("called the Year of the Drain") == 1
}
