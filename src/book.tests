import /src/curtain/entries

test "a footnote hangs under its number" {
  expect footnote(12, "word ".repeat(14)) == "    [12] {"word ".repeat(12)}word\n         word\n"
}

test "lines fit the page, and each mark has its note, in order" {
  lines = compose(each(u64(1), 2, 3)).lines().map(line => copy line)
  expect lines.all(line => line.char_count() <= width)
  notes = lines.filter(line => line.starts_with("    ["))
  marks = lines.filter(line => line.ends_with("]"))
  expect notes.size == marks.size and notes.size > 10
  for at, note in notes {
    expect note.starts_with("    [{at + 1}] ") and marks[at].ends_with("[{at + 1}]")
  }
}

// Words for what's above the knee, outside the room, or only known to people.
const unwitnessed = [
  "window", "wind", "draft", "air", "door", "hand", "hands", "arm", "arms", "face", "eye", "eyes",
  "hair", "body", "person", "man", "woman", "baby", "child", "she", "her", "mr", "ms",
  "cat", "dog", "shower", "shampoo", "bottle", "magnet", "magnets", "clothespin", "cast", "broken",
  "weekend", "saturday", "sunday", "wedding", "pregnant", "plumber", "mildew", "bleach",
]

const laughing = ["joke", "funny", "ha", "laugh", "laughed", "amusing", "silly", "absurd"]

fn check_voice(text: Str) {
  for word in text.lower_ascii().split_in(ascii_set(" ,.;:-")) {
    expect not unwitnessed.has(word) and not laughing.has(word)
  }

  expect not text.bytes.any(byte => byte.is_digit() or byte is '!' | '?' | '(')
  expect text[0] is 'A'..='Z' and text.ends_with(".") and not text.contains("  ")
}

fn check_beats(passages: [annals.Passage], decade: bathroom.Decade) {
  home = decade.home
  beats: List<(entries.Subject, Int)> = [
    (:guest(home.person(:partner).look), home.partner_weekends.start),
    (:bag, home.injury.span.start),
  ]
  for (subject, day) in beats {
    expect passages.filter(passage => passage.subject == subject).map(passage => passage.day)
      == [day]
  }

  once: List<entries.Subject> = [
    :remedy(:bottle),
    :remedy(:magnets),
    :remedy(:clothespin),
    :bag_removed,
    :moved_in,
    :grab,
  ]
  for subject in once {
    expect passages.count(passage => passage.subject == subject) == 1
  }
}

// Whatever the curtain calls an embrace was one, and most are put down to the window, rightly.
fn check_embraces(passages: [annals.Passage], decade: bathroom.Decade) {
  var great = 0, windows = 0
  for passage in passages {
    some(:embrace(place)) = passage.subject else continue
    taken = decade.days[passage.day].bathings[place].shower
    expect taken.has_contact()
    great += 1
    var editor = Editor.new(decade), shut = copy taken
    shut.conditions.window_cm = 0
    is_blamed = editor.note(1, passage.day, :embrace(place)).contains("in a wind of")
    expect is_blamed == not shut.has_contact()
    if is_blamed { windows += 1 }
  }

  expect windows * 2 > great
}

test "any bathroom's annals are solemn, innocent, in order and complete" (seed: u64) {
  set_time_limit(120s)
  decade = bathroom.simulate_decade(seed)
  chapters = history(decade, seed)
  passages = chapters.flat_map(chapter => chapter.passages)
  for passage in passages { check_voice(passage.text) }
  expect passages.map(passage => passage.day).is_sorted()
  check_beats(passages, decade)
  check_embraces(passages, decade)
}
