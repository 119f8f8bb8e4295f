// Lays a printed book beside the true record of its decade. The audits take their facts from that
// record, and never from what the curtain or the editor made of it.
import time
import /src/book
import /src/curtain/annals { Chapter, Passage }
import /src/curtain/entries { Subject }
import /src/curtain/sights { Deed, Look, Side, Sighting }
import /src/world/bathroom { Bathing, Decade }
import /src/world/diary { Span, Upheaval }
import /src/world/household { Role }
import /src/world/shower { Shower }

// A paragraph and its footnote as they were printed, and the day and subject that it's filed under.
pub data Printed { day: Int, subject: Subject?, text: Text, note: Text? }

pub data Dated { day: Int, bathing: Bathing }

pub data Audit {
  decade: Decade,
  showers: List<Dated>,
  chapters: List<Chapter>,
  printed: List<Printed>,
  page: Text,
}

pub fn date_of(day: Int) -> time.Date {
  time.Date { year: 2014, month: 3, day: 1 }.plus_days(day) else panic("it's near the decade")
}

// A year runs from March to February.
pub fn year_of(day: Int) -> Int {
  date = date_of(day)
  date.year - if date.month >= 3 { 2013 } else { 2014 }
}

// A page's headings, paragraphs and footnotes, each on one line.
pub fn blocks_of(page: Str) -> List<Text> {
  page.split_text("\n\n").map(block => block.words().list().join(" "))
}

// Also checks that the page has the curtain's words and no others, with each note under its mark.
fn read_back(page: Str, chapters: [Chapter]) -> List<Printed> {
  blocks = blocks_of(page)
  var printed = List<Printed>(), at = 2, notes = 0
  for chapter in chapters {
    if chapter.age is some(age) {
      expect blocks[at..at + 2] == ["* * *", age.upper_ascii()]
      at += 2
    }

    expect blocks[at].trim_chars(ascii_set("- ")) == chapter.title
    at += 1
    for passage in chapter.passages {
      var note: Text? = none
      if passage.subject is none {
        expect blocks[at] == passage.text
      } else {
        notes += 1
        expect blocks[at] == "{passage.text}[{notes}]"
        at += 1
        note = blocks[at].strip_prefix("[{notes}] ")
        expect note is not none
      }

      printed.push(Printed { day: passage.day, subject: passage.subject, text: passage.text, note })
      at += 1
    }
  }

  expect at == blocks.size
  printed
}

pub fn Audit.new(seed: u64) -> Audit { Audit.worded(bathroom.simulate_decade(seed), seed) }

// This seed only chooses the wordings.
pub fn Audit.worded(take decade: Decade, seed: u64) -> Audit {
  chapters = book.history(decade, seed)
  page = book.annotated(chapters, decade, seed)
  printed = read_back(page, chapters)
  var showers = List<Dated>()
  for day, record in decade.days {
    for bathing in record.bathings { showers.push(Dated { day, bathing }) }
  }

  Audit { decade, showers, chapters, printed, page }
}

pub fn Audit.passages(self) -> List<Passage> { @chapters.flat_map(chapter => chapter.passages) }

// Some mistakes are too rare in real decades for the audit's seeds to be sure of meeting them, so
// the curtain also writes about days that are made up. Such a book has no record and no footnotes.
pub fn book_of(take days: List<Sighting>, wording: Int = 0) -> List<Passage> {
  annals.write(days, u64(wording)).flat_map(chapter => chapter.passages)
}

pub fn position(passages: [Passage], phrase: Str) -> Int {
  passages.find_where(each => each.text.contains(phrase)) else panic("the book doesn't say so")
}

pub fn Audit.saying(self, phrase: Str) -> List<Printed> {
  @printed.filter(each => each.text.contains(phrase))
}

pub fn Audit.only_one_saying(self, phrase: Str) -> Printed {
  found = @saying(phrase)
  expect found.size == 1
  found[0]
}

pub fn Audit.about(self, subject: Subject) -> List<Printed> {
  @printed.filter(each => each.subject == subject)
}

// Returns the entry on a subject, which has to be there just if it happened, and on that day.
pub fn Audit.told_on(self, subject: Subject, day: Int?) -> Text? {
  found = @about(subject)
  expect found.size <= 1 and found.first()?.day == day
  found.first()?.text
}

pub fn Audit.showers_of(self, role: Role) -> List<Dated> {
  @showers.filter(each => each.bathing.role == role)
}

pub fn Audit.showers_in_year(self, year: Int) -> [Dated] {
  start = @showers.partition_point(each => year_of(each.day) < year)
  @showers[start..@showers.partition_point(each => year_of(each.day) <= year)]
}

// From `start` up to, and not including, `end`.
pub fn Audit.showers_between(self, start: Int, end: Int) -> [Dated] {
  first = @showers.partition_point(each => each.day < start)
  @showers[first..@showers.partition_point(each => each.day < end)]
}

pub fn Audit.spans(self, upheaval: Upheaval) -> List<Span> {
  episodes = @decade.home.diary.episodes.filter(episode => episode.upheaval == upheaval)
  episodes.map(episode => episode.span).sorted_by(span => span.start)
}

pub fn Audit.showers_during(self, upheaval: Upheaval) -> List<Dated> {
  @spans(upheaval).flat_map(span => copy @showers_between(span.start, span.end))
}

pub fn days_spanned(showers: [Dated]) -> Int { showers[showers.size - 1].day - showers[0].day + 1 }

pub fn embraces_in(showers: [Dated]) -> Int {
  showers.sum(each => each.bathing.outcome.embraces.size)
}

pub fn has_contact(shower: Dated) -> Bool { shower.bathing.outcome.embraces.size > 0 }

pub fn contacts_in(showers: [Dated]) -> Int { showers.count(each => has_contact(each)) }

// The tests' own replay. It mustn't use the editor's `but_for`, which it checks.
pub fn window_shut(take taken: Shower) -> Shower {
  taken.conditions.window_cm = 0
  taken
}

pub fn Audit.days_of_call(self, look: Look, deed: Deed) -> List<Int> {
  List.filled_by(@decade.days.size, day => day).filter(day => {
    @decade.days[day].calls.any(call => call.look == look and call.deed == deed)
  })
}

table epithet(look: Look) -> Text {
  :inked  => "Illustrated"
  :veined => "Marbled"
  else    => look.name[..1].upper_ascii() + look.name[1..]
}

// The curtain names legs by their looks, and the audit by whose they really are.
pub fn Audit.pair(self, role: Role) -> Text {
  if role is :tenant { "Elder Legs" } else { "{epithet(@decade.home.person(role).look)} Legs" }
}

pub fn Audit.leg(self, role: Role, side: Side) -> Text {
  which = if side is :left { "Left" } else { "Right" }
  if role is :tenant { "{which} Leg" } else { "{epithet(@decade.home.person(role).look)} {which}" }
}
