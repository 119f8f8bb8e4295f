// The household's diary of upheavals. Only one happens at a time, so nobody is on a beach with a
// leg in plaster.
import random
import /src/curtain/calendar

// The days from `start` up to, and not including, `end`.
pub data Span { start: Int, end: Int }

pub fn Span.has(self, day: Int) -> Bool { @start <= day < @end }
fn Span.overlaps(self, other: Span) -> Bool { @start < other.end and other.start < @end }

pub type Upheaval =
  | courtship  // Somebody's first weekends here.
  | grief
  | plaster
  | honeymoon
  | vacation
  | training
  | broken_boiler
  | painting
  | pregnancy
  | hospital
  | grandparent_visit

pub fn Upheaval.is_journey(self) -> Bool { self is :vacation | :honeymoon | :hospital }

// Somebody has to come home between two journeys, to leave the sand or the confetti.
const days_between_journeys = 7

pub data Episode { upheaval: Upheaval, span: Span }

pub type Diary { pub readonly episodes: List<Episode> = [] }
  claim every day: Int { @episodes.count(episode => episode.span.has(day)) <= 1 }

pub fn Diary.new() -> Diary { Diary {} }

fn Diary.has_room(self, upheaval: Upheaval, span: Span) -> Bool {
  not @episodes.any(episode => {
    are_journeys = upheaval.is_journey() and episode.upheaval.is_journey()
    margin = if are_journeys { days_between_journeys } else { 0 }
    episode.span.overlaps(Span { start: span.start - margin, end: span.end + margin })
  })
}

// Books the upheaval to start on a free day in `starts`, with none of its days in `clear_of`.
// Returns none if there's no room for it.
pub fn Diary.book(
  edit self,
  upheaval: Upheaval,
  starts: Span,
  days: Int,
  edit rng: random.Rng,
  clear_of: Span? = none,
) -> Span? {
  claim @episodes
    == if result is some(span) {
      old @episodes + [Episode { upheaval, span }]
    } else {
      old @episodes
    }

  claim if result is some(span) and clear_of is some(barred) { not span.overlaps(barred) }

  var choices = List<Span>()
  for start in starts.start..starts.end { choices.push(Span { start, end: start + days }) }
  rng.shuffle(edit choices)
  for span in choices {
    if clear_of is some(barred) and span.overlaps(barred) { continue }
    if span.end <= calendar.days and @has_room(upheaval, span) {
      @episodes.push(Episode { upheaval, span })
      return span
    }
  }

  none
}

pub fn Diary.on(self, day: Int) -> Upheaval? {
  @episodes.first_where(episode => episode.span.has(day))?.upheaval
}

// Whether such an upheaval ended within the last `days` days.
pub fn Diary.is_just_after(self, upheaval: Upheaval, day: Int, days: Int) -> Bool {
  @episodes.any(episode => episode.upheaval == upheaval and 0 <= day - episode.span.end < days)
}

test "an upheaval goes in the only gap that fits it, or nowhere" {
  var diary = Diary.new(), rng = random.new(1)
  _ = diary.book(:plaster, Span { start: 0, end: 1 }, 42, edit rng)
  _ = diary.book(:grief, Span { start: 49, end: 50 }, 21, edit rng)
  early = Span { start: 0, end: 60 }
  expect diary.book(:vacation, early, 8, edit rng) is none
  expect diary.book(:vacation, early, 7, edit rng) == Span { start: 42, end: 49 }
  expect [41, 42, 49, 70].map(day => diary.on(day)) == [:plaster, :vacation, :grief, none]
  expect diary.is_just_after(:plaster, 42, 1) and not diary.is_just_after(:plaster, 43, 1)
}

test "there's a week at home between two journeys" {
  var diary = Diary.new(), rng = random.new(1)
  _ = diary.book(:honeymoon, Span { start: 20, end: 21 }, 16, edit rng)
  expect diary.book(:vacation, Span { start: 7, end: 43 }, 7, edit rng) is none
  expect diary.book(:vacation, Span { start: 6, end: 43 }, 7, edit rng)
    == Span { start: 6, end: 13 }
  expect diary.book(:vacation, Span { start: 7, end: 44 }, 7, edit rng)
    == Span { start: 43, end: 50 }
}
