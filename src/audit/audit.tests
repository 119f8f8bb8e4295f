// Checks what a printed book says against what happened.
import /src/edition
import ./embraces
import ./figures
import ./hindsight
import ./houses
import ./notes
import ./pages
import ./people
import ./plates
import ./reckonings
import ./record { Audit }
import ./robe
import ./silence
import ./things
import ./titles

fn check_book(seed: u64) {
  audit = Audit.new(seed)
  reckonings.check_dates(audit)
  reckonings.check_presence(audit)
  reckonings.check_reckonings(audit)
  embraces.check_embraces(audit)
  silence.check_silence(audit)
  people.check_people(audit)
  robe.check_robe(audit)
  things.check_things(audit)
  houses.check_houses(audit)
  titles.check_titles(audit)
  hindsight.check_hindsight(audit)
  notes.check_notes(audit)

  files = edition.illustrated(audit.chapters, audit.decade, seed)
  plates.check_plates(audit, files)
  figures.check_figures(audit, files)
  pages.check_page(audit, files)
}

test "any bathroom's book says what happened" (seed: u64) {
  set_time_limit(300s)
  check_book(seed)
}

test "one who showers on a day that the other skips isn't said to be away" { check_book(272) }

test "the mother comes back on the day that she does, even if that shower isn't short" {
  check_book(309)
}

test "a vacation isn't lost in a honeymoon that once began on the day it ended" {
  check_book(1675037246440)
}

// Only about 1 book in 40 has such a day, so the generated seeds may not.
test "a book with a day that's memorable twice over says what happened" {
  check_book(each(u64(69), 856, 242))
}

// These are the first trip to the sea and the honeymoon.
test "a book whose robe is last seen before a journey says what happened" {
  check_book(each(u64(891), 2371))
}
