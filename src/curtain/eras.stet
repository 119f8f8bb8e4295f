// The curtain names each year for its chief event, and gathers the years into ages.
import ./calendar
import ./entries { Entry, Subject }

// The most memorable come first.
const year_names: List<(Subject, Text)> = [
  (:grab, "the Taking Hold"),
  (:bag, "the Conversion"),
  (:short_rains, "the Short Rains"),
  (:long_rains, "the Long Rains"),
  (:moved_in, "the Settlement"),
  (:hiding, "the Asylum"),
  (:packet, "the Pretender"),
  (:confetti, "the Other Treaty"),
  (:remedy(:clothespin), "the Fortress"),
  (:remedy(:magnets), "the Three Jewels"),
  (:remedy(:bottle), "the First Tower"),
  (:cold_water, "the Cold Rain"),
  (:torn_ring, "the Twelfth Ring"),
  (:first_bath, "the Descent"),
  (:cleansing(:laundered), "the Round Cell"),
  (:remedy(:wet_seal), "the Anointing"),
  (:paint, "the Spotted Plague"),
  (:mud, "the Pursuit"),
  (:pin_broken, "the Fall of the Fortress"),
  (:showerhead, "the Great Rain"),
  (:magnet_lost, "the Drain"),
  (:remedy(:standing_back), "the Reverent Distance"),
]

const age_names: List<(Subject, Text)> = [
  (:grab, "The Alliance"),
  (:short_rains, "The Time of Troubles"),
  (:moved_in, "The Age of the Two Kingdoms"),
  (:remedy(:clothespin), "The Age of Timber"),
  (:remedy(:magnets), "The Age of Jewels"),
  (:remedy(:bottle), "The Age of Tribute"),
]

const shortest_age = 2

// A thing that happens twice only names the year in which it first did.
fn chief_event(names: [(Subject, Text)], events: [Entry], year: Int) -> Text? {
  for (subject, name) in names {
    first = events.filter(event => event.subject == subject).min_by(event => event.day)?.day
    if first is some(day) and calendar.year(day) == year { return name }
  }

  none
}

pub fn year_name(events: [Entry], year: Int) -> Text? { chief_event(year_names, events, year) }

// Returns, for each year, the name of the age that it opens. An age is given time to be one before
// the next displaces it, but the Alliance waits for nothing.
pub fn ages(events: [Entry]) -> List<Text?> {
  var openings: List<Text?> = ["The Age of Innocence"], opened = 1
  for year in 2..=calendar.years {
    name = chief_event(age_names, events, year)
    is_opening = name is not none and (year - opened >= shortest_age or name == age_names[0].1)
    if is_opening { opened = year }
    openings.push(if is_opening { name } else { none })
  }

  openings
}
