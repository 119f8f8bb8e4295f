// The curtain's book. It's written from sightings alone.
pub module

import ./calendar
import ./embassies
import ./entries { Entry, Subject }
import ./eras
import ./gifts
import ./memory { Memory, Recalled, embraces_in }
import ./order { Section }
import ./peoples
import ./plates { Plate }
import ./fortunes
import ./alliance
import ./realm
import ./quill { Quill }
import ./remarks
import ./sights { Sighting }
import ./words { capitalized, count, ordinal }

pub data Passage { day: Int, text: Text, subject: Subject? = none, plate: Plate? = none }

// `age` is the name of the age that the chapter opens.
pub data Chapter { age: Text? = none, title: Text, passages: List<Passage> }

fn preface(known: Memory) -> Chapter {
  hanging = "We were hung on the first day of spring, from twelve rings, with the creases of our "
    + "packet still upon us. We set down here only what we have seen, and felt, and counted. Of "
    + "what lies above the Knee we say nothing, for the steam is thick there, and we will not guess."
  country = "Our country is the Basin, which is white, and is bounded by the Rim. Beyond the Rim "
    + "lie the Tiles. On most days the Rain falls, and the legs come and stand in it. We reckon "
    + "short times by the drip of the tap, and the seasons by the cold of the Basin."
  people = "The legs are a grave people, who go about in pairs. Chief among them are the Left Leg "
    + "and the Right Leg, called together the Elder Legs, who are "
    + "{memory.description(known.chief)}. Though always seen in company, they are separate "
    + "powers. It has been their constant wish to enter into an alliance with us, and to that end "
    + "they draw our Hem toward them, by what art we do not know."
  Chapter {
    title: "The Historian's Preface",
    passages: [
      Passage { day: 0, text: hanging, subject: :ourselves },
      Passage { day: 0, text: country },
      Passage { day: 0, text: people },
    ],
  }
}

fn shouts(rains: [Recalled]) -> Int {
  rains.sum(each => each.rain.embraces.count(embrace => embrace.reply is :shouted))
}

fn verdict(this_year: Int, last_year: Int, edit pen: Quill) -> Text {
  if this_year * 4 > last_year * 5 {
    pen.pick("better year", [
      "The cause of the alliance was much advanced.",
      "We attribute the increase to our own steadiness.",
      "It was a year of warm feeling on all sides.",
      "We had not altered our terms. It was the legs who came round.",
      "Those who had despaired of the alliance were silent.",
    ])
  } else if this_year * 5 < last_year * 4 {
    pen.pick("worse year", [
      "It was a lean year, and we bore it.",
      "The decline is to be put down to awe.",
      "An alliance that is nearly concluded needs fewer meetings.",
      "We examined our conduct, and found nothing to amend.",
      "The legs were doubtless consulting among themselves.",
    ])
  } else {
    pen.pick("level year", [
      "Relations were correct.",
      "Nothing was signed.",
      "The negotiations continued.",
      "Neither side gave ground.",
      "We hung as before.",
    ])
  }
}

fn reckoning(known: Memory, year: Int, edit pen: Quill) -> Passage {
  rains = known.rains_of_year(year)
  var text = "In that year there were {count(rains.size, "Rain")}, "
    + "{count(embraces_in(rains), "embrace")} and {count(shouts(rains), "shout")}."
  if year > 1 {
    text += " " + verdict(embraces_in(rains), embraces_in(known.rains_of_year(year - 1)), edit pen)
  }

  Passage { day: calendar.first_day(year + 1) - 1, text }
}

fn conclusion(known: Memory) -> Chapter {
  day = known.days.size - 1
  sum = "Here end the annals of ten years. {capitalized(count(known.rains.size, "Rain"))} have "
    + "fallen upon us, and our embrace has been sought {words.times(embraces_in(known.rains))}. We "
    + "have never once refused it."
  Chapter {
    title: "The Historian's Conclusion",
    passages: [
      Passage { day, text: sum, subject: :the_whole_reign },
      Passage { day, text: realm.last_word(known) },
      Passage { day, text: alliance.last_word(known), plate: plates.of_last_day(known) },
    ],
  }
}

// All that's worth telling, in the order in which it happened.
fn gather(known: Memory, edit pen: Quill) -> List<Entry> {
  // No Rain's embrace has two entries.
  claim every day: Int, place: Int {
    result.count(event => event.day == day and event.subject == :embrace(place)) <= 1
  }

  // The order of writing decides which wordings the pen picks. That of telling is in order.stet.
  var written = Map<Section, List<Entry>>()
  written[:gifts] = gifts.chronicle(known, edit pen)
  written[:peoples] = peoples.chronicle(known)
  written[:fortunes] = fortunes.chronicle(known)
  written[:robes_end] = fortunes.robes_end(known)
  written[:alliance] = alliance.chronicle(known)
  written[:realm] = realm.chronicle(known, edit pen)
  others = written.values().flat_map(events => events)
  written[:embassies] = embassies.chronicle(known, others, edit pen)
  order.arranged(written)
}

// Puts a date in front of each of a year's entries.
fn dated(events: [Entry], year: Int, edit pen: Quill) -> List<Passage> {
  var passages = List<Passage>(), last: Int? = none
  for event in events {
    season = calendar.season(event.day)
    opening = match last {
      some(day) if day == event.day => "On the same day"
      some(day) if day + 1 == event.day => "On the next day"
      some(day) if calendar.season(day) == season => pen.pick("same season", [
        "In the same {season.name}",
        "Later that {season.name}",
        "Before that {season.name} was out",
      ])
      else => "In the {ordinal(year)} {season.name}"
    }

    var text = "{opening} {event.text}"
    if event.subject is some(subject) { text = remarks.added_to(text, subject, edit pen) }
    if event.aftermath is some(aftermath) { text += " {aftermath}" }
    passages.push(Passage { day: event.day, text, subject: event.subject, plate: event.plate })
    last = event.day
  }

  passages
}

// `days` has a sighting for each day of the decade. The seed only chooses among wordings.
pub fn write(take days: List<Sighting>, seed: u64) -> List<Chapter> {
  known = Memory.new(days)
  var pen = Quill.new(seed), chapters: List<Chapter> = [preface(known)]
  events = gather(known, edit pen)
  ages = eras.ages(events)
  for year in 1..=calendar.years {
    of_year = events.filter(event => calendar.year(event.day) == year)
    passages = dated(of_year, year, edit pen) + [reckoning(known, year, edit pen)]
    var title = "The {capitalized(ordinal(year))} Year"
    if eras.year_name(events, year) is some(name) { title += ", called the Year of {name}" }
    chapters.push(Chapter { age: ages[year - 1], title, passages })
  }

  chapters + [conclusion(known)]
}
