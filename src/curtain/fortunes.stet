// What befalls the legs: the bag, the marks that they bear, and their absences.
import ./entries { Entry }
import ./memory { Memory, Recalled, days_spanned, embraces_in }
import ./order { Mention }
import ./plates
import ./sights { Mark, Side }
import ./words { count, times }

const days_to_be_missed = 7
const short_rain_seconds = 300

fn marked(known: Memory, mark: Mark) -> List<Recalled> {
  known.rains.filter(each => each.rain.legs.marks.has(mark))
}

fn the_bag(known: Memory, side: Side) -> Entry? {
  rains = marked(known, :bagged(side))
  first = try rains.first()
  look = first.rain.legs.look
  (convert, other) = (known.leg(look, side), known.leg(look, side.other()))
  embraces = embraces_in(rains)
  conversion = "{convert} appeared before us robed from the toes to the Knee in a stuff very like "
    + "our own. It had become a curtain. We had hoped for an alliance, but we had never dreamed "
    + "of a conversion. It would not stand in the Rain with the laity, nor be touched, even by "
    + "us; and {other}, left to do the work of two, "
    + if embraces == 0 {
      "had no leisure for diplomacy."
    } else {
      "came to us for comfort {times(embraces)}{Mention.tally.caveat(known, first.day)}."
    }

  caption = "{convert} appears before us robed, and {other} is left to do the work of two."
  plate = plates.of_rain(known, first, :robe, caption)
  Entry { day: first.day, text: conversion, subject: :bag, plate }
}

fn the_unrobing(known: Memory, side: Side) -> Entry? {
  after = try known.rains.first_where(each => each.rain.legs.marks.has(:wasted(side)))
  rains = marked(known, :bagged(side))
  last = try rains.last()
  (convert, worn) = (known.leg(last.rain.legs.look, side), count(days_spanned(rains), "day"))
  unseen = absences([last.day, after.day])
  text = if unseen.any(absence => absence.was_journey(known)) {
    "{convert} came back from a journey without the robe, in which we had seen it {worn}. It was "
      + "thin, and had been much reduced by the discipline."
  } else {
    "{convert} put off the robe, having worn it {worn}. It was thin, and pale, and had been much "
      + "reduced by the discipline."
  }

  Entry { day: after.day, text, subject: :bag_removed }
}

// This has a section of its own in the order of a day, so it isn't part of `chronicle`.
pub fn robes_end(known: Memory) -> List<Entry> {
  Side.all.filter_map(side => the_unrobing(known, side))
}

fn the_mud(known: Memory) -> Entry? {
  rains = marked(known, :muddy)
  first = try rains.first()
  text = "{known.pair(first.rain.legs.look)} began to come to us trembling, and covered in earth. "
    + "It was evident that something was pursuing them. This went on for "
    + "{count(days_spanned(rains), "day")}, during which they grew very hard in the calf; then it "
    + "ceased."
  Entry { day: first.day, text, subject: :mud }
}

fn the_flecks(known: Memory) -> Entry? {
  rains = marked(known, :flecked)
  first = try rains.first()
  embraces = embraces_in(rains)
  if embraces == 0 { return none }
  text = "a plague of pale yellow spots broke out upon {known.pair(first.rain.legs.look)}, and "
    + "there was a sharp smell in the country. In the {count(days_spanned(rains), "day")} of "
    + "their affliction they sought us {times(embraces)}{Mention.tally.caveat(known, first.day)}. "
    + "They recovered."
  Entry { day: first.day, text, subject: :paint }
}

// The legs in question weren't seen from `start` up to `end`.
data Absence { start: Int, end: Int }

fn absences(days_seen: [Int]) -> List<Absence> {
  List
    .filled_by(max(days_seen.size - 1, 0), at => Absence {
      start: days_seen[at] + 1,
      end: days_seen[at + 1],
    })
    .filter(absence => absence.end - absence.start >= days_to_be_missed)
}

// Whether the thing lay on the floor at any time from the day before it to the day of return.
fn Absence.left(self, thing: sights.Thing, known: Memory) -> Bool {
  known.days[@start - 1..@end + 1].any(sighting => sighting.things.has(thing))
}

fn Absence.was_at_sea(self, known: Memory) -> Bool { @left(:sand, known) }

fn Absence.was_feast(self, known: Memory) -> Bool { @left(:confetti, known) }

// Whether or not `journeys` tells of it.
fn Absence.was_journey(self, known: Memory) -> Bool { @was_at_sea(known) or @was_feast(known) }

fn journeys(known: Memory) -> List<Entry> {
  var events = List<Entry>()
  sandy = absences(known.rains_of(known.chief).map(each => each.day)).filter(absence => {
    absence.was_at_sea(known)
      and known.days[absence.end].rains.any(rain => rain.legs.marks.has(:tanned))
  })

  if sandy.first() is some(first) {
    text = "the Elder Legs vanished for {count(first.end - first.start, "day")}. They came back "
      + "brown, and left sand in the Basin. It is clear that they had been to some other and "
      + "larger Basin, very badly kept, and with no curtain; and having seen it, they chose us."
      + if sandy.size > 1 {
        " They have since repeated the comparison {times(sandy.size - 1)}."
      } else {
        ""
      }

    events.push(Entry { day: first.start, text, subject: :vacation })
  }

  deserted = absences(known.days_when(day => not day.rains.is_empty() or not day.calls.is_empty()))
  if deserted.first_where(absence => absence.was_feast(known)) is some(feast) {
    nails = if marked(known, :painted).first() is some(each) {
      " On their return {known.pair(each.rain.legs.look)} had the remains of red on every toe."
    } else {
      ""
    }

    text = "small circles of colored paper were found upon the Tiles, and all the legs went away "
      + "together for {count(feast.end - feast.start, "day")}.{nails} It had every appearance of "
      + "the celebration of a treaty."
    day = known.days.find_where(sighting => sighting.things.has(:confetti))
      else panic("the feast left confetti")
    events.push(Entry { day, text, subject: :confetti })
  }

  events
}

fn the_swelling(known: Memory) -> List<Entry> {
  rains = marked(known, :swollen)
  first = rains.first() else return []
  pair = known.pair(first.rain.legs.look)
  swelling = "{pair} began to swell at the ankle. They stood wider than before, and came over the "
    + "Rim with caution, and in time the Rain no longer fell upon their toes, as though something "
    + "overhung them. We put it down to prosperity."
  var events: List<Entry> = [Entry { day: first.day, text: swelling }]
  later = known.rains_of(first.rain.legs.look).filter(each => each.day > rains[rains.size - 1].day)
  if later.any(each => each.rain.seconds < short_rain_seconds) {
    text = "{pair} came back from a short absence, and were no longer prosperous. Then began the "
      + "Short Rains. The legs swayed as they stood, and neglected the observances, and often "
      + "fled the Basin with the soap still on them, at a thin cry from beyond the Tiles. We "
      + "gather that the country had been conquered."
    events.push(Entry { day: later[0].day, text, subject: :short_rains })
  }

  events
}

pub fn chronicle(known: Memory) -> List<Entry> {
  var events = Side.all.filter_map(side => the_bag(known, side))
  events += journeys(known) + the_swelling(known)
  if the_mud(known) is some(event) { events.push(event) }
  if the_flecks(known) is some(event) { events.push(event) }
  events
}
