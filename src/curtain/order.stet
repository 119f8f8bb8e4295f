// The order of a day's paragraphs.
import ./entries { Entry }

// A day is told section by section, in this order. Within a section, its entries stay as their
// chronicle lists them. Only an embrace is moved from there, by `told_once` and `embraces_in_turn`.
pub type Section =
  | robes_end  // The leg was already out of the robe when it came in.
  | gifts
  | peoples
  | fortunes
  | alliance
  | realm
  | embassies  // These begin and end the Long Silence.

// Puts every section's entries in the order in which the book tells them.
pub fn arranged(written: Map<Section, List<Entry>>) -> List<Entry> {
  claim every day: Int, place: Int {
    result.count(event => event.day == day and event.subject == :embrace(place)) <= 1
  }

  listed =
    Section.all.flat_map(section => { written.get(section) else panic("every section is written") })

  embraces_in_turn(told_once(listed)).sorted_by(event => event.day)
}

fn is_same_embrace(one: Entry, other: Entry) -> Bool {
  one.subject is some(:embrace(_)) and one.day == other.day and one.subject == other.subject
}

// An embrace that's memorable for several reasons gets one entry, which gives them all. That goes
// where the last of them would have, since a leg has to arrive before it can submit.
fn told_once(events: [Entry]) -> List<Entry> {
  claim every day: Int, place: Int {
    result.count(event => event.day == day and event.subject == :embrace(place)) <= 1
  }

  var told = List<Entry>()
  for event in events {
    var entry = copy event
    if told.find_where(each => is_same_embrace(each, event)) is some(at) {
      reason = event.further_reason else panic("other embraces are only told on days that are free")
      entry.text = "{told.remove(at).text} {reason}"
    }

    told.push(entry)
  }

  told
}

// Whether both are embraces of one day, and `one` was in a later Rain.
fn is_later_embrace(one: Entry, other: Entry) -> Bool {
  (some(:embrace(place)), some(:embrace(other_place))) =
    (one.subject, other.subject) else return false
  one.day == other.day and place > other_place
}

// Moves each embrace ahead of any that followed it on the same day, so that none is told before the
// one that ends the Silence.
fn embraces_in_turn(take events: List<Entry>) -> List<Entry> {
  var told = List<Entry>()
  for event in take events {
    at = told.find_where(each => is_later_embrace(each, event)) else told.size
    told.insert(at, event)
  }

  told
}
