// The order of a day's paragraphs, and what it lets them say at the edges of the Long Silence.
import ./entries { Entry }
import ./memory { Memory }

// A day is told section by section, in this order. Within a section, its entries stay as their
// chronicle lists them. Only an embrace is moved from there, by `told_once` and `embraces_in_turn`.
pub type Section =
  | robes_end  // The leg was already out of the robe when it came in.
  | gifts
  | peoples
  | fortunes
  | alliance
  | realm
  | embassies  // These begin and end the Long Silence.

// Puts every section's entries in the order in which the book tells them.
pub fn arranged(written: Map<Section, List<Entry>>) -> List<Entry> {
  claim every day: Int, place: Int {
    result.count(event => event.day == day and event.subject == :embrace(place)) <= 1
  }

  listed = Section.all.flat_map(section => written.get(section) else panic("each is written"))
  embraces_in_turn(told_once(listed)).sorted_by(event => event.day)
}

fn is_same_embrace(one: Entry, other: Entry) -> Bool {
  one.subject is some(:embrace(_)) and one.day == other.day and one.subject == other.subject
}

// An embrace that's memorable for several reasons gets one entry, which gives them all. That goes
// where the last of them would have, since a leg has to arrive before it can submit.
fn told_once(events: [Entry]) -> List<Entry> {
  claim every day: Int, place: Int {
    result.count(event => event.day == day and event.subject == :embrace(place)) <= 1
  }

  var told = List<Entry>()
  for event in events {
    var entry = copy event
    if told.find_where(each => is_same_embrace(each, event)) is some(at) {
      reason = event.further_reason else panic("other embraces are only told on days that are free")
      entry.text = "{told.remove(at).text} {reason}"
    }

    told.push(entry)
  }

  told
}

// Whether both are embraces of one day, and `one` was in a later Rain.
fn is_later_embrace(one: Entry, other: Entry) -> Bool {
  (some(:embrace(place)), some(:embrace(other_place))) =
    (one.subject, other.subject) else return false
  one.day == other.day and place > other_place
}

// Moves each embrace ahead of any that followed it on the same day, so that none is told before the
// one that ends the Silence.
fn embraces_in_turn(events: [Entry]) -> List<Entry> {
  // No embrace gains or loses an entry.
  claim every day: Int, place: Int {
    result.count(event => event.day == day and event.subject == :embrace(place))
      == events.count(event => event.day == day and event.subject == :embrace(place))
  }

  var told = List<Entry>()
  for event in events {
    at = told.find_where(each => is_later_embrace(each, event)) else told.size
    told.insert(at, event)
  }

  told
}

// The ways of saying that the legs sought the curtain. Each would seem to speak of the Long Silence
// from a different day, which is counted here from the Silence's first.
pub table Mention | silent_from: Int {
  constancy       | -1  // It has no figures, so a Silence that began the next day would deny it.
  tally           | 0   // It counts the embraces from its own day on.
  comparison      | 1   // It's a gift's, and the first day's gifts come before the embassies.
}

// The day that ends the Silence counts too, since the embassies are the last section to be told.
pub fn Mention.is_in_silence(self, known: Memory, day: Int) -> Bool {
  known.silence is some(silence) and silence.start + @silent_from <= day <= silence.ended_by.day
}

// The words that follow a number of embraces, so that none seems to have fallen in the Silence.
pub fn Mention.caveat(self, known: Memory, day: Int) -> Text {
  if @is_in_silence(known, day) { ", but only after the Long Silence had ended" } else { "" }
}
