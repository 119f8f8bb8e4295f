// The editor's notes. The editor has the true record, and confines the notes to the facts.
import time
import /src/curtain/calendar
import /src/curtain/entries { Subject }
import /src/curtain/sights { Hue, Look, Remedy }
import /src/world/bathroom { Bathing, Decade }
import /src/world/shower { Shower }
import ./causes

// What the reader has in hand. A note's position is its place among all of the book's, from 0.
type Reader = whole_book | one_year(first_position: Int)

// The position of the reader's note 1.
fn Reader.first(self) -> Int {
  if self is :one_year(position) { position } else { 0 }
}

// The number that a note is printed with, or none if the reader doesn't have it.
fn Reader.number(self, position: Int) -> Int? {
  if position < @first() { none } else { position - @first() + 1 }
}

pub type Editor {
  decade: read Decade,
  reader: Reader = :whole_book,
  written: List<Text> = [],  // What each note so far had to say, whether or not the reader has it.
  window_notes: List<Int> = [],  // The positions of those that blame the window.
}

pub fn Editor.new(decade: Decade) -> Editor { Editor { decade } }

// The notes that follow are printed without those written so far, and are numbered from 1. The
// editor is still as tired of the window.
pub fn Editor.start_excerpt(edit self) { @reader = :one_year(@written.size) }

pub fn date(day: Int) -> Text {
  when = calendar.date(day)
  "{time.month_names[when.month - 1]} {when.day}"
}

fn Editor.name(self, bathing: Bathing) -> Text { @decade.home.person(bathing.role).name }

fn Editor.bathings(self, start: Int, end: Int) -> List<Bathing> {
  @decade.days[start..end].flat_map(day => day.bathings)
}

// The window stands open on these days, whether or not anybody is showering.
fn Editor.is_painting(self, day: Int) -> Bool { @decade.home.diary.on(day) == :painting }

// Says again what an earlier note did, by referring to it if the reader has it.
fn Editor.repeat(self, position: Int) -> Text {
  if @reader.number(position) is some(number) { "As note {number}." } else { @written[position] }
}

// Blames the window by referring to the notes that did. They can't be quoted if the reader has none
// of them, because their dates and figures are those of other showers.
fn Reader.see(self, positions: [Int]) -> Text {
  match positions.filter_map(position => @number(position)).map(number => "{number}") {
    [] => "The window."
    [only] => "See note {only}."
    several => "See notes {several[..several.size - 1].join(", ")} and {several[several.size - 1]}."
  }
}

// Only somebody who has read the whole book can be left to understand what was open.
table was_open(reader: Reader) -> Str {
  :whole_book  => "Open"
  :one_year(_) => "The window was open"
}

// The editor tires of the window as the book goes on.
fn Editor.window(edit self, day: Int, bathing: Bathing) -> Text {
  conditions = bathing.shower.conditions
  (open, wind) = ("{conditions.window_cm} cm", "{conditions.wind_kph} km/h")
  @window_notes.push(@written.size)
  match @window_notes.size {
    1 => "{date(day)}. The window was open {open}, in a wind of {wind}."
    2 => "The window was open {open}. It was {conditions.outdoors} °C outside."
    3 if @is_painting(day) => "The window was open to let the paint dry."
    3 => "{@name(bathing)} had opened the window to let the steam out."
    4 => "The window."
    5 => "Wind of {wind}. The window was open."
    6 => @reader.see(@window_notes[..1])
    7 => "The editor has repeated this shower with the window shut. Nothing happens."
    8 => "The window again ({open})."
    9 => "{date(day)}. {@name(bathing)}, the window, and a wind of {wind}."
    10 => "Window."
    11 => @reader.see(@window_notes[..4])
    12 => "The editor has looked for some other cause. It was the window."
    13 => "The window has a latch, which works."
    14 => @repeat(@window_notes[9])  // The tenth.
    15 => "{was_open(@reader)} {open}."
    else => "The window, {open}."
  }
}

// What's left with the window shut may be far less than the embrace that's told of, and come at
// another moment, so the note says how much.
fn despite_the_window(taken: Shower) -> Text {
  left = causes.but_for(taken, :window).run().embraces
  longest = left.map(embrace => embrace.seconds).max() else panic("the window wasn't blamed")
  how_often = if left.size == 1 { "once, for" } else { "{left.size} times, for at most" }
  "The window was open {taken.conditions.window_cm} cm. With it shut there would still have been "
    + "contact: {how_often} {longest.with_noun("second")}."
}

fn Editor.embrace(edit self, day: Int, place: Int) -> Text {
  bathing = @decade.days[day].bathings[place]
  conditions = bathing.shower.conditions
  cause = causes.blame(bathing.shower) else {
    if conditions.window_cm == 0 {
      return "Several causes at once. The window was not among them."
    }

    return despite_the_window(bathing.shower)
  }

  aside = if conditions.window_cm == 0 {
    " The window was shut."
  } else {
    " The window did not help."
  }

  match cause {
    :window => @window(day, bathing)
    :door => "Someone opened the door to ask {@name(bathing)} a question."
    :one_leg => "{@name(bathing)} was standing on one foot."
    :showerhead => "The new showerhead. The old one would not have done it."
    :hot_water =>
      "The water was at {conditions.water} °C. At {causes.moderate_water} °C there would "
        + "have been no contact.{aside}"
    :warm_air => "Warm air rises, and the air that replaces it comes in at the bottom.{aside}"
  }
}

// There may have been a gale outside, on a day when the window was shut.
fn calm(showers: [Bathing]) -> Text {
  aired = showers.map(bathing => bathing.shower.conditions).filter(air => air.window_cm > 0)
  wind = aired.map(air => air.wind_kph).max() else return "The window stayed shut."
  "The window was never open in a wind of more than {wind} km/h."
}

fn Editor.silence(self, day: Int, days: Int) -> Text {
  showers = @bathings(day, day + days)
  undefended = showers.count(bathing => bathing.shower.undefended().has_contact())
  if undefended == 0 { return calm(showers) }
  "The precautions were working. Without them there would have been contact in {undefended} of "
    + "these {showers.size} showers."
}

table item(remedy: Remedy) -> Str {
  :standing_back => "A step of 4.5 cm, which is all that the tub allows."
  :wet_seal      => "Wet plastic also sticks to enamel."
  :bottle        => "Shampoo, 400 ml, used as a weight."
  :magnets       => "A packet of magnets, $3.49. The tub is enameled steel."
  :clothespin    => "A clothespin."
}

const trial_showers = 300

// Replays the first showers in which a countermeasure was used, without it.
fn Editor.trial(self, day: Int, remedy: Remedy) -> Text {
  using = @bathings(day, calendar.days).filter(bathing => bathing.shower.defenses.uses(remedy))
  showers = using.first_items(trial_showers)
  with_it = showers.count(bathing => not bathing.outcome.embraces.is_empty())
  without = showers.count(bathing => bathing.shower.without(remedy).has_contact())
  "{item(remedy)} In its first {showers.size} showers there was contact in {with_it}. Without it, "
    + "there would have been in {without}."
}

table brand_change(earlier_changes: Int) -> Str {
  0    => "The other kind was on sale."
  1    => "The store was out of the usual."
  else => "Dandruff."
}

fn Editor.guest(self, day: Int, look: Look) -> Text {
  home = @decade.home
  if look == home.person(:suitor).look {
    "{home.person(:suitor).name}. Saturdays and Sundays."
  } else if look == home.person(:partner).look {
    "{home.person(:partner).name}. A second toothbrush is recorded from {date(day + 28)}."
  } else {
    "{home.person(:grandparent).name} slept on the sofa, and had views."
  }
}

table mishap(season: calendar.Season) -> Str {
  :spring => "The stepladder has since been replaced."
  :summer => "The bicycle was undamaged."
  :autumn => "There had been wet leaves on the steps."
  :winter => "The front path is now salted."
}

fn Editor.short_rains(self, day: Int) -> Text {
  showers = @bathings(day, day + 90)
  seconds = showers.sum(bathing => bathing.shower.conditions.seconds) / showers.size
  "The mean shower in this quarter lasted {seconds / 60} min {seconds % 60} s. The conqueror "
    + "weighed 3.4 kg."
}

fn Editor.grab(self, day: Int) -> Text {
  window = if @is_painting(day) { "open, but the plastic was dry" } else { "shut" }
  "{date(day)}. The window was {window} and the water was off. The editor can find no cause. It "
    + "appears to have been on purpose."
}

table species(hue: Hue) -> Str {
  :pink   => "Serratia marcescens."
  :black  => "Cladosporium."
  :gray   => "Aspergillus."
  :orange => "Rhodotorula."
}

fn Editor.summary(self) -> Text {
  showers = @bathings(0, calendar.days)
  causes.Contacts { touched, if_shut } = causes.contacts(showers)
  "There was contact in {touched.with_commas()} of {showers.size.with_commas()} showers. With the "
    + "window shut, the figure would have been {if_shut.with_commas()}. This was not tried."
}

fn Editor.facts(edit self, day: Int, subject: Subject) -> Text {
  match subject {
    :ourselves => "Clear vinyl, 180 by 180 cm, $6.99. The tap drips once a second."
    :the_whole_reign => @summary()
    :embrace(place) => @embrace(day, place)
    :silence(days) => @silence(day, days)
    :remedy(remedy) => @trial(day, remedy)
    :new_brand(earlier_changes) => brand_change(earlier_changes)
    :magnet_lost => if @decade.days[day].magnets?.count == 2 {
      "Rust."
    } else {
      "The drain was slow after this."
    }
    :magnets_removed => "The packet had carried a warning about small parts."
    :pin_borrowed => "A bag of frozen french fries."
    :pin_broken => "It was not meant for use in a shower."
    :lease_ended => "{@decade.home.person(:roommate).name} had found somewhere nearer to work."
    :guest(look) => @guest(day, look)
    :moved_in => "The rent was thereafter divided by two."
    :long_rains => "The gas bill for this quarter survives."
    :pet => if @decade.home.pet?.look == :four_soft {
      "There was a moth."
    } else {
      "It had rolled in something."
    }
    :bag => "A kitchen trash bag and two rubber bands. {mishap(calendar.season(day))}"
    :bag_removed => "Six weeks is usual."
    :mud => "{@decade.home.person(:tenant).name} finished in four hours and fifty-one minutes."
    :paint => "The shade was called Buttermilk. The can said to ventilate, so the window stood open throughout."
    :vacation => "The sea."
    :confetti => "The household acquired a second toaster at about this time."
    :short_rains => @short_rains(day)
    :first_bath => "Eight centimeters of water, tested with an elbow."
    :grab => @grab(day)
    :torn_ring => "The rings are not rated for eleven kilograms."
    :hiding => "The curtain is transparent."
    :mildew(hue) => species(hue)
    :cleansing(:laundered) => "Warm cycle. It came out {@decade.days[day].grams_cleaned} g lighter."
    :cleansing(:scrubbed) =>
      "Bleach, one part in ten. It removed {@decade.days[day].grams_cleaned} g."
    :cold_water =>
      "The water heater. Cold water warms no air, and so none rises. The call-out fee was $95."
    :showerhead => "A new showerhead, giving {bathroom.new_flow} liters a minute in place of "
      + "{bathroom.old_flow}. The spray drags air down with it."
    :packet => "Polyester, with a pattern of whales, $14.99."
    :packet_returned => "Returned for a refund. The youngest member of the household had objected."
  }
}

// Returns the next footnote. The editor doesn't tell the reader a thing twice.
pub fn Editor.note(edit self, day: Int, subject: Subject) -> Text {
  facts = @facts(day, subject)
  first = @reader.first()
  earlier = @written[first..].find(facts)
  @written.push(facts)
  if earlier is some(at) { @repeat(first + at) } else { facts }
}

test "a note that would repeat another refers to the first that said so" {
  decade = bathroom.simulate_decade(1)
  var editor = Editor.new(decade)
  _ = editor.note(0, :ourselves)
  expect editor.note(0, :vacation) == "The sea."
  _ = editor.note(0, :hiding)
  for _ in 0..2 { expect editor.note(0, :vacation) == "As note 2." }
}

test "an excerpt doesn't refer to a note from before it" {
  decade = bathroom.simulate_decade(1)
  var editor = Editor.new(decade)
  _ = editor.note(0, :vacation)
  editor.start_excerpt()
  expect editor.note(0, :vacation) == "The sea."
  expect editor.note(0, :vacation) == "As note 1."
}

expect Reader.whole_book.see([1, 5, 8, 16]) == "See notes 2, 6, 9 and 17."
expect Reader.one_year(8).see([1, 5, 8, 11]) == "See notes 1 and 4."
expect Reader.one_year(9).see([1, 5, 8, 11]) == "See note 3."
expect Reader.one_year(2).see([1]) == "The window."
