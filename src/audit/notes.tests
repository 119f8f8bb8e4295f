// The footnotes. The audit sets up each replay for itself, without the editor's helpers.
import time
import /src/curtain/sights { Remedy }
import /src/editor/causes { Cause }
import /src/editor/footnotes { Editor }
import /src/world/shower { Shower }
import ./record { Audit, Dated, Printed, contacts_in, date_of, window_shut }
import ./things { is_in_use }

fn numerals(note: Str) -> List<Int> {
  note.replace(",", "").split_in(ascii_set(" .(")).filter_map(word => word.to_int())
}

fn month_and_day(day: Int) -> Text {
  "{time.month_names[date_of(day).month - 1]} {date_of(day).day}"
}

fn is_spared(taken: Shower) -> Bool { taken.run().embraces.size == 0 }

// NOTES.md's suspects, in its order.
fn true_cause(taken: Shower) -> Cause? {
  var replays = List.filled(6, taken)
  replays[0] = window_shut(taken)
  replays[1].conditions.door_swings_at = none
  if taken.stance.bagged is not none { replays[2].stance.gap += 40 }
  replays[3].conditions.liters_per_minute = 9
  replays[4].conditions.water = min(taken.conditions.water, 38)
  replays[5].conditions.water = min(taken.conditions.water, 10)
  suspects = [Cause.window, :door, :one_leg, :showerhead, :hot_water, :warm_air]
  replays.find_where(replay => is_spared(replay)).map(at => suspects[at])
}

// What a reader would take the note to blame.
fn stated_cause(note: Str) -> Cause? {
  if note.contains("Several causes") or note.contains("would still have been") { return none }
  if note.contains("opened the door") { return :door }
  if note.contains("on one foot") { return :one_leg }
  if note.contains("new showerhead") { return :showerhead }
  if note.contains("The water was at") { return :hot_water }
  if note.contains("Warm air rises") { return :warm_air }
  expect note.lower_ascii().contains("window") or note.starts_with("Open ")
  :window
}

// The figure that's printed before a unit, as 11 is in "open 11 cm".
fn measure(note: Str, unit: Str) -> Int? {
  (before, after) = note.cut_text(" {unit}")
  if after is none { none } else { numerals(before).last() }
}

// Some embrace may survive the shutting of the window, without being the one that's told of. So a
// note that lets an open window off has to say what would have been left.
fn check_acquittal(note: Str, taken: Shower) {
  left = window_shut(taken).run().embraces
  expect (if note.contains("once") { 1 } else { measure(note, "times") else 0 }) == left.size
  expect measure(note, "second") == left.map(embrace => embrace.seconds).max()
}

fn check_embrace_note(audit: Audit, note: Str, shower: Dated) {
  taken = shower.bathing.shower
  (conditions, cause) = (taken.conditions, true_cause(taken))
  expect stated_cause(note) == cause
  if measure(note, "cm") is some(cm) { expect cm == conditions.window_cm }
  if measure(note, "km/h") is some(kph) { expect kph == conditions.wind_kph }
  if measure(note, "°C outside") is some(degrees) { expect degrees == conditions.outdoors }
  if cause is some(:hot_water) { expect numerals(note) == [conditions.water, 38] }
  if cause is none and conditions.window_cm > 0 { check_acquittal(note, taken) }
  if cause is none | some(:hot_water | :warm_air) {
    says_shut = note.contains("window was shut") or note.contains("window was not among them")
    expect says_shut == (conditions.window_cm == 0)
  }

  if time.month_names.any(month => note.starts_with(month)) {
    expect note.starts_with("{month_and_day(shower.day)}. ")
  }

  if note.contains("Mr. ") or note.contains("Ms. ") {
    expect note.contains(audit.decade.home.person(shower.bathing.role).name)
  }
}

fn check_silence_note(note: Str, showers: [Dated]) {
  exposed = showers.count(each => {
    var bare = copy each.bathing.shower
    for remedy in Remedy.all { bare = disarmed(bare, remedy) }
    not is_spared(bare)
  })

  // If it wasn't the precautions, the note has to say how little wind got in.
  aired = showers.map(each => each.bathing.shower.conditions).filter(each => each.window_cm > 0)
  winds: List<Int> = aired.map(each => Int(each.wind_kph)).sorted()
  expect numerals(note)
    == if exposed == 0 { copy winds.last_items(1) } else { [exposed, showers.size] }
  expect note.contains("precautions were working") == (exposed > 0)
}

fn disarmed(taken: Shower, remedy: Remedy) -> Shower {
  var replay = copy taken
  match remedy {
    :standing_back => replay.defenses.stands_back = false
    :wet_seal => replay.defenses.is_sealed = false
    :bottle => replay.defenses.bottle_grams = 0
    :magnets => replay.defenses.magnets = 0
    :clothespin => replay.defenses.is_pinned = false
  }

  replay
}

fn check_trial_note(audit: Audit, note: Str, remedy: Remedy) {
  using = audit.showers.filter(each => is_in_use(remedy, each.bathing.shower.defenses))
  trial = using.first_items(300)
  without = trial.count(each => not is_spared(disarmed(each.bathing.shower, remedy)))
  expect numerals(note).last_items(3) == [trial.size, contacts_in(trial), without]
}

fn check_last_note(audit: Audit, note: Str) {
  if_shut = audit.showers.count(each => not is_spared(window_shut(each.bathing.shower)))
  expect numerals(note) == [contacts_in(audit.showers), audit.showers.size, if_shut]
}

// The window stands open all through the painting. So whatever a note of those days is about, it
// can't find the window shut, or have it opened for anything else.
fn check_open_window(note: Str) {
  expect not note.contains("window was shut") and not note.contains("not among them")
  expect note.contains("paint") or not note.contains("opened the window")
}

fn check_note(audit: Audit, entry: Printed, note: Str) {
  (home, today) = (audit.decade.home, audit.decade.days[entry.day])
  if home.diary.on(entry.day) == :painting { check_open_window(note) }
  match entry.subject else panic("only an entry with a subject has a note") {
    :embrace(place) =>
      check_embrace_note(audit, note, Dated { day: entry.day, bathing: today.bathings[place] })
    :silence(days) => check_silence_note(note, audit.showers_between(entry.day, entry.day + days))
    :remedy(remedy) => check_trial_note(audit, note, remedy)
    :the_whole_reign => check_last_note(audit, note)
    :lease_ended => expect note.starts_with(home.person(:roommate).name)
    :mud => expect note.starts_with(home.person(:tenant).name)
    :guest(look) => {
      guest = home.people.first_where(person => person.look == look) else panic("nobody looks so")
      expect note.starts_with(guest.name)
    }
    :grab => expect note.starts_with("{month_and_day(entry.day)}. ")
    :paint => expect audit.showers_during(:painting)
      .all(each => each.bathing.shower.conditions.window_cm > 0)
    :short_rains => {
      quarter = audit.showers_between(entry.day, entry.day + 90)
      [minutes, seconds, ..] = numerals(note) else panic("the note has no mean")
      expect minutes * 60 + seconds
        == quarter.sum(each => each.bathing.shower.conditions.seconds) / quarter.size
    }
    :cleansing(cleansing) => {
      expect note.contains("Bleach") == (cleansing is :scrubbed)

      // The last shower left a little more on the hem than it found there.
      found = audit.showers_between(0, entry.day).last()?.bathing.shower.defenses.grime_grams else 0
      expect found <= (measure(note, "g") else -1) <= found + 2
    }
    :showerhead => {
      flows = [audit.showers[audit.showers.size - 1], audit.showers[0]]
      expect numerals(note) == flows.map(each => each.bathing.shower.conditions.liters_per_minute)
    }
    else => {}  // The rest are the editor's asides, and have no facts from the record.
  }
}

// "As note 4" says all that note 4 does, and "See note 4" only that it was the window again.
pub fn check_notes(audit: Audit) {
  var meanings = List<Text>()
  for entry in audit.printed {
    var note = entry.note else continue
    if note.starts_with("As note ") {
      note = meanings[numerals(note)[0] - 1]
    } else if note.starts_with("See note") {
      expect numerals(note).all(number => stated_cause(meanings[number - 1]) == :window)
      note = "The window."
    }

    check_note(audit, entry, note)
    meanings.push(note)
  }
}

// Has the editor footnote every embrace of a decade, and returns the causes that came up.
fn check_every_embrace(seed: u64) -> Set<Cause?> {
  audit = Audit.new(seed)
  var editor = Editor.new(audit.decade), printed = List<Printed>(), met = Set<Cause?>()
  for day, today in audit.decade.days {
    for place, bathing in today.bathings {
      if bathing.outcome.embraces.is_empty() { continue }
      note = editor.note(day, :embrace(place))
      printed.push(Printed { day, subject: :embrace(place), text: "", note })
      _ = met.add(true_cause(bathing.shower))
    }
  }

  check_notes(Audit { ..audit, printed })
  met
}

// A book footnotes some twenty embraces, and the rarer causes are seldom among them.
test "the editor tells the truth about an embrace, whatever caused it" {
  set_time_limit(120s)
  met = check_every_embrace(2).union(check_every_embrace(3))
  expect met.has(none) and Cause.all.all(cause => met.has(cause))
}

// The editor has many ways to blame the window, so each embrace is footnoted over and over.
test "whatever happens during the painting, its note has the window open" {
  audit = Audit.new(each(u64(1), 2, 3))
  showers = audit.showers_during(:painting)
  expect contacts_in(showers) > 0
  for shower in showers {
    var editor = Editor.new(audit.decade)
    check_open_window(editor.note(shower.day, :grab))
    for place, bathing in audit.decade.days[shower.day].bathings {
      if bathing.outcome.embraces.is_empty() { continue }
      for _ in 2..20 { check_open_window(editor.note(shower.day, :embrace(place))) }
    }
  }
}

test "a long embrace isn't called inevitable because a brief one was" {
  note = Audit.new(3).only_one_saying("detained us forty-one drips").note else ""
  expect note.ends_with("contact: once, for 8 seconds.")
}

test "a window that stands open for the paint isn't shut for the child, or opened for the steam" {
  (seed, phrase) = each((u64(75), "window was shut"), (23, "opened the window"))
  audit = Audit.new(seed)
  painting = audit.printed.filter(each => audit.decade.home.diary.on(each.day) == :painting)
  expect painting.any(each => (each.note else "").contains("stood open throughout"))
  expect not painting.any(each => (each.note else "").contains(phrase))
}

test "a silence with a gale in it isn't put down to calm weather" {
  expect Audit.new(5993).only_one_saying("began the Long Silence").note != "Calm weather."
}

test "the editor tells the truth about any quiet spell" {
  audit = Audit.new(each(u64(1), 2))
  var first = 0
  for day, today in audit.decade.days[..1000] {
    if today.bathings.all(bathing => bathing.outcome.embraces.is_empty()) { continue }
    var editor = Editor.new(audit.decade)
    check_silence_note(editor.note(first, :silence(day - first)), audit.showers_between(first, day))
    first = day + 1
  }
}
