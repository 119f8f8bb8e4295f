import ./made_up { days_of, kick }

// Has every section tell of these days, last section first, and gives each entry its section's
// name.
fn one_from_each_section(days: [Int]) -> Map<Section, List<Entry>> {
  Map.of(Section.all.reversed(), section => {
    (section, days.map(day => Entry { day, text: section.name }))
  })
}

test "days are told in order, and each section by section, whichever was written first" {
  a_day = ["robes_end", "gifts", "peoples", "fortunes", "alliance", "realm", "embassies"]
  expect arranged(one_from_each_section([9, 4])).map(event => "{event.day} {event.text}")
    == [4, 9].flat_map(day => a_day.map(name => "{day} {name}"))
}

fn embrace(place: Int, reason: Str) -> Entry {
  Entry { day: 0, text: reason, subject: :embrace(place), further_reason: "and {reason}" }
}

test "an embrace is told where its last reason would be, unless a later embrace is ahead of that" {
  (breached, expected) =
    each((0, "arrival; breach and end; submission"), (1, "arrival; end; breach and submission"))
  var written = one_from_each_section([])
  written[:gifts] = [embrace(breached, "breach")]
  written[:peoples] = [Entry { day: 0, text: "arrival" }, embrace(1, "submission")]
  written[:embassies] = [embrace(0, "end")]
  expect arranged(written).map(event => event.text).join("; ") == expected
}

// The Silence begins on day 10, and is ended on day 20.
fn with_silence() -> Memory {
  var days = days_of(30)
  for day in [9, 20] { days[day].rains[0].embraces.push(kick) }
  Memory.new(days)
}

test "each mention is in the Silence from its own first day through the day that ends it" {
  (mention, first) = each((Mention.constancy, 9), (:tally, 10), (:comparison, 11))
  known = with_silence()
  for day in 0..30 {
    expect mention.is_in_silence(known, day) == (first <= day <= 20)
  }
}

test "a comparison is in the Silence just if its gift is told between the Silence's two entries" {
  day = each(8..23)
  var written = one_from_each_section([])
  written[:gifts] = [Entry { day, text: "gift" }]
  written[:embassies] = [Entry { day: 10, text: "began" }, Entry { day: 20, text: "ended" }]
  expect Mention.comparison.is_in_silence(with_silence(), day)
    == (arranged(written)[1].text == "gift")
}
