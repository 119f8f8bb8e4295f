import ./sights { Legs, Rain, Sighting }

// Ten years of one Rain a day, with an embrace on each of these days.
fn chronicle_of(embraces: [(Int, Embrace)]) -> List<Entry> {
  var days = List.filled(calendar.days, Sighting { rains: [Rain { legs: Legs { look: :long } }] })
  for (day, embrace) in embraces { days[day].rains[0].embraces.push(embrace) }
  var pen = Quill.new(1)
  chronicle(Memory.new(days), [], edit pen)
}

test "with no embraces there's nothing to tell" { expect chronicle_of([]).is_empty() }

test "the first embrace, the silence and a year's longest are told as they happened" {
  brief = Embrace { side: :right, seconds: 6, reply: :kicked }
  great = Embrace { side: :left, seconds: 31, reply: :shouted }
  events = chronicle_of([(2, brief), (400, brief), (410, great), (420, brief)])
  expect events.map(event => event.day) == [2, 3, 400, 410]
  expect events[0].text.starts_with(
    "the Right Leg drew us to itself for the first time, on the third day"
  )
  expect events[1].subject == :silence(397)
  expect events[3].subject == :embrace(0)
  expect events[3].text.contains("thirty-one drips") and events[3].text.contains("shouted")
  expect not events[3].text.contains("again sought")
}

test "days on which the Small Legs may have taken hold are no silence" {
  var days = List.filled(calendar.days, Sighting { rains: [Rain { legs: Legs { look: :long } }] })
  for day in [0, 10, 500] {
    days[day].rains[0].embraces.push(Embrace { side: :left, seconds: 6, reply: :kicked })
  }

  days[100].calls.push(sights.Call { look: :very_small, deed: :grabbed })
  var pen = Quill.new(1)
  expect chronicle(Memory.new(days), [], edit pen)[1].subject == :silence(9)
}
