import ./made_up { days_of, kick }
import ./sights { Sighting }

// Ten years of one Rain a day, with an embrace on each of these days.
fn decade_with(embraces: [(Int, Embrace)]) -> List<Sighting> {
  var days = days_of(calendar.days)
  for (day, embrace) in embraces { days[day].rains[0].embraces.push(embrace) }
  days
}

fn chronicle_alone(known: Memory, edit pen: Quill) -> List<Entry> { chronicle(known, [], edit pen) }

test "with no embraces there's nothing to tell" {
  expect made_up.told(decade_with([]), chronicle_alone).is_empty()
}

test "the first embrace, the silence and a year's longest are told as they happened" {
  brief = Embrace { side: :right, seconds: 6, reply: :kicked }
  great = Embrace { side: :left, seconds: 31, reply: :shouted }
  days = decade_with([(2, brief), (400, brief), (410, great), (420, brief)])
  events = made_up.told(days, chronicle_alone)
  expect events.map(event => event.day) == [2, 3, 400, 410]
  expect events[0].text.starts_with(
    "the Right Leg drew us to itself for the first time, on the third day"
  )
  expect events[1].subject == :silence(397)
  expect events[3].subject == :embrace(0)
  expect events[3].text.contains("thirty-one drips") and events[3].text.contains("shouted")
  expect not events[3].text.contains("again sought")
}

test "days on which the Small Legs may have taken hold are no silence" {
  var days = decade_with([(0, kick), (10, kick), (500, kick)])
  days[100].calls.push(sights.Call { look: :very_small, deed: :grabbed })
  expect made_up.told(days, chronicle_alone)[1].subject == :silence(9)
}
